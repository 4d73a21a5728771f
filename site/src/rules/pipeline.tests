fn splash() -> Pipeline {
  var renders = Map<Pass, shot.FrameMinutes>()
  renders[:water] = 10
  renders[:foam] = 30
  Pipeline(Shot { id: 0, name: "Splash", frames: 2, sim_minutes: 5, frame_size: 8, renders })
}

test "a frame can't render until its simulation has ended" {
  var pipeline = splash()
  expect pipeline.render(:water, 0, 100) == :starved
  expect pipeline.simulate(0, 100, 99) == :working
  expect pipeline.render(:water, 4, 100) == :starved
  expect pipeline.render(:water, 5, 100) == :working
  expect pipeline.render(:water, 5, 100) == :starved
}

test "a second machine can't start the next frame early" {
  var pipeline = splash()
  expect pipeline.simulate(0, 100, 99) == :working
  expect pipeline.simulate(0, 100, 99) == :spare
  expect pipeline.simulate(4, 100, 99) == :spare
  expect pipeline.simulate(5, 100, 99) == :working
  expect pipeline.simulate(10, 100, 99) == :finished
}

test "a frame starts only if it fits the disk and the block" {
  var pipeline = splash()
  expect pipeline.simulate(0, 100, 7) == :paused
  expect pipeline.simulate(0, 4, 8) == :short_of_time
  expect pipeline.simulate(0, 5, 8) == :working
  expect pipeline.render(:water, 5, 14) == :short_of_time
  expect pipeline.render(:water, 5, 15) == :working
}

test "files stay until the slowest render has finished with them" {
  var pipeline = splash()
  _ = pipeline.simulate(0, 100, 99)
  _ = pipeline.render(:water, 5, 100)
  pipeline.free_finished(20)
  expect pipeline.held() == 8

  _ = pipeline.render(:foam, 20, 100)
  pipeline.free_finished(49)
  expect (pipeline.held(), pipeline.freed()) == (8, 0)
  pipeline.free_finished(50)
  expect (pipeline.held(), pipeline.freed()) == (0, 1)
}
