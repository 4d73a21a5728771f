import ./block { Block }
import ./fixtures {
  begun_dam, begun_plan, block_for, evening_plan, reef, reef_plan, small_shot, wave_plan,
}
import ./night { Night }
import ./shot { Pass }

fn verdict_of(plan: Plan) -> Text { verdict(plan, Night(plan).pipeline(0)) }

test "a verdict names what holds the shot back" {
  expect verdict_of(wave_plan(3)) == "Finishes at 22:30."
  expect verdict_of(wave_plan(1)) == "12 simulated, but short of water renders."
  expect verdict_of(wave_plan(1).without_block(1)) == "No block for its water render."
  expect verdict_of(wave_plan(1, disk: 9)) == "Nothing gets simulated."

  blocks: List<Block> = [
    block_for(0, :simulation, 20, 21, 0), block_for(0, :render(:water), 20, 0, 1),
  ]
  expect verdict_of(evening_plan([small_shot(0, "Wave")], blocks: blocks, from: 20))
    == "The simulation stops after frame 6."
}

test "a verdict counts earlier work, and asks for no block that isn't needed" {
  expect verdict_of(begun_plan(dam: begun_dam(simulated: 30, water: 20, foam: 30)))
    == "No block for its water render."
  expect verdict_of(begun_plan(dam: begun_dam(simulated: 30, water: 30, foam: 30)))
    == "Finished before tonight."

  water = block_for(0, :render(:water), 19, 23, 0)
  expect verdict_of(begun_plan(dam: begun_dam(simulated: 30, water: 20, foam: 30), blocks: [water]))
    == "Finishes at 22:20."
  expect verdict_of(begun_plan(dam: begun_dam(simulated: 30, water: 10, foam: 30), blocks: [water]))
    == "30 simulated, but short of water renders."
}

test "the report says how many frames are from before tonight" {
  plan = begun_plan(blocks: [block_for(0, :render(:water), 19, 23, 1)])
  expect summary(plan, Night(plan)).lines() == [
    "Ready for the 23:00 review: 12 of 30 frames",
    "Dam: 12 of 30 (8 from before tonight). No block for its simulation and foam render.",
  ]
}

test "a verdict leaves out a render that can come later" {
  plan = reef_plan(shot: reef(later: [:mist]))
  expect verdict_of(plan.without_block(1).without_block(2)) == "No block for its water render."

  // Water is just as slow as mist.
  var slow = reef(later: [:mist])
  slow.renders[:water] = 60
  tied = reef_plan(shot: slow).with_block(1, block_for(0, :render(:water), 19, 23, 1))
  expect verdict_of(tied else panic("it's free")) == "12 simulated, but short of water renders."

  // Mist finishes too, but after water has.
  expect verdict_of(reef_plan(shot: reef(frames: 2))) == "Finishes at 21:10."
  expect verdict_of(reef_plan(shot: reef(later: [:mist], frames: 2))) == "Finishes at 19:40."
}

test "the report names the renders that can come later" {
  var shot = begun_dam()
  shot.renders[:mist] = 5
  plan = begun_plan(dam: Shot { ..shot, later: Set.of([Pass.mist, :foam]) })
  expect summary(plan, Night(plan)).lines()[1]
    == "Dam: 8 of 30 (8 from before tonight); foam and mist can come later. No block for its simulation and water render."
}
