import ./farm { at }
import ./fixtures {
  begun_dam, begun_plan, block_for, evening_plan, fresh_or_begun, patchwork_plan, random_plan,
  small_shot, wave_plan,
}
import ./plan { jobs_of }

const water = Job { shot: 0, step: :render(:water) }

test "a new block is as large as its job needs" {
  empty = evening_plan([small_shot(0, "Wave")], from: 20)
  expect find_room(empty, Job { shot: 0, step: :simulation })
    == block_for(0, :simulation, 20, 22, 0)
  expect find_room(empty, water)
    == Block { job: water, start: at(20), end: at(22, minute: 45), top: 0, bottom: 3 }
}

test "a new block makes do with what's left, if anything is" {
  expect find_room(wave_plan(6), water) == block_for(0, :render(:water), 20, 0, 7)
  expect find_room(wave_plan(7), water) is none
}

test "a render is booked before its frames only if there's no room after them" {
  late = evening_plan(
    [small_shot(0, "Wave")],
    blocks: [block_for(0, :simulation, 22, 0, 0, machines: 8)],
    from: 20,
  )
  expect find_room(late, water) == block_for(0, :render(:water), 20, 22, 0, machines: 3)
}

test "a new block is sized for the frames that are left" {
  simulation = Job { shot: 0, step: :simulation }
  expect find_room(begun_plan(), simulation)?.end == at(20, minute: 45)

  // Two machines take five frames each, and have no simulation to wait for.
  simulated = begun_plan(dam: begun_dam(simulated: 30, water: 20, foam: 30))
  expect find_room(simulated, water)
    == Block { job: water, start: at(19), end: at(20, minute: 45), top: 0, bottom: 2 }
  expect find_room(simulated, simulation)?.end == at(19, minute: 15)
}

test "a render is booked before a late simulation only if it has earlier frames to start on" {
  late = block_for(0, :simulation, 22, 23, 0)
  (done, start) = each((27, at(19)), (28, at(22)))
  plan = begun_plan(dam: begun_dam(simulated: 28, water: done, foam: 28), blocks: [late])
  block = find_room(plan, water) else panic("there's room")
  expect block.start == start

  // It lasts until the simulation's two frames are rendered.
  expect Night(book(plan, water) else panic("there's room")).pipeline(0).started(:water) == 30
}

test "the room that's found is free" (seed: u32) {
  plan = fresh_or_begun(random_plan(seed), seed)
  for job in jobs_of(plan.shots[0]) {
    block = find_room(plan, job) else continue
    expect plan.with_block(plan.unused_block_id(), block) is not none
  }
}

test "a render's first block gets a frame, if any free machine could" (seed: u32) {
  drawn = fresh_or_begun(random_plan(seed), seed)
  for shot in drawn.shots {
    (job, minutes) =
      shot.renders.map((pass, it) => (Job { shot: shot.id, step: :render(pass) }, it))[0]
    var plan = drawn
    for id, _ in drawn.blocks_for(job) { plan = plan.without_block(id) }

    first_frame: Int = if job.step.done_earlier(shot) < shot.earlier.simulated {
      plan.farm.opens
    } else {
      (Night(plan).pipeline(shot.id).sim_starts.first() else continue) + shot.sim_minutes
    }

    if not has_free_machine(plan, job, first_frame, minutes) { continue }
    booked = book(plan, job) else panic("there's room")
    expect Night(booked).minutes_spent(job, :working) > 0
  }
}

// Whether some machine is free for this many minutes in a row, at any time from `from` on.
fn has_free_machine(plan: Plan, job: Job, from: Int, minutes: Int) -> Bool {
  for start in from..=plan.farm.review - minutes {
    for top in 0..plan.farm.machines {
      wanted = Block { job, start, end: start + minutes, top, bottom: top + 1 }
      if not plan.blocks.any((_, block) => block.overlaps(wanted)) { return true }
    }
  }

  false
}

test "a block splits just when the page offers to" (seed: u32) {
  plan = random_plan(seed)
  for id, block in plan.blocks { expect (split(plan, id) is not none) == can_split(block) }
}

test "splitting a block never changes when a frame is simulated, rendered or freed" (seed: u32) {
  set_time_limit(120s)
  plan = each(random_plan(seed), patchwork_plan(seed))
  night = Night(plan)
  var halved = plan
  for id, _ in plan.blocks { halved = split(halved, id) else continue }
  expect Night(halved).pipelines() == night.pipelines()
}
