import ./farm { at }
import ./fixtures { booking, random_plan, small_plan, small_shot, wave_plan }
import ./plan { jobs_of }

const water = Job { shot: 0, step: :render(:water) }

test "a new block is as large as its job needs" {
  empty = small_plan([small_shot(0, "Wave")], [])
  expect find_room(empty, Job { shot: 0, step: :simulation }) == booking(0, :simulation, 20, 22, 0)
  expect find_room(empty, water)
    == Block { job: water, start: at(20), end: at(22, minute: 45), top: 0, bottom: 3 }
}

test "a new block makes do with what's left, if anything is" {
  expect find_room(wave_plan(6), water) == booking(0, :render(:water), 20, 0, 7)
  expect find_room(wave_plan(7), water) is none
}

test "the room that's found is free" (seed: u32) {
  plan = random_plan(seed)
  for job in jobs_of(plan.shots[0]) {
    block = find_room(plan, job) else continue
    expect plan.with_block(plan.unused_block_id(), block) is not none
  }
}

test "a block splits just when the page offers to" (seed: u32) {
  plan = random_plan(seed)
  for id, block in plan.blocks { expect (split(plan, id) is not none) == can_split(block) }
}
