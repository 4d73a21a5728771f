import ./farm { Farm }
import ./fixtures { block_for, hero_and_wake }
import ./night { Night }

test "a change that would cost a shot its frames is passed over for the next best" {
  // Starting Hero later would get 47 frames in all. Its second machine can be given back instead.
  wider = hero_and_wake().with_farm(Farm { ..hero_and_wake().farm, machines: 6 })
  tall = block_for(0, :simulation, 19, 23, 4, machines: 2)
  plan = wider.with_block(0, tall) else panic("it's free")
  next = best_of(small_changes(plan, tall.job), plan, Night(plan)) else panic("a machine is idle")
  expect next.blocks[0].machines() == 1
  expect Night(next).pipelines().map(pipeline => pipeline.ready()) == [4, 7]
}
