import ./farm { Farm }
import ./fixtures { booking, fresh_begun_or_ticked, hero_and_wake, patchwork_plan }
import ./plan { jobs_of }

test "no step of a search leaves a shot with fewer frames than it began with" (seed: u32) {
  set_time_limit(120s)
  var plan = fresh_begun_or_ticked(patchwork_plan(seed), seed)
  original = Night(plan)
  for job in plan.shots.flat_map(shot => jobs_of(shot)) {
    plan = improved(plan, job, original) else continue
    night = Night(plan)
    for shot in plan.shots {
      expect night.pipeline(shot.id).ready() >= original.pipeline(shot.id).ready()
    }
  }
}

test "a change that would cost a shot its frames is passed over for the next best" {
  // Starting Hero later would get 47 frames in all. Its second machine can be given back instead.
  wider = hero_and_wake().with_farm(Farm { ..hero_and_wake().farm, machines: 6 })
  tall = booking(0, :simulation, 19, 23, 4, machines: 2)
  plan = wider.with_block(0, tall) else panic("it's free")
  next = improved(plan, tall.job, Night(plan)) else panic("a machine is idle")
  expect next.blocks[0].machines() == 1
  expect Night(next).pipelines().map(pipeline => pipeline.ready()) == [4, 7]
}
