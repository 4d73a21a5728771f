import ./improve { improved }
import ./night { Night }
import ./plan { jobs_of }

fn missing_frames(plan: Plan) -> Int {
  night = Night(plan)
  night.frames() - night.ready()
}

test "each example starts short of frames, and the search can mend it" {
  set_time_limit(120s)
  var plan = each(Example.busy, Example.hero, Example.cramped).plan()
  expect missing_frames(plan) > 0

  original = Night(plan)
  jobs = plan.shots.flat_map(shot => jobs_of(shot))
  for turn in 0..jobs.size * 10 {
    better = improved(plan, jobs[turn % jobs.size], original) else continue
    expect missing_frames(better) <= missing_frames(plan)
    plan = better
    if missing_frames(plan) == 0 { break }
  }

  expect missing_frames(plan) == 0
}
