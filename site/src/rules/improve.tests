import ./fixtures { patchwork_plan }
import ./plan { jobs_of }

test "no step of a search leaves a shot with fewer frames than it began with" (seed: u32) {
  set_time_limit(120s)
  var plan = patchwork_plan(seed)
  original = Night(plan)
  for job in plan.shots.flat_map(shot => jobs_of(shot)) {
    plan = improved(plan, job, original) else continue
    night = Night(plan)
    for shot in plan.shots {
      expect night.pipeline(shot.id).ready() >= original.pipeline(shot.id).ready()
    }
  }
}
