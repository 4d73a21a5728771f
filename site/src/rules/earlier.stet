// The plans that were replaced by others. Undo has them too, but forgets them at a reload.
import json { Json }
import ./examples { Example }
import ./plan { Plan }

// The newest comes first.
pub type EarlierPlans { pub readonly plans: List<Plan> = [] }
pub EarlierPlans is Json

pub fn EarlierPlans.new() -> EarlierPlans { EarlierPlans {} }

fn is_example(plan: Plan) -> Bool { Example.all.any(example => example.plan() == plan) }

pub fn EarlierPlans.can_bring_back(self, plan: Plan) -> Bool {
  is_example(plan) or @plans.has(plan)
}

// An example that hasn't been changed is left out, since it can always be had.
pub fn EarlierPlans.keep(edit self, plan: Plan) {
  if is_example(plan) { return }
  @plans.retain(other => other != plan)
  @plans.insert(0, plan)
}
