// Putting a whole other plan in this one's place: an example, a file, an earlier plan or the next
// night. The plan that's replaced is kept.
import storage
import widgets/toasts
import ./planner
import ./playhead
import ./rules/earlier { EarlierPlans }
import ./rules/next_night { next_night }
import ./rules/plan { Plan }
import ./rules/words

live earlier = storage.slot("earlier plans", EarlierPlans(), shows_notice: false)
pub live earlier_plans = @earlier.value.plans

pub fn switch_to(plan: Plan) {
  if plan == planner.plan { return }
  replace_plan(plan, "The plan was replaced. Undo brings the last one back.")
}

// It goes by the saved plan, so it can't while a suggestion or a drag is laid over that.
pub fn plan_next_night() {
  if planner.suggestion is not none or planner.drag is not none { return }
  tonight = planner.plan
  next = next_night(tonight)
  if next == tonight {
    toasts.show("Nothing gets done tonight, so the next night's plan is the same.")
    return
  }

  finished = tonight.shots.filter(shot => next.shot(shot.id) is none).map(shot => "{shot.name}")
  news = match finished.size {
    0 => ""
    1 => " {finished[0]} is finished, and has left the plan."
    else => " {words.list(finished)} are finished, and have left the plan."
  }

  replace_plan(next, "This is the next night.{news} Undo brings back the night before.")
}

// If this plan would be lost, it says so and changes nothing.
fn replace_plan(next: Plan, notice: Str) {
  if not keep_as_earlier(planner.saved) {
    toasts.show(
      "There's no room on this device to keep this plan, so it wasn't replaced.",
      kind: :error,
    )
    return
  }

  planner.select(none)
  planner.commit(next)
  playhead.reset()
  toasts.show(notice)
}

// Returns whether the plan could still be had after a reload.
fn keep_as_earlier(kept: Plan) -> Bool {
  before = @earlier.change((edit plans) => {
    was = copy plans
    plans.keep(kept)
    was
  })

  // A slot goes on showing a value that it couldn't save.
  if @earlier.has_failed { @earlier.set(before) }
  @earlier.value.can_bring_back(kept)
}
