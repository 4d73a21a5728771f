// The button that searches for a better plan, and shows each change as it's found.
import icons { Icon }
import widgets/toasts
import ../planner
import ../rules/improve { improved }
import ../rules/plan { jobs_of }

const time_to_watch = 220ms

live is_complete = planner.night.ready() == planner.night.frames()

// Tries each job in turn. Returns whether any of them changed.
fn sweep() -> Bool {
  var has_changed = false
  for job in planner.plan.shots.flat_map(shot => jobs_of(shot)) {
    await sleep(1ms)
    if @is_complete { return false }
    planner.suggest(improved(planner.plan, job, planner.night_as_saved) else continue)
    has_changed = true
    await sleep(time_to_watch)
  }

  has_changed
}

fn finish() {
  gained = planner.frames_gained
  planner.settle_suggestion()
  if gained > 0 {
    toasts.show("{gained.with_noun("more frame", "more frames")} will be ready.", kind: :success)
  } else {
    toasts.show("No small change was found that gets more frames ready.")
  }
}

pub view ImproveButton() {
  live is_searching = planner.suggestion is not none

  // Any edit by hand ends the suggestion, and so stops the search.
  task search {
    run while @is_searching

    while await sweep() {}
    finish()
  }

  <button
    class="primary"
    disabled={@is_complete and not @is_searching}
    on.click={if @is_searching { finish() } else { planner.begin_search() }}
  >
    <Icon name={icons.sparkles}/>
    if @is_searching { "Stop improving" } else { "Improve the plan" }
  </button>
}
