// The button that searches for a better plan, and shows each change as it's found.
import icons { Icon }
import widgets/toasts
import ../planner
import ../rules/improve { Search }

const time_to_watch = 220ms

live is_complete = planner.night.ready() == planner.night.frames()

fn show_search() {
  var search = Search(planner.saved)
  while not search.is_over() and not @is_complete {
    await sleep(1ms)
    if not search.advance() { continue }
    planner.suggest(search.plan)
    await sleep(time_to_watch)
  }
}

fn finish() {
  gained = planner.frames_gained
  planner.settle_suggestion()
  if gained > 0 {
    toasts.show("{gained.with_noun("more frame", "more frames")} will be ready.", kind: :success)
  } else {
    toasts.show("No small change was found that gets more frames ready.")
  }
}

pub view ImproveButton() {
  live is_searching = planner.suggestion is not none

  // Any edit by hand ends the suggestion, and so stops the search. A task may not see that
  // if the button is pressed again at once, so it also starts over with each plan that's saved.
  task search {
    run while @is_searching
    restart on planner.saved

    await show_search()
    finish()
  }

  <button
    class="primary"
    disabled={@is_complete and not @is_searching}
    on.click={if @is_searching { finish() } else { planner.begin_search() }}
  >
    <Icon name={icons.sparkles}/>
    if @is_searching { "Stop improving" } else { "Improve the plan" }
  </button>
}
