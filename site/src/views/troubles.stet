// The list of what goes wrong, with a way to each trouble spot.
import icons { Icon }
import ../planner
import ../playhead
import ../rules/problems { Problem, problems_of }

fn show(problem: Problem) {
  if problem.minute is some(minute) {
    playhead.go_to(minute)
    Window.focus("time-of-night")
  } else if problem.job is some(job) and planner.plan.blocks_for(job).keys().first() is some(id) {
    Window.focus("block-{id}")
  }
}

pub view Troubles() {
  live problems = problems_of(planner.plan, planner.night)

  <section class="panel" aria-label="What's in the way" tabindex="-1">
    <h2><Icon name={icons.triangle_alert}/>"What's in the way"</h2>
    if @problems.is_empty() {
      <p class="muted">"Nothing pauses for disk space, and no render starves for long."</p>
      if planner.night.ready() < planner.night.frames() {
        <p>"But some blocks end too soon. Make them longer, or make a render taller."</p>
      }
    }
    for position, problem in @problems key position {
      <div class="problem {problem.kind.name}">
        <h3>{problem.title}</h3>
        if problem.kind == :unbooked and problem.job is some(job) {
          <button
            class="small"
            aria-label="Book {planner.plan.job_name(job)}"
            on.click={planner.book(job)}
          >
            "Book"
          </button>
        } else if problem.kind != :too_long {
          <button class="link" aria-label="Show: {problem.title}" on.click={show(problem)}>
            "Show"
          </button>
        }
        <p>{problem.detail}</p>
      </div>
    }
  </section>
}
