// How many frames of each shot will be ready for the morning review.
import icons { Icon }
import ../planner
import ../rules/pipeline { Pipeline }
import ../rules/report
import ../rules/words
import ./timeline { percent }

pub view Review() {
  live ready = planner.night.ready()
  live frames = planner.night.frames()

  <section class="panel review" aria-label="Morning review">
    <h2>
      <Icon name={icons.sunrise}/>"Ready for the {words.clock(planner.plan.farm.review)} review"
    </h2>
    <div class="row">
      <p class="total" class.complete={@ready == @frames and @frames > 0} role="status">
        <strong>{@ready.with_commas()}</strong>
        " of {words.frames(@frames)}"
      </p>
      gained = planner.frames_gained
      if gained > 0 { <span class="gain badge success">"+{gained}"</span> }
      if gained < 0 { <span class="gain badge danger">"−{-gained}"</span> }
    </div>
    for pipeline in planner.night.pipelines() key pipeline.shot.id {
      <ShotOutcome pipeline={pipeline}/>
    }
  </section>
}

view ShotOutcome(pipeline: Pipeline) {
  live shot = pipeline.shot

  <div class="outcome shot-{@shot.id}">
    <h3>{@shot.name}</h3>
    <span class="count">
      if pipeline.ready() == @shot.frames { <Icon name={icons.circle_check}/> }
      <b>"{pipeline.ready()}"</b>
      " / {@shot.frames}"
    </span>
    <div class="bar" aria-hidden="true">
      <div class="simulated" style.width="{percent(pipeline.sim_starts.size, @shot.frames)}%"></div>
      <div class="ready" style.width="{percent(pipeline.ready(), @shot.frames)}%"></div>
    </div>
    <small class="verdict">{report.verdict(planner.plan, pipeline)}</small>
  </div>
}
