// How many frames of each shot will be ready for the morning review.
import icons { Icon }
import extra/sortable { Move, Sortable }
import ../planner
import ../replacement
import ../rules/pipeline { Pipeline }
import ../rules/report
import ../rules/shot { Shot, max_shots }
import ../rules/words
import ./screening { Screening }
import ./shot_form { ShotForm }
import ./timeline { percent }

fn reorder(move: Move<Int>) {
  var shots = copy planner.plan.shots
  move.apply(edit shots, shot => Int(shot.id))
  planner.commit(planner.plan.reordered(shots))
}

pub view Review() {
  var is_watching = false
  var is_adding = false
  var edited: Shot? = none

  live ready = planner.night.ready()
  live frames = planner.night.frames()

  <section class="panel review" aria-label="Morning review">
    <h2>
      <Icon name={icons.sunrise}/>"Ready for the {words.clock(planner.plan.farm.review)} review"
    </h2>
    <div class="row">
      <p class="total" class.complete={@ready == @frames and @frames > 0} role="status">
        <strong>{@ready.with_commas()}</strong>
        " of {words.frames(@frames)}"
      </p>
      gained = planner.frames_gained
      if gained > 0 { <span class="gain badge success">"+{gained}"</span> }
      if gained < 0 { <span class="gain badge danger">"−{-gained}"</span> }
      if gained == 0 and @frames > 0 {
        <button class="small end" on.click={@is_watching = true}>
          <Icon name={icons.clapperboard}/>"Watch"
        </button>
      }
    </div>
    <Sortable
      items={planner.plan.shots}
      id={shot => Int(shot.id)}
      name={shot => "{shot.name}"}
      label="Shots"
      on.move={reorder(value)}
    >
      view row(shot) {
        <ShotOutcome pipeline={planner.night.pipeline(shot.id)} on.open={@edited = shot}/>
      }
    </Sortable>
    if planner.plan.shots.size > 1 {
      <small class="muted">"Higher shots get the first chance at free disk space."</small>
    }
    if planner.plan.shots.is_empty() {
      <p class="muted">
        "There are no shots yet. Add one, and then book its simulation and renders."
      </p>
    }
    if planner.plan.unused_shot_id() is none {
      <small class="muted">"A night can have up to {max_shots} shots."</small>
    } else {
      <button class="small" on.click={@is_adding = true}>
        <Icon name={icons.plus}/>"Add a shot"
      </button>
    }
    <button
      class="small"
      disabled={planner.suggestion is not none or planner.plan.shots.is_empty()}
      on.click={replacement.plan_next_night()}
    >
      <Icon name={icons.calendar_arrow_down}/>"Plan the next night"
    </button>
  </section>
  if @is_watching { <Screening on.close={@is_watching = false}/> }
  if @is_adding {
    <ShotForm key="new" original={none} on.close={@is_adding = false}/>
  }
  if @edited is some(shot) {
    <ShotForm key={shot.id} original={shot} on.close={@edited = none}/>
  }
}

view ShotOutcome(pipeline: Pipeline, on.open) {
  live shot = pipeline.shot

  <div class="outcome shot-{@shot.id}">
    <h3>{@shot.name}</h3>
    <span class="count">
      if pipeline.ready() == @shot.frames { <Icon name={icons.circle_check}/> }
      <b>"{pipeline.ready()}"</b>
      " / {@shot.frames}"
    </span>
    <button
      class="ghost icon small"
      aria-label="Edit {@shot.name}"
      data-tip="Edit"
      on.click={on.open()}
    >
      <Icon name={icons.pencil}/>
    </button>
    <div class="bar" aria-hidden="true">
      <div class="simulated" style.width="{percent(pipeline.simulated(), @shot.frames)}%"></div>
      <div class="ready" style.width="{percent(pipeline.ready(), @shot.frames)}%"></div>
    </div>
    if report.head_start(@shot) is some(text) { <small class="head-start">{text}</small> }
    if report.coming_later(@shot) is some(text) { <small class="later">{text}</small> }
    <small class="verdict">{report.verdict(planner.plan, pipeline)}</small>
  </div>
}
