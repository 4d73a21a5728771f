// What the morning review will have to look at.
import ./booking { is_unbooked }
import ./night { Night }
import ./plan { Plan, jobs_of }
import ./pipeline { Pipeline }
import ./shot { Shot }
import ./words

// The review as plain text, to paste into a message.
pub fn summary(plan: Plan, night: Night) -> Text {
  total = "{night.ready()} of {words.frames(night.frames())}"
  var text = "Ready for the {words.clock(plan.farm.review)} review: {total}"
  for pipeline in night.pipelines() {
    shot = pipeline.shot
    earlier = head_start(shot).map(it => " ({it})") else ""
    later = coming_later(shot).map(it => "; {it}") else ""
    text.add("\n{shot.name}: {pipeline.ready()} of {shot.frames}{earlier}{later}. ")
    text.add(verdict(plan, pipeline))
  }

  text
}

// Returns none if no frame was ready before tonight.
pub fn head_start(shot: Shot) -> Text? {
  if shot.ready_earlier() == 0 { none } else { some("{shot.ready_earlier()} from before tonight") }
}

// Returns none if the review needs every render.
pub fn coming_later(shot: Shot) -> Text? {
  names = shot.renders.keys().filter(pass => shot.later.has(pass)).map(pass => "{pass.name}")
  if names.is_empty() { none } else { some("{words.list(names)} can come later") }
}

// A few words by which to tell one plan from another.
pub fn headline(plan: Plan) -> Text {
  first = plan.shots.first() else return "{words.machines(plan.farm.machines)} and no shots"
  others = if plan.shots.size > 1 { " and {plan.shots.size - 1} more" } else { "" }
  night = Night(plan)
  "{first.name}{others}: {night.ready()} of {words.frames(night.frames())}"
}

// When the shot finishes, or else which of its jobs holds it back. Renders that can come later are
// left out.
pub fn verdict(plan: Plan, pipeline: Pipeline) -> Text {
  shot = pipeline.shot
  if pipeline.ready() == shot.frames {
    end = pipeline.needed_until() else return "Finished before tonight."
    return "Finishes at {words.clock(end)}."
  }

  unbooked =
    jobs_of(shot).filter(job => not job.step.can_come_later(shot) and is_unbooked(plan, job))
  if not unbooked.is_empty() {
    return "No block for its {words.list(unbooked.map(job => job.step.label()))}."
  }

  simulated = pipeline.simulated()
  if simulated == 0 { return "Nothing gets simulated." }
  if pipeline.ready() == simulated { return "The simulation stops after frame {simulated}." }

  slowest = shot.needed().keys().filter(pass => pipeline.started(pass) == pipeline.ready())
  "{simulated} simulated, but short of {words.list(slowest.map(pass => "{pass.name}"))} renders."
}
