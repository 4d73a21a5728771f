// What the morning review will have to look at.
import ./plan { Plan, jobs_of }
import ./pipeline { Pipeline }
import ./words

// When the shot finishes, or else which of its jobs holds it back.
pub fn verdict(plan: Plan, pipeline: Pipeline) -> Text {
  shot = pipeline.shot
  if pipeline.freed_at.get(shot.frames - 1) is some(end) {
    return "Finishes at {words.clock(end)}."
  }

  unbooked = jobs_of(shot).filter(job => plan.blocks_for(job).is_empty())
  if not unbooked.is_empty() {
    return "No block for its {words.list(unbooked.map(job => job.step.label()))}."
  }

  simulated = pipeline.sim_starts.size
  if simulated == 0 { return "Nothing gets simulated." }
  if pipeline.ready() == simulated { return "The simulation stops after frame {simulated}." }

  slowest = shot.renders.keys().filter(pass => pipeline.started(pass) == pipeline.ready())
  "{simulated} simulated, but short of {words.list(slowest.map(pass => "{pass.name}"))} renders."
}
