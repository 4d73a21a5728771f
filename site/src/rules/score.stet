// How Improve chooses between plans.
import ./night { Night }
import ./plan { Plan }
import ./promises { costs_no_frame, has_lost_no_frame }

// `steps_done` counts each frame once for each job that does it tonight.
data Score { ready_frames: Int, steps_done: Int, machines: Int, machine_minutes: Int }

fn Score.new(plan: Plan, night: Night) -> Score {
  steps_done = night.pipelines().sum(pipeline => {
    pipeline.render_starts.values().sum(starts => Int(starts.size)) + pipeline.sim_starts.size
  })

  Score {
    ready_frames: night.ready(),
    steps_done,
    machines: plan.blocks.values().sum(block => block.machines()),
    machine_minutes: plan.blocks.values().sum(block => block.machines() * block.minutes()),
  }
}

// Ready frames come first. Work on unfinished frames counts too, since a frame may need several
// jobs to grow before it's ready. After that, giving back idle machines makes room for another job.
fn Score.beats(self, other: Score) -> Bool {
  if @ready_frames != other.ready_frames { return @ready_frames > other.ready_frames }
  if @steps_done != other.steps_done { return @steps_done > other.steps_done }
  if @machines != other.machines { return @machines < other.machines }
  @machine_minutes < other.machine_minutes
}

fn keeps_frames(original: Night, night: Night) -> Bool {
  original.pipelines().all(before => night.pipeline(before.shot.id).ready() >= before.ready())
}

// The best of these changes, if any is an improvement. `original` is the night that the search
// began with.
pub fn best_of(changes: [Plan], plan: Plan, original: Night) -> Plan? {
  // No shot has fewer ready frames than it began with.
  claim if result is some(next) { has_lost_no_frame(original, next) }

  // No change that's passed over gets more frames ready, unless it costs a shot one.
  claim every change in changes {
    not costs_no_frame(original, change) or Night(change).ready() <= Night(result else plan).ready()
  }

  var best: Plan? = none, best_score = Score(plan, Night(plan))
  for index, change in changes {
    invariant best_score.ready_frames == Night(best else plan).ready()
    invariant every tried in changes[..index] {
      not costs_no_frame(original, tried) or Night(tried).ready() <= best_score.ready_frames
    }

    night = Night(change)
    change_score = Score(change, night)
    if change_score.beats(best_score) and keeps_frames(original, night) {
      (best, best_score) = (change, change_score)
    }
  }

  best
}

// The same, but only if it gets more frames ready.
pub fn best_gain(changes: [Plan], plan: Plan, original: Night) -> Plan? {
  claim if result is some(next) {
    has_lost_no_frame(original, next) and Night(next).ready() > Night(plan).ready()
  }

  claim if result is none {
    every change in changes {
      not costs_no_frame(original, change) or Night(change).ready() <= Night(plan).ready()
    }
  }

  best = try best_of(changes, plan, original)
  if Night(best).ready() > Night(plan).ready() { best } else { none }
}
