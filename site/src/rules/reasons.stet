// What has to be true of the frames for the calendar to show a machine working or waiting.
// Only claims use this, and none of it runs.
import ./block { Step }
import ./farm { Minute }
import ./pipeline { Activity, Pipeline }
import ./shift { Shift }

// Each cell in the machine's lane is a real frame, and each idle minute is before `limit` and has
// the reason that's given for it. So a machine never idles while it could start a frame.
pub spec fn is_truthful(shift: Shift, pipelines: [Pipeline], capacity: Int, limit: Int) -> Bool {
  every span in shift.spans {
    if span.activity == :working {
      is_true(:working, span.start, shift, pipelines, capacity)
    } else {
      span.end <= limit and every minute in span.start..span.end {
        is_true(span.activity, minute, shift, pipelines, capacity)
      }
    }
  }
}

// Whether this is a true answer to the machine's asking for a frame at this minute.
pub spec fn is_true(
  activity: Activity,
  minute: Int,
  shift: Shift,
  pipelines: [Pipeline],
  capacity: Int,
) -> Bool {
  opaque

  pipeline = pipelines.get(shift.position) else return false
  step = shift.job.step
  starts = pipeline.starts(step)
  has_time = minute + shift.frame_minutes <= shift.deadline
  match activity {
    :working => starts.has(minute)
    :short_of_time => not has_time
    :finished => pipeline.next_frame(step) == pipeline.shot.frames
      and every start in starts { start <= minute }
    :spare | :taking_over => step == :simulation and is_simulating(pipeline, minute)
    :starved => step != :simulation and has_time and has_caught_up(pipeline, step, minute)
    :paused => step == :simulation
      and has_time
      and is_due(pipeline, minute)
      and used_at(pipelines, minute) + pipeline.shot.frame_size > capacity
  }
}

// At every minute, each job starts just as many frames as it has cells that begin then. So no work
// is done off the calendar, and no frame is drawn twice.
pub spec fn cells_match_frames(shifts: [Shift], pipelines: [Pipeline]) -> Bool {
  every position, pipeline in pipelines {
    every step: Step {
      every minute: Minute {
        pipeline.starts(step).count(start => start == minute)
          == cells(shifts, position, step, minute)
      }
    }
  }
}

spec fn cells(shifts: [Shift], position: Int, step: Step, minute: Int) -> Int {
  shifts.sum(shift => if shift.position == position and shift.job.step == step {
    shift.cells_at(minute)
  } else {
    0
  })
}

spec fn used_at(pipelines: [Pipeline], minute: Int) -> Int {
  pipelines.sum(pipeline => pipeline.held_at(minute))
}

spec fn is_simulating(pipeline: Pipeline, minute: Int) -> Bool {
  any start in pipeline.sim_starts { start <= minute < start + pipeline.shot.sim_minutes }
}

spec fn has_more_to_simulate(pipeline: Pipeline, minute: Int) -> Bool {
  not pipeline.has_simulated(pipeline.shot.frames - 1, minute)
}

spec fn is_due(pipeline: Pipeline, minute: Int) -> Bool {
  has_more_to_simulate(pipeline, minute) and not is_simulating(pipeline, minute)
}

// The render has started every frame that's been simulated, and there are more to come.
spec fn has_caught_up(pipeline: Pipeline, step: Step, minute: Int) -> Bool {
  has_more_to_simulate(pipeline, minute) and every frame in 0..pipeline.next_frame(:simulation) {
    if pipeline.has_simulated(frame, minute) { pipeline.has_started(step, frame, minute) }
  }
}

// The answers that were true of `before` are still true of `after`, if they're about a minute
// before `limit` or about a frame that was started.
pub spec fn keeps_answers(
  before: [Pipeline],
  after: [Pipeline],
  capacity: Int,
  limit: Int,
) -> Bool {
  every shift: Shift {
    every activity: Activity {
      every minute: Minute {
        if (activity == :working or minute < limit)
            and is_true(activity, minute, shift, before, capacity) {
          is_true(activity, minute, shift, after, capacity)
        }
      }
    }
  }
}

// Recording a true answer keeps a lane true.
pub proof fn stays_truthful(
  earlier: Shift,
  later: Shift,
  activity: Activity,
  pipelines: [Pipeline],
  capacity: Int,
  now: Minute,
) {
  require earlier.free_at == now and later.follows(earlier, activity)
  require is_truthful(earlier, pipelines, capacity, now + 1)
  require is_true(activity, now, earlier, pipelines, capacity)
  claim is_truthful(later, pipelines, capacity, now + 1)
}
