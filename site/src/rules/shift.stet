// A shift is one machine's part in one block, with a record of how it spent the time.
import ./block { Job }
import ./farm { Minute }
import ./pipeline { Activity }
import ./plan { BlockId, Plan }

// A span of work is a single frame.
pub data Span { activity: Activity, start: Int, end: Int }

pub data Shift {
  block: BlockId,
  job: Job,
  machine: Int,
  // The shot's position in the plan.
  position: Size,
  frame_minutes: Int,
  // The next minute at which the machine will ask for a frame.
  free_at: Int,
  end: Minute,
  spans: List<Span> = [],
}

// They're in the order of their shots, which is the order in which they're offered disk space.
pub fn shifts_of(plan: Plan) -> List<Shift> {
  var shifts = List<Shift>()
  for position, shot in plan.shots {
    for id, block in plan.blocks {
      if block.job.shot != shot.id { continue }
      for machine in block.top..block.bottom {
        shifts.push(Shift {
          block: id,
          job: block.job,
          machine,
          position,
          frame_minutes: block.job.step.frame_minutes(shot),
          free_at: block.start,
          end: block.end,
        })
      }
    }
  }

  shifts
}

pub fn Shift.is_asking(self, now: Minute) -> Bool { @free_at == now and now < @end }

// A machine that gets no frame asks again a minute later.
pub fn Shift.record(edit self, activity: Activity) {
  start = @free_at
  @free_at += if activity == :working { @frame_minutes } else { 1 }
  if activity != :working and edit @spans.last() is some(last) and last.activity == activity {
    last.end += 1
  } else {
    @spans.push(Span { activity, start, end: @free_at })
  }
}

pub fn Shift.minutes_spent(self, activity: Activity) -> Int {
  @spans.sum(span => if span.activity == activity { span.end - span.start } else { 0 })
}

pub fn Shift.activity_at(self, minute: Int) -> Activity? {
  @spans.first_where(span => span.start <= minute < span.end)?.activity
}
