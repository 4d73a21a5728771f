// Why a render starves, going by what its simulation is doing at the time.
import ./block { Job }
import ./booking { machines_to_keep_up }
import ./night { Night }
import ./pipeline { Activity }
import ./shot { Shot }
import ./words

// A minute is listed once for each machine that spends it that way.
fn minutes_of(night: Night, job: Job, activity: Activity) -> List<Int> {
  var minutes = List<Int>()
  for shift in night.shifts {
    if shift.job != job { continue }
    for span in shift.spans.filter(it => it.activity == activity) {
      for minute in span.start..span.end { minutes.push(minute) }
    }
  }

  minutes
}

// Of several reasons, this gives the one that costs the most machine time.
pub fn why_starving(night: Night, shot: Shot, job: Job) -> Text {
  simulation = Job { ..job, step: :simulation }
  simulating =
    Set.of(minutes_of(night, simulation, :working) + minutes_of(night, simulation, :taking_over))
  paused = Set.of(minutes_of(night, simulation, :paused))

  starved = minutes_of(night, job, :starved)
  while_simulating = starved.count(minute => simulating.has(minute))
  while_paused = starved.count(minute => paused.has(minute))
  while_stopped = starved.size - while_simulating - while_paused

  if while_stopped >= max(while_simulating, while_paused) {
    "It's booked for hours when the simulation has no new frames for it."
  } else if while_paused >= while_simulating {
    "Its simulation is paused by the full disk."
  } else {
    fed = machines_to_keep_up(shot, job.step)
    "It outruns the simulation, which can feed only {words.machines(fed)}."
  }
}
