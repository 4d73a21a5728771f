// Why a render starves, going by what its simulation is doing at the time.
import ./block { Job }
import ./booking { machines_to_keep_up }
import ./night { Night }
import ./pipeline { Activity }
import ./shot { Shot }
import ./words

// A minute is listed once for each machine that spends it that way.
fn minutes_of(night: Night, job: Job, activity: Activity) -> List<Int> {
  var minutes = List<Int>()
  for shift in night.shifts {
    if shift.job != job { continue }
    for span in shift.spans.filter(it => it.activity == activity) {
      for minute in span.start..span.end { minutes.push(minute) }
    }
  }

  minutes
}

type Cause = stopped | paused | outrun

// What any starving is due to, at each minute of the night. A render that's no faster than its
// simulation can only be waiting for it to get going again, so the last halt is to blame.
fn causes(night: Night, shot: Shot, job: Job) -> Map<Int, Cause> {
  simulation = Job { ..job, step: :simulation }
  simulating =
    Set.of(minutes_of(night, simulation, :working) + minutes_of(night, simulation, :taking_over))
  paused = Set.of(minutes_of(night, simulation, :paused))
  booked = night.shifts.filter(shift => shift.job == job)

  var found = Map<Int, Cause>(), last_halt = Cause.stopped
  for minute in night.farm.opens..night.farm.review {
    is_simulating = simulating.has(minute)
    if not is_simulating {
      last_halt = if paused.has(minute) { :paused } else { :stopped }
    }

    machines = booked.count(shift => shift.start <= minute < shift.end)
    is_faster = machines * shot.sim_minutes > job.step.frame_minutes(shot)
    found[minute] = if is_simulating and is_faster { :outrun } else { last_halt }
  }

  found
}

// Of several reasons, this gives the one that costs the most machine time.
pub fn why_starving(night: Night, shot: Shot, job: Job) -> Text {
  if shot.is_too_large_for(night.farm) { return "Its simulation can't start." }

  cause_at = causes(night, shot, job)
  lost = minutes_of(night, job, :starved).map(minute => cause_at[minute])
  match Cause.all.min_by(cause => -lost.count(it => it == cause)) else panic("there are causes") {
    :stopped => "It's booked for hours when the simulation has no new frames for it."
    :paused => "Its simulation is paused by the full disk."
    :outrun => {
      fed = machines_to_keep_up(shot, job.step)
      "It outruns the simulation, which can feed only {words.machines(fed)}."
    }
  }
}
