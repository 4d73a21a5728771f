// What goes wrong during a night, in words that say what to do about it.
import ./block { Job, Step }
import ./booking { is_unbooked }
import ./farm { Farm }
import ./holders { holders_over }
import ./night { Night }
import ./plan { Plan, jobs_of }
import ./shot { Shot, ShotId }
import ./starving { why_starving }
import ./words

// A full disk frees a frame and fills again, so pauses this close together are reported as one.
const lull_minutes = 60

// Every render waits a little for its first frames, which isn't worth a report.
const starving_percent = 15

// The worst comes first.
pub type Kind = unbooked | oversized | too_long | full_disk | starving | spare

// `job` and `minute` are where to look.
pub data Problem { kind: Kind, title: Text, detail: Text, job: Job? = none, minute: Int? = none }

pub fn problems_of(plan: Plan, night: Night) -> List<Problem> {
  var problems = full_spells(night).map(spell => full_disk(night, spell))
  problems += plan.shots.filter_map(shot => length_problem(shot, plan.farm))
  for shot in plan.shots {
    problems += jobs_of(shot).filter_map(job => job_problem(plan, night, shot, job))
  }

  problems.sorted_by(problem => Int(problem.kind))
}

// One minute for which one shot's simulation is paused.
data Pause { minute: Int, shot: ShotId }

// A shot whose frame wouldn't fit even on an empty disk is left out, since it has its own report.
fn pauses(night: Night) -> List<Pause> {
  var found = Set<Pause>()
  for shift in night.shifts {
    if night.pipeline(shift.job.shot).shot.is_too_large_for(night.farm) { continue }
    for span in shift.spans.filter(it => it.activity == :paused) {
      for minute in span.start..span.end { found.add(Pause { minute, shot: shift.job.shot }) }
    }
  }

  found.keys().sorted_by(pause => pause.minute)
}

fn full_spells(night: Night) -> List<List<Pause>> {
  var spells = List<List<Pause>>(), previous = 0
  for pause in pauses(night) {
    if spells.is_empty() or pause.minute - previous > lull_minutes { spells.push([]) }
    spells[spells.size - 1].push(pause)
    previous = pause.minute
  }

  spells
}

fn full_disk(night: Night, spell: [Pause]) -> Problem {
  (start, end) = (spell[0].minute, spell[spell.size - 1].minute + 1)

  // A minute counts once, however many shots are paused in it.
  holders = holders_over(night, Set.of(spell.map(pause => pause.minute)).keys())
  held = holders.map(it => "{it.shot.name} (up to {words.gigabytes(it.most)})")
  paused = night.pipelines().filter_map(pipeline => {
    minutes = spell.count(pause => pause.shot == pipeline.shot.id)
    if minutes == 0 { none } else { some("{pipeline.shot.name} for {words.duration(minutes)}") }
  })

  Problem {
    kind: :full_disk,
    title: "The disk fills at {words.clock(start)}",
    detail: "The space is held by {words.list(held)}. By {words.clock(end)} it has paused {words.list(paused)}.",
    minute: start,
  }
}

// At best, the frames that are left are simulated without a break, and the last one's renders start
// at once. Only those that the review needs are counted.
fn length_problem(shot: Shot, farm: Farm) -> Problem? {
  unfinished = shot.needed().filter((pass, _) => Step.render(pass).frames_left(shot) > 0)
  slowest = try unfinished.values().max()
  needed = Step.simulation.frames_left(shot) * shot.sim_minutes + slowest
  available = farm.review - farm.opens
  if needed <= available { return none }
  Problem {
    kind: :too_long,
    title: "{shot.name} can't finish tonight",
    detail: "It takes {words.duration(needed)} on any number of machines, and the night has {words.duration(available)}.",
  }
}

fn job_problem(plan: Plan, night: Night, shot: Shot, job: Job) -> Problem? {
  if job.step.frames_left(shot) == 0 { return none }

  name = plan.job_name(job)
  if is_unbooked(plan, job) {
    return Problem {
      kind: :unbooked,
      title: "{name} isn't booked",
      detail: cost_of_no_block(shot, job.step),
      job,
    }
  }

  if job.step == :simulation { return simulation_problem(night, shot, job, name) }

  percent = 100 * night.minutes_spent(job, :starved) / plan.machine_minutes(job)
  if percent < starving_percent { return none }
  Problem {
    kind: :starving,
    title: "{name} starves {percent}% of the time",
    detail: why_starving(night, shot, job),
    job,
  }
}

fn cost_of_no_block(shot: Shot, step: Step) -> Text {
  if step.can_come_later(shot) {
    return "It can come later, but the frames that it hasn't rendered stay on the disk."
  }

  done = step.done_earlier(shot)
  most = if done == 0 { "No frame" } else { "No more than {words.frames(done)}" }
  "{most} of the shot can be ready without it."
}

fn simulation_problem(night: Night, shot: Shot, job: Job, name: Str) -> Problem? {
  if shot.is_too_large_for(night.farm) {
    return Problem {
      kind: :oversized,
      title: "{name} can't start",
      detail: "One frame is {words.gigabytes(shot.frame_size)}, which is more than the whole disk.",
      job,
    }
  }

  wasted = night.minutes_spent(job, :spare)
  if wasted == 0 { return none }
  Problem {
    kind: :spare,
    title: "{name} wastes {words.duration(wasted)} of machine time",
    detail: "Each frame needs the one before, so a second machine can't help.",
    job,
  }
}
