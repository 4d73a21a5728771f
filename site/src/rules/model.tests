// A slow, plain night to compare the real one with. It keeps a list of the files on the disk, and
// looks each machine up on the calendar at every minute. It calls none of the code that it checks.
import ./block { Block, Job }
import ./examples { Example }
import ./fixtures { fresh_begun_or_ticked, patchwork_plan, random_plan }
import ./holders { awaited_passes, holders_at, paused_at, tightest_minute }
import ./next_night { next_night }
import ./night { Night }
import ./pipeline { Activity }
import ./plan { Plan }
import ./problems { problems_of }
import ./report
import ./shot { Pass, Shot }
import ./words

// One frame on the disk, with the minutes at which its steps end.
data File { shot: Shot, simulated: Int, rendered: Map<Pass, Int> = Map() }

// A frame as the calendar draws it.
data Cell { job: Job, machine: Int, start: Int, end: Int }

data ShotState { held: Int, ready: Int, awaited: List<Pass>, is_paused: Bool }

// The shots are in the plan's order. A machine that isn't booked has no activity.
data Snapshot { minute: Int, machines: List<(Job, Activity)?>, shots: List<ShotState> }

data Model {
  files: List<File> = [],
  freed: List<Int> = List.filled(8, 0),
  cells: List<Cell> = [],
  snapshots: List<Snapshot> = [],
}

fn File.awaited(self, now: Int) -> List<Pass> {
  @shot.renders.keys().filter(pass => not (@rendered.get(pass) is some(end) and end <= now))
}

fn Model.files_of(self, shot: Shot) -> Int { @files.count(file => file.shot.id == shot.id) }

// A frame is ready if its files have gone, or are waiting only for renders that can come later.
fn Model.ready(self, shot: Shot, now: Int) -> Int {
  @freed[shot.id] + @files.count(file => {
    file.shot.id == shot.id and file.awaited(now).all(pass => shot.later.has(pass))
  })
}

fn Model.simulate(edit self, plan: Plan, shot: Shot, now: Int) -> Activity {
  if @files.any(file => file.shot.id == shot.id and file.simulated > now) { return :spare }
  if @freed[shot.id] + @files_of(shot) == shot.frames { return :finished }
  blocks = plan.blocks.values().filter(it => it.job == Job { shot: shot.id, step: :simulation })
  for minute in now..now + shot.sim_minutes {
    if not blocks.any(block => block.start <= minute < block.end) { return :short_of_time }
  }

  if @files.sum(file => Int(file.shot.frame_size)) + shot.frame_size > plan.farm.disk {
    return :paused
  }

  @files.push(File { shot, simulated: now + shot.sim_minutes })
  :working
}

fn Model.render(edit self, shot: Shot, pass: Pass, now: Int, until: Int) -> Activity {
  next = @files.find_where(file => file.shot.id == shot.id and not file.rendered.has(pass))
  if next is none and @freed[shot.id] + @files_of(shot) == shot.frames { return :finished }
  if until - now < shot.renders[pass] { return :short_of_time }
  index = next else return :starved
  if @files[index].simulated > now { return :starved }
  @files[index].rendered[pass] = now + shot.renders[pass]
  :working
}

// One machine of a block. For a render, `until` is the end of its unbroken booking for the job.
data Turn { block: Block, machine: Int, until: Int }

fn turns_of(plan: Plan) -> List<Turn> {
  var turns = List<Turn>()
  for _, block in plan.blocks {
    for machine in block.top..block.bottom {
      own = plan.blocks.values().filter(it => it.job == block.job and it.top <= machine < it.bottom)
      var until = block.end
      while block.job.step != :simulation and own.any(it => it.start <= until < it.end) {
        until += 1
      }

      turns.push(Turn { block, machine, until })
    }
  }

  turns.sorted_by(turn => (turn.until, turn.machine))
}

// Each frame that was simulated before tonight is either freed or on the disk. Its steps that were
// done then count as ending when the night opens.
fn at_dusk(plan: Plan) -> Model {
  var model = Model {}
  for shot in plan.shots {
    for frame in 0..shot.earlier.simulated {
      var file = File { shot, simulated: plan.farm.opens }
      for pass, count in shot.earlier.rendered {
        if frame < count { file.rendered[pass] = plan.farm.opens }
      }

      if file.rendered.size == shot.renders.size {
        model.freed[shot.id] += 1
      } else {
        model.files.push(file)
      }
    }
  }

  model
}

fn model_of(plan: Plan) -> Model {
  var model = at_dusk(plan), busy_until = List.filled(plan.farm.machines, 0)
  turns = turns_of(plan)
  for now in plan.farm.opens..=plan.farm.review {
    for file in copy model.files {
      if file.awaited(now).is_empty() { model.freed[file.shot.id] += 1 }
    }

    model.files.retain(file => not file.awaited(now).is_empty())

    var machines: List<(Job, Activity)?> = List.filled(plan.farm.machines, none)
    for shot in plan.shots {
      var spares = List<Int>()
      for Turn { block, machine, until } in turns {
        if block.job.shot != shot.id or now < block.start or now >= block.end { continue }
        machines[machine] = (block.job, :working)
        if busy_until[machine] > now { continue }
        (activity, minutes) = match block.job.step {
          :simulation => (model.simulate(plan, shot, now), shot.sim_minutes)
          :render(pass) => (model.render(shot, pass, now, until), shot.renders[pass])
        }

        machines[machine] = (block.job, activity)
        if activity == :working {
          end = min(now + minutes, until)
          busy_until[machine] = end
          model.cells.push(Cell { job: block.job, machine, start: now, end })
        }

        if activity == :spare { spares.push(machine) }
      }

      // A frame whose machine has left passes to the first of the others.
      simulation = Job { shot: shot.id, step: :simulation }
      if not machines.has((simulation, :working)) and spares.first() is some(machine) {
        machines[machine] = (simulation, :taking_over)
      }
    }

    shots = plan.shots.map(shot => ShotState {
      held: model.files_of(shot) * shot.frame_size,
      ready: model.ready(shot, now),
      awaited: model.files.first_where(file => file.shot.id == shot.id)?.awaited(now) else [],
      is_paused: machines.has((Job { shot: shot.id, step: :simulation }, :paused)),
    })

    model.snapshots.push(Snapshot { minute: now, machines, shots })
  }

  model
}

// The same facts, from the calls that the page makes.
fn snapshot_of(night: Night, minute: Int) -> Snapshot {
  var machines: List<(Job, Activity)?> = List.filled(night.farm.machines, none)
  for shift in night.shifts {
    activity = shift.activity_at(minute) else continue
    expect machines[shift.machine] is none
    machines[shift.machine] = (shift.job, activity)
  }

  (holders, paused) = (holders_at(night, minute), paused_at(night, minute))
  shots = night.pipelines().map(pipeline => {
    holder = holders.first_where(it => it.shot == pipeline.shot)
    ShotState {
      held: holder?.gigabytes else 0,
      ready: pipeline.ready_by(minute),
      awaited: if holder is none { [] } else { awaited_passes(pipeline, minute) },
      is_paused: paused.has(pipeline.shot),
    }
  })

  Snapshot { minute, machines, shots }
}

fn cells_of(night: Night) -> List<Cell> {
  night.shifts.flat_map(shift => {
    frames = shift.spans.filter(span => span.activity == :working)
    frames.map(it => Cell { job: shift.job, machine: shift.machine, start: it.start, end: it.end })
  })
}

fn in_order(cells: [Cell]) -> List<Cell> { cells.sorted_by(cell => (cell.start, cell.machine)) }

fn Snapshot.used(self) -> Int { @shots.sum(shot => shot.held) }

fn expect_same_night(plan: Plan) {
  (night, model) = (Night(plan), model_of(plan))
  for snapshot in model.snapshots {
    expect snapshot_of(night, snapshot.minute) == snapshot
    expect night.used_at(snapshot.minute) == snapshot.used()
  }

  expect in_order(cells_of(night)) == in_order(model.cells)
  expect night.ready() == plan.shots.sum(shot => model.ready(shot, plan.farm.review))
  for shot in plan.shots {
    expect night.pipeline(shot.id).ready() == model.ready(shot, plan.farm.review)
  }

  booked = model.snapshots.flat_map(snapshot => snapshot.machines.filter_map(it => it))
  for job in Set.of(plan.blocks.values().map(block => block.job)) {
    spent = booked.filter(it => it.0 == job)
    expect plan.machine_minutes(job) == spent.size
    for activity in Activity.all {
      expect night.minutes_spent(job, activity) == spent.count(it => it.1 == activity)
    }
  }

  tightest = model.snapshots.first_where(snapshot => snapshot.shots.any(shot => shot.is_paused))
    else model.snapshots.min_by(snapshot => (-snapshot.used(), snapshot.minute))
    else panic("a night has at least an hour")
  expect tightest_minute(night) == tightest.minute
}

test "a generated night agrees with the model at every minute" (seed: u32) {
  set_time_limit(120s)
  expect_same_night(fresh_begun_or_ticked(random_plan(seed), seed))
}

test "a night of many short blocks agrees with the model at every minute" (seed: u32) {
  set_time_limit(120s)
  expect_same_night(fresh_begun_or_ticked(patchwork_plan(seed), seed))
}

test "the report gives the model's figures" (seed: u32) {
  set_time_limit(120s)
  plan = fresh_begun_or_ticked(random_plan(seed), seed)
  (night, model) = (Night(plan), model_of(plan))
  dusk = at_dusk(plan)
  lines = report.summary(plan, night).lines()
  expect lines[0].contains(": {plan.shots.sum(shot => model.ready(shot, plan.farm.review))} of ")
  for position, shot in plan.shots {
    (before, ready) = (dusk.ready(shot, plan.farm.opens), model.ready(shot, plan.farm.review))
    earlier = if before > 0 { " ({before} from before tonight)" } else { "" }
    ticked = shot.renders.keys().filter(pass => shot.later.has(pass)).map(pass => "{pass.name}")
    later = if ticked.is_empty() { "" } else { "; {words.list(ticked)} can come later" }
    line = lines[position + 1]
    expect line.starts_with("{shot.name}: {ready} of {shot.frames}{earlier}{later}.")
    expect line.ends_with("Finished before tonight.") == (before == shot.frames)
    if before < shot.frames {
      finish = model.snapshots.first_where(it => it.shots[position].ready == shot.frames)
      expect line.cut_text("Finishes at ").1 == finish.map(it => "{words.clock(it.minute)}.")
    }
  }
}

// The paused minutes of each warning, once each. A warning begins at each pause that comes over an
// hour after the last. A frame that's larger than the whole disk has a warning of another kind.
fn Model.spells(self, plan: Plan) -> List<List<Snapshot>> {
  var spells = List<List<Snapshot>>(), last_pause: Int? = none
  for snapshot in @snapshots {
    for position, shot in plan.shots {
      if not snapshot.shots[position].is_paused or shot.frame_size > plan.farm.disk { continue }
      if not (last_pause is some(last) and snapshot.minute <= last + 60) { spells.push([]) }
      if last_pause != snapshot.minute { spells[spells.size - 1].push(snapshot) }
      last_pause = snapshot.minute
    }
  }

  spells
}

test "a full disk's warning names just the shots that the model has holding space in its pauses" (
  seed: u32,
) {
  set_time_limit(120s)
  plan = fresh_begun_or_ticked(each(random_plan(seed), patchwork_plan(seed)), seed)
  spells = model_of(plan).spells(plan)
  warnings = problems_of(plan, Night(plan)).filter(problem => problem.kind == :full_disk)
  expect warnings.map(warning => warning.minute) == spells.map(spell => some(spell[0].minute))
  for index, spell in spells {
    var holders = List<(Int, Int, Text)>()
    for position, shot in plan.shots {
      held = spell.map(snapshot => snapshot.shots[position].held)
      most = held.max() else panic("a spell has a minute")
      expect warnings[index].detail.contains("{shot.name} (") == (most > 0)
      entry = "{shot.name} (up to {most.with_commas()} GB)"
      if most > 0 { holders.push((-held.sum(), position, entry)) }
    }

    names = words.list(holders.sorted().map(holder => holder.2))
    expect warnings[index].detail.starts_with("The space is held by {names}. ")
  }
}

// The renders that each of the shot's files is still waiting for, oldest first.
fn Model.waiting(self, shot: Shot, now: Int) -> List<List<Pass>> {
  @files.filter(file => file.shot.id == shot.id).map(file => file.awaited(now))
}

test "the next night opens with just the frames and files that the model had at the review" (
  seed: u32,
) {
  set_time_limit(120s)
  plan = fresh_begun_or_ticked(each(random_plan(seed), patchwork_plan(seed)), seed)
  next = next_night(plan)
  (review, dusk) = (model_of(plan), at_dusk(next))
  unfinished = plan.shots.filter(shot => review.freed[shot.id] < shot.frames)
  expect next.farm == plan.farm and next.shots.size == unfinished.size
  expect review.files.all(file => file.simulated <= plan.farm.review)
  for position, shot in unfinished {
    expect Shot { ..next.shots[position], earlier: shot.earlier } == shot
    expect dusk.freed[shot.id] == review.freed[shot.id]
    expect next.shots[position].ready_earlier() == review.ready(shot, plan.farm.review)
    expect dusk.waiting(shot, plan.farm.opens) == review.waiting(shot, plan.farm.review)
  }

  expect next.blocks == plan.blocks.filter((_, block) => unfinished.any(shot => {
    shot.id == block.job.shot
      and (review.freed[shot.id] + review.files_of(shot) < shot.frames
        or (block.job.step is :render(pass)
          and review.waiting(shot, plan.farm.review).any(it => it.has(pass))))
  }))
}

test "each example agrees with the model at every minute" {
  expect_same_night(each(Example.busy, Example.hero, Example.cramped, Example.empty).plan())
}
