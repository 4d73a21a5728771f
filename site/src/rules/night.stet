// Plays a plan out, minute by minute, with all of its shots sharing one disk.
import ./block { Job, Step }
import ./farm { Farm, Minute }
import ./pipeline { Activity, Pipeline }
import ./plan { Plan, no_id_is_shared }
import ./reasons { cells_match_frames, is_true, is_truthful, keeps_answers, stays_truthful }
import ./shift { Shift, are_shifts_of, shifts_fill_the_blocks, shifts_of }
import ./shot { Pass, Shot, ShotId }

// The gigabytes that each shot holds during one minute, in the order of the plan's shots.
type Reading = List<Int>

// There's a reading for each minute from `opens` on.
type Disk { capacity: Int, opens: Minute, pipelines: List<Pipeline>, readings: List<Reading> }
  // The disk never holds more than it has room for, now or at any minute that was recorded.
  claim @pipelines.sum(pipeline => pipeline.held()) <= @capacity
  claim every reading in @readings { reading.sum() <= @capacity }
  claim every reading in @readings { reading.size == @pipelines.size }
  // Each reading is just what the shots held at its minute, whatever has happened since.
  claim every index, reading in @readings {
    every position, pipeline in @pipelines { reading[position] == pipeline.held_at(@opens + index) }
  }
  // No finished frame was left on the disk for a reading.
  claim every pipeline in @pipelines {
    every minute in @opens..@opens + @readings.size { pipeline.is_tidy_at(minute) }
  }

spec fn Disk.shots(self) -> [Shot] { @pipelines.map(pipeline => pipeline.shot) }

// The minute whose reading is the next to be taken.
spec fn Disk.now(self) -> Int { @opens + @readings.size }

spec fn Disk.is_tidy_at(self, minute: Int) -> Bool {
  every pipeline in @pipelines { pipeline.is_tidy_at(minute) }
}

spec fn Disk.is_as_of(self, minute: Int) -> Bool {
  every pipeline in @pipelines { pipeline.is_as_of(minute) }
}

spec fn Disk.has_shot_of(self, shift: Shift) -> Bool {
  shift.position < @pipelines.size and shift.is_for(@pipelines[shift.position].shot)
}

fn Disk.room(self) -> Int { @capacity - @pipelines.sum(pipeline => pipeline.held()) }

fn Disk.free_finished(edit self, now: Minute) {
  proved require now == @now() and @is_as_of(now)
  claim identical(self, Disk { ..old self, pipelines: @pipelines })
  claim @is_as_of(now) and @is_tidy_at(now)
  claim keeps_answers(old @pipelines, @pipelines, @capacity, now)

  for edit pipeline in @pipelines { pipeline.free_finished(now) }
}

// Offers a machine to its shot. `is_attended` says whether another one is working on the shot's
// simulation in this minute.
fn Disk.offer(edit self, shift: Shift, now: Minute, is_attended: Bool) -> Activity {
  proved require now == @now() and @is_as_of(now) and @is_tidy_at(now) and @has_shot_of(shift)
  claim identical(self, Disk { ..old self, pipelines: @pipelines })
  claim identical(@shots(), (old self).shots())
  claim @is_as_of(now) and @is_tidy_at(now)
  claim if result == :working { now + shift.frame_minutes <= shift.deadline }
  claim is_true(result, now, shift, @pipelines, @capacity)
  claim keeps_answers(old @pipelines, @pipelines, @capacity, now + 1)
  claim every position, pipeline in @pipelines {
    every step: Step {
      if result == :working and position == shift.position and step == shift.job.step {
        pipeline.starts(step) == (old @pipelines)[position].starts(step) + [now]
      } else {
        pipeline.starts(step) == (old @pipelines)[position].starts(step)
      }
    }
  }

  match shift.job.step {
    :simulation => {
      room = @room()
      prove every pipeline in @pipelines { pipeline.held_at(now) == pipeline.held() }
      prove room == @capacity - @pipelines.sum(pipeline => pipeline.held_at(now))
      activity = @pipelines[shift.position].simulate(now, shift.deadline, room)
      if activity == :spare and not is_attended { :taking_over } else { activity }
    }
    :render(pass) => @pipelines[shift.position].render(pass, now, shift.deadline)
  }
}

// Gives each machine that's free at this minute its turn. `attended_until` has, for each shot, the
// minute until which a machine is busy with its simulation.
fn Disk.serve(edit self, edit shifts: List<Shift>, edit attended_until: List<Int>, now: Minute) {
  proved require now == @now() and @is_as_of(now) and @is_tidy_at(now)
  proved require cells_match_frames(shifts, @pipelines)
  proved require every shift in shifts { is_truthful(shift, @pipelines, @capacity, now) }
  proved require every shift in shifts {
    @has_shot_of(shift) and shift.free_at >= min(now, shift.end)
  }

  claim identical(self, Disk { ..old self, pipelines: @pipelines })
  claim identical(@shots(), (old self).shots())
  claim @is_as_of(now) and @is_tidy_at(now)
  claim every shift in shifts { is_truthful(shift, @pipelines, @capacity, now + 1) }
  claim cells_match_frames(shifts, @pipelines)
  claim shifts.size == (old shifts).size
  claim every i, shift in shifts {
    shift.has_booking_of((old shifts)[i]) and shift.free_at >= min(now + 1, shift.end)
  }

  for edit shift in shifts {
    invariant every other in shifts { is_truthful(other, @pipelines, @capacity, now + 1) }

    if not shift.is_asking(now) { continue }
    spec asking = shift
    activity = @offer(shift, now, attended_until[shift.position] > now)
    shift.record(activity)
    if shift.job.step == :simulation and activity is :working | :taking_over {
      attended_until[shift.position] = shift.free_at
    }

    proof stays_truthful(asking, shift, activity, @pipelines, @capacity, now)
  }
}

fn Disk.take_reading(edit self) {
  proved require @is_as_of(@now()) and @is_tidy_at(@now())

  @readings.push(@pipelines.map(pipeline => pipeline.held()))
}

pub type Night { pub readonly farm: Farm, disk: Disk, pub readonly shifts: List<Shift> }
  claim @disk.capacity == @farm.disk and @disk.opens == @farm.opens
  claim @disk.readings.size == @farm.review - @farm.opens + 1
  // No frame is counted as ready unless it's done by the review.
  claim @disk.is_as_of(@farm.review)
  // The calendar has a cell for each frame's step that was started, and no other.
  claim cells_match_frames(@shifts, @disk.pipelines)
  // Every machine has been played to the end of its shift.
  claim every shift in @shifts { @disk.has_shot_of(shift) and shift.free_at == shift.end }
  // What the calendar shows a machine doing is true at every minute.
  claim every shift in @shifts {
    is_truthful(shift, @disk.pipelines, @farm.disk, @farm.review + 1)
  }

pub fn Night.new(plan: Plan) -> Night {
  claim result.farm == plan.farm
  claim identical(result.disk.shots(), plan.shots[..])

  // Every booked machine takes part, for just the job and the minutes that it's booked for.
  claim are_shifts_of(result.shifts, plan)

  farm = plan.farm
  pipelines = plan.shots.map(shot => Pipeline(shot))
  prove every position, pipeline in pipelines {
    pipeline.held() == plan.shots[position].held_earlier()
  }

  prove pipelines.sum(pipeline => pipeline.held()) == plan.shots.sum(shot => shot.held_earlier())
  var disk = Disk { capacity: farm.disk, opens: farm.opens, pipelines, readings: [] }
  var shifts = shifts_of(plan)
  var attended_until = List.filled(plan.shots.size, 0)

  // The review's own minute is included, so that a frame that ends just then is ready.
  for now in farm.opens..=farm.review {
    // The prover can find these by itself, but only by a long search.
    invariant now == disk.now() and disk.is_as_of(now)
    invariant cells_match_frames(shifts, disk.pipelines)
    invariant every shift in shifts {
      disk.has_shot_of(shift) and shift.free_at >= min(now, shift.end)
    }

    invariant every shift in shifts { is_truthful(shift, disk.pipelines, disk.capacity, now) }

    disk.free_finished(now)
    disk.serve(edit shifts, edit attended_until, now)
    disk.take_reading()
  }

  // No shift outlasts the night, so each has been played to its end.
  prove every shift in shifts { shift.end <= farm.review }
  Night { farm, disk, shifts }
}

pub fn Night.pipelines(self) -> [Pipeline] {
  claim identical(result, @disk.pipelines[..])

  @disk.pipelines
}

pub fn Night.pipeline(self, shot: ShotId) -> read Pipeline {
  claim result.shot.id == shot

  @disk.pipelines.first_where(it => it.shot.id == shot) else panic("the night has no such shot")
}

pub fn Night.frames(self) -> Int { @disk.pipelines.sum(pipeline => Int(pipeline.shot.frames)) }

pub fn Night.ready(self) -> Int {
  claim result == @disk.pipelines.sum(pipeline => pipeline.ready())

  @disk.pipelines.sum(pipeline => pipeline.ready())
}

// The gigabytes that each shot holds at this minute, in the order of `pipelines`.
pub fn Night.held_at(self, minute: Int) -> [Int] {
  require @farm.opens <= minute <= @farm.review
  claim never panics
  claim result == @disk.pipelines.map(pipeline => pipeline.held_at(minute))

  @disk.readings[minute - @farm.opens]
}

pub fn Night.used_at(self, minute: Int) -> Int {
  claim result == @disk.pipelines.sum(pipeline => pipeline.held_at(minute))
  claim result <= @farm.disk

  @held_at(minute).sum()
}

// The minutes are added up over all of the job's machines.
pub fn Night.minutes_spent(self, job: Job, activity: Activity) -> Int {
  @shifts.sum(shift => if shift.job == job { shift.minutes_spent(activity) } else { 0 })
}

// The rest of this file is proofs about a night. They're here because they read its disk.

// At every minute, a frame's files have gone just if all of its renders have finished. The shot
// then holds the space of the other frames that it has started.
pub proof fn files_stay_until_rendered(night: Night, position: Size, minute: Minute) {
  require position < night.pipelines().size and night.farm.opens <= minute <= night.farm.review

  spec pipeline = night.pipelines()[position]
  spec started =
    pipeline.shot.earlier.simulated + pipeline.sim_starts.count(start => start <= minute)
  claim every frame in 0..pipeline.shot.frames {
    (frame < pipeline.freed_by(minute)) == pipeline.has_finished(frame, minute)
  }

  claim night.held_at(minute)[position]
    == (started - pipeline.freed_by(minute)) * pipeline.shot.frame_size
  claim pipeline.freed() == pipeline.freed_by(night.farm.review)
}

// The review counts a frame just if every render that it needs has finished that frame in time.
pub proof fn ready_at_the_review(plan: Plan, night: Night, position: Size) {
  require are_shifts_of(night.shifts, plan) and position < night.pipelines().size

  spec pipeline = night.pipelines()[position]
  claim every frame in 0..pipeline.shot.frames {
    (frame < pipeline.ready()) == pipeline.is_ready(frame, plan.farm.review)
  }

  claim pipeline.ready() == pipeline.ready_by(plan.farm.review)

  finishes_what_it_starts(plan, night, position)
}

// A tick never leaves fewer frames ready than all of the renders have finished. With no tick, those
// are just the ready ones.
pub proof fn ticks_only_add_frames(night: Night, position: Size, minute: Minute) {
  require position < night.pipelines().size and night.farm.opens <= minute <= night.farm.review

  spec pipeline = night.pipelines()[position]
  claim pipeline.ready_by(minute) >= pipeline.freed_by(minute)
  claim if pipeline.shot.later.is_empty() { pipeline.ready_by(minute) == pipeline.freed_by(minute) }

  files_stay_until_rendered(night, position, minute)
}

// A simulation is shown as paused just when its next frame is due, there's time for it, and it
// won't fit beside what the shots hold in that minute.
pub proof fn pauses_just_when_full(night: Night, shift: Shift, minute: Minute) {
  require night.shifts.has(shift) and shift.job.step == :simulation
  require shift.start <= minute < shift.end

  spec pipeline = night.pipelines()[shift.position]
  spec shot = pipeline.shot
  spec is_between_frames = every start in pipeline.sim_starts {
    minute < start or start + shot.sim_minutes <= minute
  }

  claim (shift.activity_at(minute) == :paused)
    == (is_between_frames
      and not pipeline.has_simulated(shot.frames - 1, minute)
      and minute + shot.sim_minutes <= shift.deadline
      and night.pipelines().sum(it => it.held_at(minute)) + shot.frame_size > night.farm.disk)

  if shift.spans.first_where(it => it.start <= minute < it.end) is some(span) {
    asked = if span.activity == :working { span.start } else { minute }
    prove is_true(span.activity, asked, shift, night.disk.pipelines, night.farm.disk)
    prove if span.activity is :working | :taking_over | :spare { not is_between_frames }
  }
}

// Only a simulation's hours matter, and not how many machines or blocks they're made up of. A frame
// starts only if there's a machine for each of its minutes, and then only a full disk can delay it.
pub proof fn simulates_by_its_hours(plan: Plan, night: Night, position: Size, minute: Minute) {
  require are_shifts_of(night.shifts, plan) and identical(night.disk.shots(), plan.shots[..])
  require position < plan.shots.size

  spec pipeline = night.pipelines()[position]
  spec shot = pipeline.shot
  spec job = Job { shot: shot.id, step: :simulation }
  spec has_time = every later in minute..minute + shot.sim_minutes {
    plan.has_machine_for(job, later)
  }

  spec is_between_frames = every start in pipeline.sim_starts {
    minute < start or start + shot.sim_minutes <= minute
  }

  claim if pipeline.sim_starts.has(minute) { has_time }
  claim if has_time and is_between_frames and not pipeline.has_simulated(shot.frames - 1, minute) {
    night.pipelines().sum(it => it.held_at(minute)) + shot.frame_size > night.farm.disk
  }

  proof no_id_is_shared(plan)
  prove identical(shot, plan.shots[position])
  if pipeline.sim_starts.has(minute) {
    prove pipeline.starts(:simulation).count(start => start == minute) > 0
    starter = night.shifts.first_where(it => {
      it.position == position and it.job.step == :simulation and it.cells_at(minute) > 0
    })

    prove starter is not none
    if starter is some(shift) {
      prove shift.is_booked_in(plan) and shift.job == job
      prove shift.start <= minute and minute + shot.sim_minutes <= shift.deadline
      prove every later in shift.start..shift.deadline { plan.has_machine_for(job, later) }
    }
  }

  if has_time {
    prove plan.has_machine_for(job, minute)

    // The job has a block in this minute, and that block's first machine has a shift.
    if plan.blocks.values().first_where(it => it.job == job and it.start <= minute < it.end)
        is some(block) {
      prove plan.has_booked(job, block.top, minute)
      shifts_fill_the_blocks(night.shifts, plan, job, block.top, minute)
    }

    present = night.shifts.first_where(it => it.job == job and it.start <= minute < it.end)
    prove present is not none
    if present is some(shift) {
      prove shift.is_booked_in(plan) and shift.position == position
      prove minute + shot.sim_minutes <= shift.deadline
      prove shift.free_at == shift.end and shift.activity_at(minute) is not none
      if shift.spans.first_where(it => it.start <= minute < it.end) is some(span) {
        asked = if span.activity == :working { span.start } else { minute }
        prove is_true(span.activity, asked, shift, night.disk.pipelines, night.farm.disk)
        prove if span.activity is :working | :taking_over | :spare { not is_between_frames }
      }
    }
  }
}

// A render's frame takes its full time on one machine. That machine is booked for the job, and
// shown as working, in every one of those minutes.
pub proof fn renders_on_one_machine(
  plan: Plan,
  night: Night,
  position: Size,
  pass: Pass,
  minute: Minute,
) {
  require are_shifts_of(night.shifts, plan) and position < night.pipelines().size
  require night.pipelines()[position].starts(:render(pass)).has(minute)

  spec shot = night.pipelines()[position].shot
  spec job = Job { shot: shot.id, step: :render(pass) }
  claim shot.renders.get(pass) is some(minutes) and any shift in night.shifts {
    shift.job == job and shift.cells_at(minute) > 0 and every later in minute..minute + minutes {
      plan.has_booked(job, shift.machine, later) and shift.activity_at(later) == :working
    }
  }

  prove night.pipelines()[position].starts(job.step).count(start => start == minute) > 0
  starter = night.shifts.first_where(it => {
    it.position == position and it.job.step == job.step and it.cells_at(minute) > 0
  })

  if starter is some(shift) {
    prove shift.is_booked_in(plan) and shift.job == job
    prove every later in minute..minute + shift.frame_minutes {
      plan.has_booked(job, shift.machine, later) and shift.activity_at(later) == :working
    }
  }
}

// No machine is partway through a frame when the review starts.
pub proof fn finishes_what_it_starts(plan: Plan, night: Night, position: Size) {
  require are_shifts_of(night.shifts, plan) and position < night.pipelines().size

  spec pipeline = night.pipelines()[position]
  claim pipeline.is_idle_by(plan.farm.review)

  prove every start in pipeline.sim_starts {
    start + pipeline.shot.sim_minutes <= plan.farm.review
  } by {
    ends_by_the_review(plan, night, position, :simulation, start)
  }

  prove every pass, minutes in pipeline.shot.renders {
    every start in pipeline.starts(:render(pass)) { start + minutes <= plan.farm.review }
  } by {
    ends_by_the_review(plan, night, position, :render(pass), start)
  }
}

proof fn ends_by_the_review(plan: Plan, night: Night, position: Size, step: Step, minute: Minute) {
  require are_shifts_of(night.shifts, plan) and position < night.pipelines().size
  require night.pipelines()[position].starts(step).has(minute)

  spec shot = night.pipelines()[position].shot
  claim match step {
    :simulation => minute + shot.sim_minutes <= plan.farm.review
    :render(pass) =>
      shot.renders.get(pass) is some(minutes) and minute + minutes <= plan.farm.review
  }

  prove night.pipelines()[position].starts(step).count(start => start == minute) > 0
  starter = night.shifts.first_where(it => {
    it.position == position and it.job.step == step and it.cells_at(minute) > 0
  })

  if starter is some(shift) {
    prove shift.is_booked_in(plan) and shift.is_for(shot)
    prove shift.deadline == shift.end or plan.has_machine_for(shift.job, shift.deadline - 1)
    prove shift.deadline <= plan.farm.review
  }
}

// A render's machine is never left idle while a simulated frame waits, if it has time for one.
pub proof fn no_frame_waits_for_an_idle_machine(night: Night, shift: Shift, minute: Minute) {
  require night.shifts.has(shift) and shift.job.step != :simulation
  require shift.start <= minute and minute + shift.frame_minutes <= shift.end
  require shift.activity_at(minute) != :working

  spec pipeline = night.pipelines()[shift.position]
  claim every frame in 0..pipeline.shot.frames {
    if pipeline.has_simulated(frame, minute) { pipeline.has_started(shift.job.step, frame, minute) }
  }
}
