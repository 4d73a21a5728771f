// Plays a plan out, minute by minute, with all of its shots sharing one disk.
import ./block { Job, Step }
import ./farm { Farm, Minute }
import ./pipeline { Activity, Pipeline }
import ./plan { Plan }
import ./shift { Shift, shifts_of }
import ./shot { Shot, ShotId }

// The gigabytes that each shot holds during one minute, in the order of the plan's shots.
type Reading = List<Int>

type Disk { capacity: Int, pipelines: List<Pipeline>, readings: List<Reading> }
  // The disk never holds more than it has room for, now or at any minute that was recorded.
  claim @pipelines.sum(pipeline => pipeline.held()) <= @capacity
  claim every reading in @readings { reading.sum() <= @capacity }
  claim every reading in @readings { reading.size == @pipelines.size }

spec fn Disk.shots(self) -> [Shot] { @pipelines.map(pipeline => pipeline.shot) }

spec fn Disk.is_as_of(self, minute: Int) -> Bool {
  every pipeline in @pipelines { pipeline.is_as_of(minute) }
}

fn Disk.room(self) -> Int { @capacity - @pipelines.sum(pipeline => pipeline.held()) }

fn Disk.free_finished(edit self, now: Minute) {
  proved require @is_as_of(now)
  claim @capacity == old @capacity and @is_as_of(now)

  for edit pipeline in @pipelines { pipeline.free_finished(now) }
}

// Offers a machine to the shot at this position.
fn Disk.offer(edit self, position: Size, step: Step, now: Minute, until: Minute) -> Activity {
  proved require @is_as_of(now)
  claim @capacity == old @capacity and @is_as_of(now)

  // Only a simulation is ever paused, and only when its next frame really won't fit.
  claim if result == :paused {
    step == :simulation and @pipelines[position].shot.frame_size > @room()
  }

  match step {
    :simulation => {
      room = @room()
      @pipelines[position].simulate(now, until, room)
    }
    :render(pass) => @pipelines[position].render(pass, now, until)
  }
}

fn Disk.take_reading(edit self) { @readings.push(@pipelines.map(pipeline => pipeline.held())) }

pub type Night { pub readonly farm: Farm, disk: Disk, pub readonly shifts: List<Shift> }
  claim @disk.capacity == @farm.disk

pub fn Night.new(plan: Plan) -> Night {
  claim result.farm == plan.farm
  claim identical(result.disk.shots(), plan.shots[..])

  // No frame is counted as ready unless it's done by the review.
  claim result.disk.is_as_of(plan.farm.review)

  farm = plan.farm
  pipelines = plan.shots.map(shot => Pipeline(shot))
  var disk = Disk { capacity: farm.disk, pipelines, readings: [] }
  var shifts = shifts_of(plan)

  // The review's own minute is included, so that a frame that ends just then is ready.
  for now in farm.opens..=farm.review {
    disk.free_finished(now)
    for edit shift in shifts {
      if not shift.is_asking(now) { continue }
      shift.record(disk.offer(shift.position, shift.job.step, now, shift.end))
    }

    disk.take_reading()
  }

  Night { farm, disk, shifts }
}

pub fn Night.pipelines(self) -> [Pipeline] { @disk.pipelines }

pub fn Night.pipeline(self, shot: ShotId) -> read Pipeline {
  @disk.pipelines.first_where(it => it.shot.id == shot) else panic("the night has no such shot")
}

pub fn Night.frames(self) -> Int { @disk.pipelines.sum(pipeline => Int(pipeline.shot.frames)) }
pub fn Night.ready(self) -> Int { @disk.pipelines.sum(pipeline => Int(pipeline.ready())) }

// The gigabytes that each shot holds at this minute, in the order of `pipelines`.
pub fn Night.held_at(self, minute: Int) -> [Int] { @disk.readings[minute - @farm.opens] }
pub fn Night.used_at(self, minute: Int) -> Int { @held_at(minute).sum() }

// The minutes are added up over all of the job's machines.
pub fn Night.minutes_spent(self, job: Job, activity: Activity) -> Int {
  @shifts.sum(shift => if shift.job == job { shift.minutes_spent(activity) } else { 0 })
}
