// A block is a rectangle on the calendar: some neighboring machines, booked for one job.
import json { Json }
import ./farm { Farm }
import ./shot { FrameCount, Pass, Shot, ShotId }

// Blocks move and stretch by a quarter of an hour at a time.
pub const slot_minutes = 15

pub type Step = simulation | render(Pass)
pub Step is Json

pub fn Step.label(self) -> Text {
  match self {
    :simulation => "simulation"
    :render(pass) => "{pass.name} render"
  }
}

pub fn Step.frame_minutes(self, shot: Shot) -> Int {
  match self {
    :simulation => shot.sim_minutes
    :render(pass) => shot.renders.get(pass) else panic("the shot has no such pass")
  }
}

// How many of the shot's first frames this step finished before tonight.
pub fn Step.done_earlier(self, shot: Shot) -> FrameCount {
  match self {
    :simulation => shot.earlier.simulated
    :render(pass) => shot.earlier.rendered_by(pass)
  }
}

// A job that has none needs no block.
pub fn Step.frames_left(self, shot: Shot) -> Int { shot.frames - @done_earlier(shot) }

pub fn Step.can_come_later(self, shot: Shot) -> Bool {
  self is :render(pass) and shot.later.has(pass)
}

pub data Job { shot: ShotId, step: Step }
Job is Json

// It covers the minutes `start..end` on the machines `top..bottom`. Any numbers can be proposed
// here, and a Plan decides whether they'll do.
pub data Block { job: Job, start: Int, end: Int, top: Int, bottom: Int }
Block is Json

pub fn Block.machines(self) -> Int { @bottom - @top }
pub fn Block.minutes(self) -> Int { @end - @start }

pub spec fn is_on_calendar(farm: Farm, machine: Int, minute: Int) -> Bool {
  0 <= machine < farm.machines and farm.opens <= minute < farm.review
}

pub fn Block.fits(self, farm: Farm) -> Bool {
  // It isn't empty, and its first and last corners are on the calendar.
  claim result
    == (@books(@top, @start)
      and is_on_calendar(farm, @top, @start)
      and is_on_calendar(farm, @bottom - 1, @end - 1))

  farm.opens <= @start < @end <= farm.review and 0 <= @top < @bottom <= farm.machines
}

pub fn Block.books(self, machine: Int, minute: Int) -> Bool {
  @top <= machine < @bottom and @start <= minute < @end
}

pub fn Block.shares_time_with(self, other: Block) -> Bool {
  @start < other.end and other.start < @end
}

pub fn Block.overlaps(self, other: Block) -> Bool {
  spec machine = max(@top, other.top)
  spec minute = max(@start, other.start)

  // Blocks that only touch don't overlap, since there's no minute of a machine that both book.
  claim if result and @books(@top, @start) and other.books(other.top, other.start) {
    @books(machine, minute) and other.books(machine, minute)
  }

  @shares_time_with(other) and @top < other.bottom and other.top < @bottom
}
