// A shift is one machine's part in one block, with a record of how it spent the time.
import ./block { Job }
import ./farm { Minute }
import ./pipeline { Activity }
import ./plan { BlockId, Blocks, Plan, no_id_is_shared }
import ./shot { FrameMinutes, Shot }

// A span of work is a single frame, or as much of it as falls within the block.
pub data Span { activity: Activity, start: Int, end: Int }

pub type Shift {
  pub readonly block: BlockId,
  pub readonly job: Job,
  pub readonly machine: Int,
  // The shot's position in the plan.
  pub readonly position: Size,
  pub readonly frame_minutes: FrameMinutes,
  pub readonly start: Minute,
  // The next minute at which the machine will ask for a frame.
  pub readonly free_at: Int,
  pub readonly end: Minute,
  // A frame that the machine starts has to be done by then. A simulation's frame can pass to its
  // next block, since otherwise a second machine could speed it up by bridging the two.
  pub readonly deadline: Minute,
  pub readonly spans: List<Span> = [],
}
  claim @start <= @free_at <= @end <= @deadline
  claim @job.step == :simulation or @deadline == @end
  // The spans fill the time so far, with no gap and no overlap.
  claim every span in @spans { @start <= span.start < span.end <= @free_at }
  claim every minute in @start..@free_at {
    any span in @spans { span.start <= minute < span.end }
  }
  claim every later in 0..@spans.size {
    every earlier in 0..later { @spans[earlier].end <= @spans[later].start }
  }
  claim every span in @spans {
    if span.activity == :working {
      span.end == min(span.start + @frame_minutes, @end)
        and span.start + @frame_minutes <= @deadline
    }
  }

// It does this shot's work, at the speed that the shot gives.
pub spec fn Shift.is_for(self, shot: Shot) -> Bool {
  @job.shot == shot.id and match @job.step {
    :simulation => @frame_minutes == shot.sim_minutes
    :render(pass) => shot.renders.get(pass) == @frame_minutes
  }
}

// It's one of its block's machines, with just that block's job and hours. A simulation's deadline
// is the next minute at which it has no machine at all.
pub spec fn Shift.is_booked_in(self, plan: Plan) -> Bool {
  plan.blocks.get(@block) is some(block)
    and block.top <= @machine < block.bottom
    and (@job == block.job and @start == block.start and @end == block.end)
    and (@position < plan.shots.size and @is_for(plan.shots[@position]))
    and (every minute in @end..@deadline { plan.has_machine_for(@job, minute) })
    and (@job.step != :simulation or not plan.has_machine_for(@job, @deadline))
}

// Each machine of each block has one shift, and there are no others.
pub spec fn are_shifts_of(shifts: [Shift], plan: Plan) -> Bool {
  (every shift in shifts { shift.is_booked_in(plan) })
    and (every id, block in plan.blocks { cover(shifts, id, block.top, block.bottom) })
    and are_in_order(shifts)
}

// The machines `top..bottom` all have a shift in this block.
spec fn cover(shifts: [Shift], id: BlockId, top: Int, bottom: Int) -> Bool {
  every machine in top..bottom {
    any shift in shifts { shift.block == id and shift.machine == machine }
  }
}

spec fn are_in_order(shifts: [Shift]) -> Bool {
  every later in 0..shifts.size {
    every earlier in 0..later { comes_before(shifts[earlier], shifts[later]) }
  }
}

// It's never true of two shifts for the same machine of one block.
spec fn comes_before(a: Shift, b: Shift) -> Bool {
  a.position <= b.position and (a.block != b.block or a.machine < b.machine)
}

pub spec fn Shift.has_booking_of(self, other: Shift) -> Bool {
  (@block == other.block and @job == other.job and @machine == other.machine)
    and (@position == other.position and @frame_minutes == other.frame_minutes)
    and (@start == other.start and @end == other.end and @deadline == other.deadline)
}

pub spec fn Shift.cells_at(self, minute: Int) -> Int {
  @spans.count(span => span.activity == :working and span.start == minute)
}

// It has just one answer more than `earlier` has, in a span of its own or added to the last one.
pub spec fn Shift.follows(self, earlier: Shift, activity: Activity) -> Bool {
  @has_booking_of(earlier) and every span in @spans {
    earlier.spans.has(span)
      or (span.activity == activity
        and if activity == :working {
          span.start == earlier.free_at
        } else {
          span.end == earlier.free_at + 1
            and (span.start == earlier.free_at
              or earlier.spans.has(Span { ..span, end: earlier.free_at }))
        })
  }
}

// A block that ends sooner asks for a frame first, since the others have time for a later one.
fn in_turn(blocks: Blocks) -> Blocks {
  claim every id: BlockId { result.get(id) == blocks.get(id) }

  Map.of(blocks.keys().sorted_by(id => (blocks[id].end, blocks[id].top)), id => (id, blocks[id]))
}

// They're in the order of their shots, which is the order in which they're offered disk space.
pub fn shifts_of(plan: Plan) -> List<Shift> {
  claim are_shifts_of(result, plan)
  claim every shift in result { shift.free_at == shift.start and shift.spans.is_empty() }

  proof no_id_is_shared(plan)
  blocks = in_turn(plan.blocks)
  var shifts = List<Shift>()
  for position, shot in plan.shots {
    invariant are_in_order(shifts)
    invariant every shift in shifts { shift.is_booked_in(plan) and shift.position < position }
    invariant every id, block in plan.blocks {
      every earlier in 0..position {
        if block.job.shot == plan.shots[earlier].id { cover(shifts, id, block.top, block.bottom) }
      }
    }

    spec before_shot = shifts
    for id, block in blocks {
      invariant are_in_order(shifts) and shifts.starts_with(before_shot)
      invariant every shift in shifts {
        shift.is_booked_in(plan)
          and (shift.position < position
            or (shift.position == position and not _rest.has(shift.block)))
      }

      invariant every done, it in blocks {
        if not _rest.has(done) and it.job.shot == shot.id { cover(shifts, done, it.top, it.bottom) }
      }

      if block.job.shot != shot.id { continue }
      deadline = if block.job.step == :simulation {
        plan.booked_until(block.job, block.end)
      } else {
        block.end
      }

      spec before_block = shifts
      for machine in block.top..block.bottom {
        invariant are_in_order(shifts) and shifts.starts_with(before_block)
        invariant shifts.size == before_block.size + machine - block.top
        invariant every shift in shifts { shift.is_booked_in(plan) }
        invariant every i in before_block.size..shifts.size {
          shifts[i].block == id
            and shifts[i].position == position
            and shifts[i].machine == block.top + i - before_block.size
        }

        invariant cover(shifts, id, block.top, machine)

        shifts.push(Shift {
          block: id,
          job: block.job,
          machine,
          position,
          frame_minutes: block.job.step.frame_minutes(shot),
          start: block.start,
          free_at: block.start,
          end: block.end,
          deadline,
        })
      }
    }
  }

  shifts
}

pub fn Shift.is_asking(self, now: Minute) -> Bool { @free_at == now and now < @end }

// A machine that gets no frame asks again a minute later.
pub fn Shift.record(edit self, activity: Activity) {
  proved require @free_at < @end
  proved require if activity == :working { @free_at + @frame_minutes <= @deadline }
  claim @has_booking_of(old self) and @free_at > old @free_at
  claim @follows(old self, activity)
  claim every minute: Minute {
    @cells_at(minute)
      == (old self).cells_at(minute) + Int(activity == :working and minute == old @free_at)
  }

  start = @free_at
  @free_at = if activity == :working { min(start + @frame_minutes, @end) } else { start + 1 }
  if activity != :working and edit @spans.last() is some(last) and last.activity == activity {
    last.end += 1
  } else {
    @spans.push(Span { activity, start, end: @free_at })
  }
}

pub fn Shift.minutes_spent(self, activity: Activity) -> Int {
  @spans.sum(span => if span.activity == activity { span.end - span.start } else { 0 })
}

pub fn Shift.activity_at(self, minute: Int) -> Activity? {
  claim (result is none) == not (@start <= minute < @free_at)
  claim every span in @spans {
    if span.start <= minute < span.end { result == span.activity }
  }

  @spans.first_where(span => span.start <= minute < span.end)?.activity
}
