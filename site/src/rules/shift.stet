// A shift is a stretch of one machine's night, with a record of how it spent the time. For a render
// it's the machine's whole unbroken booking for the job, however many blocks that's cut into. For a
// simulation it's the machine's part in one block.
import ./block { Block, Job }
import ./farm { Minute }
import ./pipeline { Activity }
import ./plan { BlockId, Blocks, Plan, no_id_is_shared, no_machine_is_booked_twice }
import ./shot { FrameMinutes, Shot }

// A span of work is a single frame, or as much of it as falls within a simulation's block.
pub data Span { activity: Activity, start: Int, end: Int }

pub type Shift {
  pub readonly last_block: BlockId,
  pub readonly job: Job,
  pub readonly machine: Int,
  // The shot's position in the plan.
  pub readonly position: Size,
  pub readonly frame_minutes: FrameMinutes,
  pub readonly start: Minute,
  // The next minute at which the machine will ask for a frame.
  pub readonly free_at: Int,
  pub readonly end: Minute,
  // A frame that the machine starts has to be done by then. A simulation's frame can pass to its
  // next block, since otherwise a second machine could speed it up by bridging the two.
  pub readonly deadline: Minute,
  pub readonly spans: List<Span> = [],
}
  claim @start <= @free_at <= @end <= @deadline
  claim @job.step == :simulation or @deadline == @end
  // The spans fill the time so far, with no gap and no overlap.
  claim every span in @spans { @start <= span.start < span.end <= @free_at }
  claim every minute in @start..@free_at {
    any span in @spans { span.start <= minute < span.end }
  }
  claim every later in 0..@spans.size {
    every earlier in 0..later { @spans[earlier].end <= @spans[later].start }
  }
  claim every span in @spans {
    if span.activity == :working {
      span.end == min(span.start + @frame_minutes, @end)
        and span.start + @frame_minutes <= @deadline
    }
  }

// It does this shot's work, at the speed that the shot gives.
pub spec fn Shift.is_for(self, shot: Shot) -> Bool {
  @job.shot == shot.id and match @job.step {
    :simulation => @frame_minutes == shot.sim_minutes
    :render(pass) => shot.renders.get(pass) == @frame_minutes
  }
}

// It ends with one of its job's blocks. A render's shift is all of an unbroken booking of its
// machine. A simulation's has its block's hours, and its deadline is the next minute at which the
// job has no machine at all.
pub spec fn Shift.is_booked_in(self, plan: Plan) -> Bool {
  plan.blocks.get(@last_block) is some(block)
    and block.top <= @machine < block.bottom
    and (@job == block.job and @start <= block.start and @end == block.end)
    and (every minute in @start..@end { plan.has_booked(@job, @machine, minute) })
    and (@position < plan.shots.size and @is_for(plan.shots[@position]))
    and (every minute in @end..@deadline { plan.has_machine_for(@job, minute) })
    and if @job.step == :simulation {
      @start == block.start and not plan.has_machine_for(@job, @deadline)
    } else {
      not plan.has_booked(@job, @machine, @start - 1) and not plan.has_booked(@job, @machine, @end)
    }
}

// Each machine of each block ends one shift there unless it runs on, and there are no others.
pub spec fn are_shifts_of(shifts: [Shift], plan: Plan) -> Bool {
  (every shift in shifts { shift.is_booked_in(plan) })
    and (every id, block in plan.blocks { cover(shifts, plan, id, block, block.bottom) })
    and are_in_order(shifts)
}

// The block's machines above `bottom` all end a shift in it, or run on.
spec fn cover(shifts: [Shift], plan: Plan, id: BlockId, block: Block, bottom: Int) -> Bool {
  every machine in block.top..bottom {
    (block.job.step != :simulation and plan.has_booked(block.job, machine, block.end))
      or any shift in shifts { shift.last_block == id and shift.machine == machine }
  }
}

spec fn are_in_order(shifts: [Shift]) -> Bool {
  every later in 0..shifts.size {
    every earlier in 0..later { comes_before(shifts[earlier], shifts[later]) }
  }
}

// It's never true of two shifts for the same machine of one block.
spec fn comes_before(a: Shift, b: Shift) -> Bool {
  a.position <= b.position and (a.last_block != b.last_block or a.machine < b.machine)
}

// A machine is in one of a job's shifts at just those minutes for which the job has booked it.
pub proof fn shifts_fill_the_blocks(
  shifts: [Shift],
  plan: Plan,
  job: Job,
  machine: Int,
  minute: Minute,
) {
  require are_shifts_of(shifts, plan)
  decreases 1440 - minute
  claim plan.has_booked(job, machine, minute) == any shift in shifts {
    shift.job == job and shift.machine == machine and shift.start <= minute < shift.end
  }

  id = plan.blocks.keys()
      .first_where(it => plan.blocks[it].job == job and plan.blocks[it].books(machine, minute))
    else return
  block = plan.blocks[id]
  prove cover(shifts, plan, id, block, block.bottom)
  if job.step != :simulation and plan.has_booked(job, machine, block.end) {
    // The shift that has the next block's first minute reaches back to this one.
    shifts_fill_the_blocks(shifts, plan, job, machine, block.end)
  } else {
    own = shifts.first_where(it => it.last_block == id and it.machine == machine)
    prove own is not none
  }
}

// No machine is in two shifts at once, so it never has two frames at once.
pub proof fn shifts_never_overlap(shifts: [Shift], plan: Plan, earlier: Size, later: Size) {
  require are_shifts_of(shifts, plan) and earlier < later < shifts.size

  spec a = shifts[earlier]
  spec b = shifts[later]
  claim a.machine != b.machine or a.end <= b.start or b.end <= a.start

  if a.machine != b.machine or a.end <= b.start or b.end <= a.start { return }
  last = min(a.end, b.end) - 1

  // If they overlapped, both jobs would have the machine in this minute.
  prove plan.has_booked(a.job, a.machine, last) and plan.has_booked(b.job, a.machine, last)

  // So both have that minute from the same block.
  no_machine_is_booked_twice(plan, a.machine, last)
}

pub spec fn Shift.has_booking_of(self, other: Shift) -> Bool {
  (@last_block == other.last_block and @job == other.job and @machine == other.machine)
    and (@position == other.position and @frame_minutes == other.frame_minutes)
    and (@start == other.start and @end == other.end and @deadline == other.deadline)
}

pub spec fn Shift.cells_at(self, minute: Int) -> Int {
  @spans.count(span => span.activity == :working and span.start == minute)
}

// It has just one answer more than `earlier` has, in a span of its own or added to the last one.
pub spec fn Shift.follows(self, earlier: Shift, activity: Activity) -> Bool {
  @has_booking_of(earlier) and every span in @spans {
    earlier.spans.has(span)
      or (span.activity == activity
        and if activity == :working {
          span.start == earlier.free_at
        } else {
          span.end == earlier.free_at + 1
            and (span.start == earlier.free_at
              or earlier.spans.has(Span { ..span, end: earlier.free_at }))
        })
  }
}

// A shift that ends sooner asks for a frame first, since the others have time for a later one. So
// each takes its turn by the block that it ends in.
fn in_turn(blocks: Blocks) -> Blocks {
  claim every id: BlockId { result.get(id) == blocks.get(id) }

  Map.of(blocks.keys().sorted_by(id => (blocks[id].end, blocks[id].top)), id => (id, blocks[id]))
}

// They're in the order of their shots, which is the order in which they're offered disk space.
pub fn shifts_of(plan: Plan) -> List<Shift> {
  claim are_shifts_of(result, plan)
  claim every shift in result { shift.free_at == shift.start and shift.spans.is_empty() }

  proof no_id_is_shared(plan)
  blocks = in_turn(plan.blocks)
  var shifts = List<Shift>()
  for position, shot in plan.shots {
    invariant are_in_order(shifts)
    invariant every shift in shifts { shift.is_booked_in(plan) and shift.position < position }
    invariant every id, block in plan.blocks {
      every earlier in 0..position {
        if block.job.shot == plan.shots[earlier].id { cover(shifts, plan, id, block, block.bottom) }
      }
    }

    spec before_shot = shifts
    for id, block in blocks {
      invariant are_in_order(shifts) and shifts.starts_with(before_shot)
      invariant every shift in shifts {
        shift.is_booked_in(plan)
          and (shift.position < position
            or (shift.position == position and not _rest.has(shift.last_block)))
      }

      invariant every done, it in blocks {
        if not _rest.has(done) and it.job.shot == shot.id {
          cover(shifts, plan, done, it, it.bottom)
        }
      }

      if block.job.shot != shot.id { continue }
      is_render = block.job.step != :simulation
      deadline = if is_render { block.end } else { plan.booked_until(block.job, block.end) }

      spec before_block = shifts
      for machine in block.top..block.bottom {
        invariant are_in_order(shifts) and shifts.starts_with(before_block)
        invariant every shift in shifts { shift.is_booked_in(plan) }
        invariant every i in before_block.size..shifts.size {
          shifts[i].last_block == id
            and shifts[i].position == position
            and shifts[i].machine < machine
        }

        invariant cover(shifts, plan, id, block, machine)

        if is_render and plan.books(block.job, machine, block.end) { continue }
        start = if is_render {
          plan.booked_since(block.job, machine, block.start)
        } else {
          block.start
        }

        shifts.push(Shift {
          last_block: id,
          job: block.job,
          machine,
          position,
          frame_minutes: block.job.step.frame_minutes(shot),
          start,
          free_at: start,
          end: block.end,
          deadline,
        })
      }
    }
  }

  shifts
}

pub fn Shift.is_asking(self, now: Minute) -> Bool { @free_at == now and now < @end }

// A machine that gets no frame asks again a minute later.
pub fn Shift.record(edit self, activity: Activity) {
  proved require @free_at < @end
  proved require if activity == :working { @free_at + @frame_minutes <= @deadline }
  claim @has_booking_of(old self) and @free_at > old @free_at
  claim @follows(old self, activity)
  claim every minute: Minute {
    @cells_at(minute)
      == (old self).cells_at(minute) + Int(activity == :working and minute == old @free_at)
  }

  start = @free_at
  @free_at = if activity == :working { min(start + @frame_minutes, @end) } else { start + 1 }
  if activity != :working and edit @spans.last() is some(last) and last.activity == activity {
    last.end += 1
  } else {
    @spans.push(Span { activity, start, end: @free_at })
  }
}

pub fn Shift.minutes_spent(self, activity: Activity) -> Int {
  @spans.sum(span => if span.activity == activity { span.end - span.start } else { 0 })
}

pub fn Shift.activity_at(self, minute: Int) -> Activity? {
  claim (result is none) == not (@start <= minute < @free_at)
  claim every span in @spans {
    if span.start <= minute < span.end { result == span.activity }
  }

  @spans.first_where(span => span.start <= minute < span.end)?.activity
}
