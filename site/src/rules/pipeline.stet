// One shot's frames on their way through the night: simulated, then rendered, then freed.
// Only this file can change a Pipeline, so its claims hold however the machines are booked.
import ./block { Step }
import ./farm { Minute }
import ./shot { Pass, Shot }

// What a booked machine does when it asks for a frame.
pub type Activity =
  | working
  | taking_over    // It carries on with a simulation's frame that began in another block.
  | starved        // The next frame to render hasn't been simulated yet.
  | paused         // The next frame to simulate won't fit on the disk.
  | spare          // Another machine is still simulating the frame before.
  | short_of_time  // The job's booking would end before another frame did.
  | finished       // Every frame has been started.

// Each list has a minute for each frame that has got that far, in the frames' order.
pub type Pipeline {
  pub readonly shot: Shot,
  pub readonly sim_starts: List<Minute>,
  pub readonly render_starts: Map<Pass, List<Minute>>,
  pub readonly freed_at: List<Minute>,
}
  claim @freed_at.size <= @sim_starts.size <= @shot.frames
  // However many machines ask, frames are simulated one after another, and each takes its full
  // time.
  claim every frame in 1..@sim_starts.size {
    @sim_starts[frame - 1] + @shot.sim_minutes <= @sim_starts[frame]
  }
  // No frame renders before it has been simulated.
  claim every _, starts in @render_starts {
    starts.size <= @sim_starts.size
      and every frame in 0..starts.size { @sim_starts[frame] + @shot.sim_minutes <= starts[frame] }
  }
  // A frame's files are freed only after every render that needs them has finished.
  claim every pass, minutes in @shot.renders {
    every frame in 0..@freed_at.size {
      @render_starts.get(pass) is some(starts)
        and frame < starts.size
        and starts[frame] + minutes <= @freed_at[frame]
    }
  }
  // Frames are simulated, rendered and freed in their order.
  claim is_rising(@sim_starts)
  claim every _, starts in @render_starts { is_rising(starts) }
  claim is_rising(@freed_at)

spec fn is_rising(minutes: [Minute]) -> Bool {
  every later in 0..minutes.size {
    every earlier in 0..later { minutes[earlier] <= minutes[later] }
  }
}

// The spec functions below read the lists for themselves, so that a claim shares no helper with
// the code that it judges.

// The minutes at which this step's frames were started.
pub spec fn Pipeline.starts(self, step: Step) -> [Minute] {
  match step {
    :simulation => @sim_starts[..]
    :render(pass) => if @render_starts.get(pass) is some(starts) { starts[..] } else { [] }
  }
}

pub spec fn Pipeline.has_simulated(self, frame: Int, minute: Int) -> Bool {
  0 <= frame < @sim_starts.size and @sim_starts[frame] + @shot.sim_minutes <= minute
}

pub spec fn Pipeline.has_rendered(self, pass: Pass, frame: Int, minute: Int) -> Bool {
  @shot.renders.get(pass) is some(minutes)
    and @render_starts.get(pass) is some(starts)
    and 0 <= frame < starts.size
    and starts[frame] + minutes <= minute
}

pub spec fn Pipeline.has_finished(self, frame: Int, minute: Int) -> Bool {
  every pass, _ in @shot.renders { @has_rendered(pass, frame, minute) }
}

// The gigabytes of the frames that have been started by this minute, and not yet freed.
pub spec fn Pipeline.held_at(self, minute: Int) -> Int {
  (@sim_starts.count(start => start <= minute) - @freed_at.count(freed => freed <= minute))
    * @shot.frame_size
}

// Every frame that its renders had finished by this minute had been freed by then.
pub spec fn Pipeline.is_tidy_at(self, minute: Int) -> Bool {
  every frame in 0..@shot.frames {
    if @has_finished(frame, minute) { frame < @freed_at.size and @freed_at[frame] <= minute }
  }
}

// Nothing has been started or freed after this minute.
pub spec fn Pipeline.is_as_of(self, minute: Int) -> Bool {
  (every start in @sim_starts { start <= minute })
    and (every _, starts in @render_starts {
      every start in starts { start <= minute }
    })
    and (every freed in @freed_at { freed <= minute })
}

// No booking gets a frame simulated sooner than one machine would, working without a break.
pub proof fn never_beats_one_machine(pipeline: Pipeline, frame: Size) {
  require frame < pipeline.sim_starts.size
  claim pipeline.sim_starts[frame] >= pipeline.sim_starts[0] + frame * pipeline.shot.sim_minutes

  if frame > 0 { never_beats_one_machine(pipeline, frame - 1) }
}

pub fn Pipeline.new(shot: Shot) -> Pipeline {
  Pipeline { shot, sim_starts: [], render_starts: Map(), freed_at: [] }
}

// The gigabytes that the shot holds. A frame takes its space as its simulation starts.
pub fn Pipeline.held(self) -> Int { (@sim_starts.size - @freed_at.size) * @shot.frame_size }

// The frames that every render has finished with, which are the ones that can be reviewed.
pub fn Pipeline.ready(self) -> Size { @freed_at.size }

pub fn Pipeline.ready_by(self, minute: Int) -> Size {
  claim result <= @freed_at.size
  claim every frame, freed in @freed_at { (frame < result) == (freed <= minute) }

  // No frame is counted while a render is still working on it.
  claim every frame in 0..result { @has_finished(frame, minute) }

  @freed_at.count(freed => freed <= minute)
}

pub fn Pipeline.started(self, pass: Pass) -> Size { @render_starts.get(pass)?.size else 0 }

fn Pipeline.is_simulated(self, frame: Int, now: Minute) -> Bool {
  @sim_starts.get(frame) is some(start) and start + @shot.sim_minutes <= now
}

// Offers the simulation machines that are booked until `until`, and `room` gigabytes of disk.
pub fn Pipeline.simulate(edit self, now: Minute, until: Minute, room: Int) -> Activity {
  proved require @is_as_of(now)
  spec is_due = old (@sim_starts.size < @shot.frames
    and now + @shot.sim_minutes <= until
    and (@sim_starts.is_empty() or @has_simulated(@sim_starts.size - 1, now)))
  claim (result == :working) == (is_due and @shot.frame_size <= room)
  claim (result == :paused) == (is_due and @shot.frame_size > room)
  claim if result == :spare {
    @sim_starts.size > 0 and not @has_simulated(@sim_starts.size - 1, now)
  }

  claim if result == :finished { @sim_starts.size == @shot.frames }
  claim if result == :short_of_time { now + @shot.sim_minutes > until }
  claim result != :starved and result != :taking_over
  claim @sim_starts == if result == :working { old @sim_starts + [now] } else { old @sim_starts }
  claim identical(@shot, old @shot) and @freed_at == old @freed_at
  claim identical(@render_starts, old @render_starts)
  claim every minute in 0..now { @held_at(minute) == (old self).held_at(minute) }
  claim @is_as_of(now)

  frame = @sim_starts.size
  if frame > 0 and not @is_simulated(frame - 1, now) { return :spare }
  if frame == @shot.frames { return :finished }
  if now + @shot.sim_minutes > until { return :short_of_time }
  if @shot.frame_size > room { return :paused }
  @sim_starts.push(now)
  :working
}

// Offers a render a machine that's booked until `until`.
pub fn Pipeline.render(edit self, pass: Pass, now: Minute, until: Minute) -> Activity {
  proved require @is_as_of(now)
  spec has_frame = old @has_simulated(@starts(:render(pass)).size, now)
  spec has_time = (old @shot).renders.get(pass) is some(needed) and now + needed <= until
  claim (result == :working) == (has_frame and has_time)
  claim if result == :starved {
    has_time and not has_frame and @starts(:render(pass)).size < @shot.frames
  }

  claim if result == :finished {
    not @shot.renders.has(pass) or @starts(:render(pass)).size == @shot.frames
  }

  claim if result == :short_of_time { not has_time }
  claim result != :paused and result != :spare and result != :taking_over
  claim every step: Step {
    if result == :working and step == :render(pass) {
      @starts(step) == (old self).starts(step) + [now]
    } else {
      @starts(step) == (old self).starts(step)
    }
  }

  claim identical(@shot, old @shot) and @freed_at == old @freed_at
  claim @sim_starts == old @sim_starts
  claim every minute in 0..=now {
    if (old self).is_tidy_at(minute) { @is_tidy_at(minute) }
  }

  claim @is_as_of(now)

  minutes = @shot.renders.get(pass) else return :finished
  frame = @started(pass)
  if frame == @shot.frames { return :finished }
  if now + minutes > until { return :short_of_time }
  if not @is_simulated(frame, now) { return :starved }
  @render_starts.get_or_insert(pass, []).push(now)
  :working
}

pub fn Pipeline.is_rendered(self, pass: Pass, frame: Int, now: Minute) -> Bool {
  minutes = @shot.renders.get(pass) else return false
  starts = @render_starts.get(pass) else return false
  starts.get(frame) is some(start) and start + minutes <= now
}

fn Pipeline.can_free_next(self, now: Minute) -> Bool {
  frame = @freed_at.size
  frame < @sim_starts.size and @shot.renders.all((pass, _) => @is_rendered(pass, frame, now))
}

pub fn Pipeline.free_finished(edit self, now: Minute) {
  proved require @is_as_of(now)
  claim @is_tidy_at(now)
  claim every minute in 0..now {
    if (old self).is_tidy_at(minute) { @is_tidy_at(minute) }
  }

  claim every minute in 0..now { @held_at(minute) == (old self).held_at(minute) }
  claim @freed_at.starts_with(old @freed_at)
  claim every frame in old @freed_at.size..@freed_at.size { @freed_at[frame] == now }
  claim @is_as_of(now)
  claim identical(@shot, old @shot) and @held() <= old @held()

  while @can_free_next(now) { @freed_at.push(now) }
}
