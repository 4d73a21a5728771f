// One shot's frames on their way through the night: simulated, then rendered, then freed.
// Only this file can change a Pipeline, so its claims hold however the machines are booked.
import ./block { Step }
import ./farm { Minute }
import ./shot { FrameCount, Pass, Shot }

// What a booked machine does when it asks for a frame.
pub type Activity =
  | working
  | taking_over    // It carries on with a simulation's frame that began in another block.
  | starved        // The next frame to render hasn't been simulated yet.
  | paused         // The next frame to simulate won't fit on the disk.
  | spare          // Another machine is still simulating the frame before.
  | short_of_time  // The job's booking would end before another frame did.
  | finished       // Every frame has been started.

// Each list has a minute for each frame that has got that far tonight, in the frames' order. So it
// begins with the first frame that hadn't got that far before tonight.
pub type Pipeline {
  pub readonly shot: Shot,
  // It's the shot's own figure, kept here since it's needed at every minute.
  pub readonly freed_earlier: FrameCount,
  pub readonly sim_starts: List<Minute>,
  pub readonly render_starts: Map<Pass, List<Minute>>,
  pub readonly freed_at: List<Minute>,
}
  claim @freed_earlier == @shot.freed_earlier()
  claim @freed_earlier + @freed_at.size
    <= @shot.earlier.simulated + @sim_starts.size
    <= @shot.frames
  // However many machines ask, frames are simulated one after another, and each takes its full
  // time.
  claim every frame in 1..@sim_starts.size {
    @sim_starts[frame - 1] + @shot.sim_minutes <= @sim_starts[frame]
  }
  // No frame renders before it has been simulated, tonight or earlier.
  claim every pass, starts in @render_starts {
    @shot.earlier.rendered_by(pass) + starts.size <= @shot.earlier.simulated + @sim_starts.size
      and every index, start in starts {
        is_simulated_by(@shot, @sim_starts, @shot.earlier.rendered_by(pass) + index, start)
      }
  }
  // A frame's files are freed only after every render that needs them has finished.
  claim every pass, _ in @shot.renders {
    every frame in @freed_earlier..@freed_earlier + @freed_at.size {
      is_rendered_by(@shot, @render_starts, pass, frame, @freed_at[frame - @freed_earlier])
    }
  }
  // Frames are simulated, rendered and freed in their order.
  claim is_rising(@sim_starts)
  claim every _, starts in @render_starts { is_rising(starts) }
  claim is_rising(@freed_at)

spec fn is_rising(minutes: [Minute]) -> Bool {
  every later in 0..minutes.size {
    every earlier in 0..later { minutes[earlier] <= minutes[later] }
  }
}

// The spec functions below read the lists for themselves, so that a claim shares no helper with
// the code that it judges.

spec fn is_simulated_by(shot: Shot, starts: [Minute], frame: Int, minute: Int) -> Bool {
  index = frame - shot.earlier.simulated
  0 <= frame and (index < 0 or (index < starts.size and starts[index] + shot.sim_minutes <= minute))
}

spec fn is_rendered_by(
  shot: Shot,
  render_starts: Map<Pass, List<Minute>>,
  pass: Pass,
  frame: Int,
  minute: Int,
) -> Bool {
  index = frame - (shot.earlier.rendered.get(pass) else 0)
  shot.renders.get(pass) is some(minutes)
    and 0 <= frame
    and (index < 0
      or (render_starts.get(pass) is some(starts)
        and index < starts.size
        and starts[index] + minutes <= minute))
}

// The minutes at which this step's frames were started tonight.
pub spec fn Pipeline.starts(self, step: Step) -> [Minute] {
  match step {
    :simulation => @sim_starts[..]
    :render(pass) => if @render_starts.get(pass) is some(starts) { starts[..] } else { [] }
  }
}

// The first frame that this step has yet to start.
pub spec fn Pipeline.next_frame(self, step: Step) -> Int {
  step.done_earlier(@shot) + @starts(step).size
}

pub spec fn Pipeline.has_started(self, step: Step, frame: Int, minute: Int) -> Bool {
  index = frame - step.done_earlier(@shot)
  index < 0 or (index < @starts(step).size and @starts(step)[index] <= minute)
}

pub spec fn Pipeline.has_simulated(self, frame: Int, minute: Int) -> Bool {
  is_simulated_by(@shot, @sim_starts, frame, minute)
}

pub spec fn Pipeline.has_rendered(self, pass: Pass, frame: Int, minute: Int) -> Bool {
  is_rendered_by(@shot, @render_starts, pass, frame, minute)
}

pub spec fn Pipeline.has_finished(self, frame: Int, minute: Int) -> Bool {
  every pass, _ in @shot.renders { @has_rendered(pass, frame, minute) }
}

// Every render that the review needs has finished the frame.
pub spec fn Pipeline.is_ready(self, frame: Int, minute: Int) -> Bool {
  every pass, _ in @shot.renders { @shot.later.has(pass) or @has_rendered(pass, frame, minute) }
}

// The gigabytes of the frames that have been started by this minute, and not yet freed.
pub spec fn Pipeline.held_at(self, minute: Int) -> Int {
  started = @shot.earlier.simulated + @sim_starts.count(start => start <= minute)
  (started - @freed_earlier - @freed_at.count(freed => freed <= minute)) * @shot.frame_size
}

// Every frame that its renders had finished by this minute had been freed by then.
pub spec fn Pipeline.is_tidy_at(self, minute: Int) -> Bool {
  every frame in @freed_earlier..@shot.frames {
    if @has_finished(frame, minute) {
      frame - @freed_earlier < @freed_at.size and @freed_at[frame - @freed_earlier] <= minute
    }
  }
}

// Nothing has been started or freed after this minute.
pub spec fn Pipeline.is_as_of(self, minute: Int) -> Bool {
  (every start in @sim_starts { start <= minute })
    and (every _, starts in @render_starts {
      every start in starts { start <= minute }
    })
    and (every freed in @freed_at { freed <= minute })
}

// Every frame's step that has been started ends by this minute.
pub spec fn Pipeline.is_idle_by(self, minute: Int) -> Bool {
  (every start in @sim_starts { start + @shot.sim_minutes <= minute })
    and every pass, minutes in @shot.renders {
      every start in @starts(:render(pass)) { start + minutes <= minute }
    }
}

// No booking gets a frame simulated sooner than one machine would, working without a break.
pub proof fn never_beats_one_machine(pipeline: Pipeline, frame: Size) {
  require frame < pipeline.sim_starts.size
  claim pipeline.sim_starts[frame] >= pipeline.sim_starts[0] + frame * pipeline.shot.sim_minutes

  if frame > 0 { never_beats_one_machine(pipeline, frame - 1) }
}

// Whatever is ticked, the review is never promised a frame that no render has made a picture of.
pub proof fn ready_frames_have_pictures(pipeline: Pipeline, minute: Int) {
  claim every frame in 0..pipeline.ready_by(minute) {
    any pass, _ in pipeline.shot.renders { pipeline.has_rendered(pass, frame, minute) }
  }
}

pub fn Pipeline.new(shot: Shot) -> Pipeline {
  // It opens with just the frames and the files that the shot's counts give.
  claim every frame in 0..shot.frames {
    result.has_simulated(frame, 0) == (frame < shot.earlier.simulated)
      and every pass, _ in shot.renders {
        result.has_rendered(pass, frame, 0) == (frame < shot.earlier.rendered_by(pass))
      }
  }

  claim result.held() == shot.held_earlier()

  Pipeline {
    shot,
    freed_earlier: shot.freed_earlier(),
    sim_starts: [],
    render_starts: Map(),
    freed_at: [],
  }
}

// The gigabytes that the shot holds. A frame takes its space as its simulation starts.
pub fn Pipeline.held(self) -> Int { (@simulated() - @freed()) * @shot.frame_size }

// The frames that every render has finished with, whose files have gone.
pub fn Pipeline.freed(self) -> Int { @freed_earlier + @freed_at.size }

pub fn Pipeline.freed_by(self, minute: Int) -> Int {
  claim @freed_earlier <= result <= @freed_earlier + @freed_at.size
  claim every index, freed in @freed_at { (@freed_earlier + index < result) == (freed <= minute) }

  // No frame is counted while a render is still working on it.
  claim every frame in 0..result { @has_finished(frame, minute) }

  @freed_earlier + @freed_at.count(freed => freed <= minute)
}

// The frames that can be reviewed. By then, each render has finished all that it has started.
pub fn Pipeline.ready(self) -> Int {
  claim 0 <= result <= @simulated()
  claim every frame in 0..@shot.frames {
    (frame < result) == every pass, _ in @shot.renders {
      @shot.later.has(pass) or frame < @next_frame(:render(pass))
    }
  }

  needed = @shot.needed()
  var ready = @simulated()
  for pass, _ in needed {
    invariant every frame in 0..@shot.frames {
      (frame < ready)
        == (frame < @simulated()
          and every done, _ in needed { _rest.has(done) or frame < @next_frame(:render(done)) })
    }

    ready = min(ready, @started(pass))
  }

  ready
}

pub fn Pipeline.ready_by(self, minute: Int) -> Int {
  claim 0 <= result <= @simulated()
  claim every frame in 0..@shot.frames { (frame < result) == @is_ready(frame, minute) }

  needed = @shot.needed()
  var ready = @simulated()
  for pass, _ in needed {
    invariant every frame in 0..@shot.frames {
      (frame < ready)
        == (frame < @simulated()
          and every done, _ in needed { _rest.has(done) or @has_rendered(done, frame, minute) })
    }

    ready = min(ready, @rendered_by(pass, minute))
  }

  ready
}

fn Pipeline.rendered_by(self, pass: Pass, minute: Int) -> Int {
  proved require @shot.renders.has(pass)
  claim 0 <= result <= @started(pass)
  claim every frame in 0..@shot.frames { (frame < result) == @has_rendered(pass, frame, minute) }

  earlier = @shot.earlier.rendered_by(pass)
  starts = @render_starts.get(pass) else return earlier
  minutes = @shot.renders[pass]
  earlier + count_by(starts, minute - minutes)
}

fn count_by(minutes: [Minute], last: Int) -> Int {
  proved require is_rising(minutes)
  claim 0 <= result <= minutes.size
  claim every index, minute in minutes { (index < result) == (minute <= last) }

  minutes.partition_point(minute => minute <= last)
}

// When the renders that the review needs end their work. It's none if they do none tonight.
pub fn Pipeline.needed_until(self) -> Int? {
  var until: Int? = none
  for pass, minutes in @shot.needed() {
    start = @render_starts.get(pass)?.last() else continue
    until = max(until else 0, start + minutes)
  }

  until
}

// These two count the frames that have been started, tonight or earlier.
pub fn Pipeline.simulated(self) -> Int { @shot.earlier.simulated + @sim_starts.size }

pub fn Pipeline.started(self, pass: Pass) -> Int {
  @shot.earlier.rendered_by(pass) + (@render_starts.get(pass)?.size else 0)
}

fn Pipeline.is_simulated(self, frame: Int, now: Minute) -> Bool {
  index = frame - @shot.earlier.simulated
  index < 0 or (@sim_starts.get(index) is some(start) and start + @shot.sim_minutes <= now)
}

// Offers the simulation machines that are booked until `until`, and `room` gigabytes of disk.
pub fn Pipeline.simulate(edit self, now: Minute, until: Minute, room: Int) -> Activity {
  proved require @is_as_of(now)
  spec is_due = old (@next_frame(:simulation) < @shot.frames
    and now + @shot.sim_minutes <= until
    and (@sim_starts.is_empty() or @has_simulated(@next_frame(:simulation) - 1, now)))
  claim (result == :working) == (is_due and @shot.frame_size <= room)
  claim (result == :paused) == (is_due and @shot.frame_size > room)
  claim if result == :spare {
    @sim_starts.size > 0 and not @has_simulated(@next_frame(:simulation) - 1, now)
  }

  claim if result == :finished { @next_frame(:simulation) == @shot.frames }
  claim if result == :short_of_time { now + @shot.sim_minutes > until }
  claim result != :starved and result != :taking_over
  claim @sim_starts == if result == :working { old @sim_starts + [now] } else { old @sim_starts }
  claim identical(@shot, old @shot) and @freed_at == old @freed_at
  claim identical(@render_starts, old @render_starts)
  claim every minute in 0..now { @held_at(minute) == (old self).held_at(minute) }
  claim @is_as_of(now)

  frame = @simulated()
  if frame > 0 and not @is_simulated(frame - 1, now) { return :spare }
  if frame == @shot.frames { return :finished }
  if now + @shot.sim_minutes > until { return :short_of_time }
  if @shot.frame_size > room { return :paused }
  @sim_starts.push(now)
  :working
}

// Offers a render a machine that's booked until `until`.
pub fn Pipeline.render(edit self, pass: Pass, now: Minute, until: Minute) -> Activity {
  proved require @is_as_of(now)
  spec has_frame = old @has_simulated(@next_frame(:render(pass)), now)
  spec has_time = (old @shot).renders.get(pass) is some(needed) and now + needed <= until
  claim (result == :working) == (has_frame and has_time)
  claim if result == :starved {
    has_time and not has_frame and @next_frame(:render(pass)) < @shot.frames
  }

  claim if result == :finished {
    not @shot.renders.has(pass) or @next_frame(:render(pass)) == @shot.frames
  }

  claim if result == :short_of_time { not has_time }
  claim result != :paused and result != :spare and result != :taking_over
  claim every step: Step {
    if result == :working and step == :render(pass) {
      @starts(step) == (old self).starts(step) + [now]
    } else {
      @starts(step) == (old self).starts(step)
    }
  }

  claim identical(@shot, old @shot) and @freed_at == old @freed_at
  claim @sim_starts == old @sim_starts
  claim every minute in 0..=now {
    if (old self).is_tidy_at(minute) { @is_tidy_at(minute) }
  }

  claim @is_as_of(now)

  minutes = @shot.renders.get(pass) else return :finished
  frame = @started(pass)
  if frame == @shot.frames { return :finished }
  if now + minutes > until { return :short_of_time }
  if not @is_simulated(frame, now) { return :starved }
  @render_starts.get_or_insert(pass, []).push(now)
  :working
}

pub fn Pipeline.is_rendered(self, pass: Pass, frame: Int, now: Minute) -> Bool {
  minutes = @shot.renders.get(pass) else return false
  index = frame - @shot.earlier.rendered_by(pass)
  if index < 0 { return true }
  starts = @render_starts.get(pass) else return false
  starts.get(index) is some(start) and start + minutes <= now
}

fn Pipeline.can_free_next(self, now: Minute) -> Bool {
  frame = @freed()
  frame < @simulated() and @shot.renders.all((pass, _) => @is_rendered(pass, frame, now))
}

pub fn Pipeline.free_finished(edit self, now: Minute) {
  proved require @is_as_of(now)
  claim @is_tidy_at(now)
  claim every minute in 0..now {
    if (old self).is_tidy_at(minute) { @is_tidy_at(minute) }
  }

  claim every minute in 0..now { @held_at(minute) == (old self).held_at(minute) }
  claim @freed_at.starts_with(old @freed_at)
  claim every index in old @freed_at.size..@freed_at.size { @freed_at[index] == now }
  claim @is_as_of(now)
  claim identical(@shot, old @shot) and @held() <= old @held()

  while @can_free_next(now) { @freed_at.push(now) }
}
