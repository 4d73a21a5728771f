// A shot, and the work that each of its frames needs.
import json { Json }
import ./farm { Farm, Gigabytes }

// A shot's id also picks its color, and eight colors are about as many as can be told apart.
pub const max_shots = 8

pub const max_frames = 9999
pub const max_frame_minutes = 600

pub type ShotId = Int where 0 <= it < max_shots
pub type Name = Text where not it.is_blank()
pub type Frames = Int where 1 <= it <= max_frames
pub type FrameCount = Int where 0 <= it <= max_frames
pub type FrameMinutes = Int where 1 <= it <= max_frame_minutes

// The renders that can be made from one simulation.
pub table Pass | label: Str {
  water        | "Water"
  foam         | "Foam"
  spray        | "Spray"
  mist         | "Mist"
}

pub Pass is Json

// How many of a shot's first frames each of its jobs has finished. A pass that isn't listed has
// none.
pub data Progress { simulated: FrameCount = 0, rendered: Map<Pass, FrameCount> = Map() }
  where rendered.all((_, count) => count <= simulated)

Progress is Json

pub fn Progress.rendered_by(self, pass: Pass) -> FrameCount { @rendered.get(pass) else 0 }

// The frames that all of these renders have finished.
pub fn Progress.finished_by(self, renders: Map<Pass, FrameMinutes>) -> FrameCount {
  claim result <= @simulated
  claim every pass, _ in renders { result <= @rendered_by(pass) }
  claim renders.is_empty() or any pass, _ in renders { result == @rendered_by(pass) }

  var finished = @simulated
  for pass, _ in renders { finished = min(finished, @rendered_by(pass)) }
  finished
}

// The gigabytes of the simulated frames that one of these renders still needs.
pub fn Progress.held(self, renders: Map<Pass, FrameMinutes>, frame_size: Gigabytes) -> Int {
  claim never panics

  (Int(@simulated) - @finished_by(renders)) * frame_size
}

pub data Shot {
  key id: ShotId,
  name: Name,
  frames: Frames,
  sim_minutes: FrameMinutes,
  frame_size: Gigabytes,
  // How long one machine takes over one frame, for each pass that the shot needs.
  renders: Map<Pass, FrameMinutes>,
  // The work that was done before tonight.
  earlier: Progress = Progress {},
  // The renders that can come after the review. They still need each frame's files.
  later: Set<Pass> = Set(),
}
  where renders.size > 0
    and renders.any((pass, _) => not later.has(pass))
    and later.all(pass => renders.has(pass))
    and earlier.simulated <= frames
    and earlier.rendered.all((pass, _) => renders.has(pass))

Shot is Json

// The renders that the review needs.
pub fn Shot.needed(self) -> Map<Pass, FrameMinutes> {
  claim not result.is_empty()
  claim every pass: Pass {
    result.get(pass) == if @later.has(pass) { none } else { @renders.get(pass) }
  }

  @renders.filter((pass, _) => not @later.has(pass))
}

pub fn Shot.ready_earlier(self) -> FrameCount {
  claim every frame in 0..@frames {
    (frame < result)
      == every pass, _ in @renders { @later.has(pass) or frame < @earlier.rendered_by(pass) }
  }

  claim result <= @frames
  claim if @later.is_empty() { result == @freed_earlier() }

  @earlier.finished_by(@needed())
}

// The frames whose files had gone before tonight.
pub fn Shot.freed_earlier(self) -> FrameCount { @earlier.finished_by(@renders) }

// The gigabytes that the shot has on the disk when the night opens.
pub fn Shot.held_earlier(self) -> Int { @earlier.held(@renders, @frame_size) }

// Not one frame would fit, even on an empty disk.
pub fn Shot.is_too_large_for(self, farm: Farm) -> Bool { @frame_size > farm.disk }
