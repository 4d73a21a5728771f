// A shot, and the work that each of its frames needs.
import json { Json }
import ./farm { Farm, Gigabytes }

// A shot's id also picks its color, and eight colors are about as many as can be told apart.
pub const max_shots = 8

pub type ShotId = Int where 0 <= it < max_shots
pub type Name = Text where not it.is_blank(), "Give the shot a name."
pub type Frames = Int where 1 <= it <= 9999, "Enter 1 to 9,999 frames."
pub type FrameMinutes = Int where 1 <= it <= 600, "Enter 1 to 600 whole minutes."

// The renders that can be made from one simulation.
pub table Pass | label: Str {
  water        | "Water"
  foam         | "Foam"
  spray        | "Spray"
  mist         | "Mist"
}

pub Pass is Json

pub data Shot {
  key id: ShotId,
  name: Name,
  frames: Frames,
  sim_minutes: FrameMinutes,
  frame_size: Gigabytes,
  // How long one machine takes over one frame, for each pass that the shot needs.
  renders: Map<Pass, FrameMinutes>,
} where renders.size > 0

Shot is Json

// Not one frame would fit, even on an empty disk.
pub fn Shot.is_too_large_for(self, farm: Farm) -> Bool { @frame_size > farm.disk }
