// The farm: its machines, its disk and the hours that it's ours.
import json { Json }

pub const max_machines = 64
pub const max_gigabytes = 1_000_000
pub const shortest_night = 60

// Times are minutes since noon, so that they keep rising through midnight.
pub type Minute = Int where 0 <= it <= 1440

pub type Machines = Int where 1 <= it <= max_machines
pub type Gigabytes = Int where 1 <= it <= max_gigabytes

pub data Farm { machines: Machines, disk: Gigabytes, opens: Minute, review: Minute }
  where opens + shortest_night <= review

Farm is Json

// The minute at which a wall clock shows this time, from noon until just before the next noon.
pub fn at(hour: Int, minute: Int = 0) -> Minute {
  require 0 <= hour < 24 and 0 <= minute < 60

  (hour + 12) % 24 * 60 + minute
}

expect at(18) == 360
expect at(0, minute: 30) == 750
