// Nights to start from. Each is booked badly in its own way, and can be mended.
import ./block { Block, Job, Step }
import ./farm { Farm, Gigabytes, Machines, at }
import ./plan { Plan }
import ./shot { FrameMinutes, Pass, Shot, ShotId }

pub fn busy_night() -> Plan {
  shots: List<Shot> = [
    Shot {
      id: 0,
      name: "Whale breach",
      frames: 96,
      sim_minutes: 7,
      frame_size: 12,
      renders: passes([(:water, 35), (:spray, 21)]),
    },
    Shot {
      id: 1,
      name: "Bow wake",
      frames: 120,
      sim_minutes: 4,
      frame_size: 6,
      renders: passes([(:water, 16), (:foam, 8)]),
    },
    Shot {
      id: 2,
      name: "Harbor flood",
      frames: 72,
      sim_minutes: 9,
      frame_size: 15,
      renders: passes([(:water, 36)]),
    },
    Shot {
      id: 3,
      name: "Rock pool",
      frames: 48,
      sim_minutes: 3,
      frame_size: 4,
      renders: passes([(:water, 18)]),
    },
  ]

  night_of(24, 800, shots, [
    book(0, :simulation, at(19), at(7), 0, 1),
    book(0, :render(:water), at(19), at(7), 1, 7),
    book(0, :render(:spray), at(1), at(9), 7, 10),
    book(1, :simulation, at(19), at(4), 11, 12),
    book(1, :render(:water), at(19), at(4), 12, 16),
    book(1, :render(:foam), at(20), at(5), 16, 18),
    book(2, :simulation, at(20), at(8), 19, 20),
    book(2, :render(:water), at(21), at(9), 20, 23),
    book(3, :simulation, at(4, minute: 15), at(7), 11, 12),
    book(3, :render(:water), at(4, minute: 45), at(9), 12, 16),
  ])
}

fn passes(minutes: [(Pass, FrameMinutes)]) -> Map<Pass, FrameMinutes> { Map.of(minutes, it => it) }

fn book(shot: ShotId, step: Step, start: Int, end: Int, top: Int, bottom: Int) -> Block {
  Block { job: Job { shot, step }, start, end, top, bottom }
}

fn night_of(machines: Machines, disk: Gigabytes, shots: [Shot], blocks: [Block]) -> Plan {
  farm = Farm { machines, disk, opens: at(19), review: at(9) }
  var numbered = Map<Int, Block>()
  for id, block in blocks { numbered[id] = block }
  Plan.of(farm, shots, numbered) else panic("the example is unsound")
}
