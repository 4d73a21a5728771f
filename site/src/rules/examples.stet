// Nights to start from. Those with shots are each booked badly in their own way, and can be mended.
import ./block { Block, Job, Step }
import ./farm { Farm, Gigabytes, Machines, at }
import ./plan { Plan }
import ./shot { FrameMinutes, Pass, Shot, ShotId }

pub table Example | title: Str {
  busy            | "A busy night"
  hero            | "Too many machines"
  cramped         | "Too little disk"
  empty           | "An empty farm"
}

pub fn Example.plan(self) -> Plan {
  match self {
    :busy => busy_night()
    :hero => hero_night()
    :cramped => cramped_night()
    :empty => night_of(16, 1000, [], [])
  }
}

fn busy_night() -> Plan {
  shots: List<Shot> = [
    Shot {
      id: 0,
      name: "Whale breach",
      frames: 96,
      sim_minutes: 7,
      frame_size: 12,
      renders: passes([(:water, 35), (:spray, 21)]),
    },
    Shot {
      id: 1,
      name: "Bow wake",
      frames: 120,
      sim_minutes: 4,
      frame_size: 6,
      renders: passes([(:water, 16), (:foam, 8)]),
    },
    Shot {
      id: 2,
      name: "Harbor flood",
      frames: 72,
      sim_minutes: 9,
      frame_size: 15,
      renders: passes([(:water, 36)]),
    },
    Shot {
      id: 3,
      name: "Rock pool",
      frames: 48,
      sim_minutes: 3,
      frame_size: 4,
      renders: passes([(:water, 18)]),
    },
  ]

  night_of(24, 800, shots, [
    book(0, :simulation, at(19), at(7), 0, 1),
    book(0, :render(:water), at(19), at(7), 1, 7),
    book(0, :render(:spray), at(1), at(9), 7, 10),
    book(1, :simulation, at(19), at(4), 11, 12),
    book(1, :render(:water), at(19), at(4), 12, 16),
    book(1, :render(:foam), at(20), at(5), 16, 18),
    book(2, :simulation, at(20), at(8), 19, 20),
    book(2, :render(:water), at(21), at(9), 20, 23),
    book(3, :simulation, at(4, minute: 15), at(7), 11, 12),
    book(3, :render(:water), at(4, minute: 45), at(9), 12, 16),
  ])
}

// Machines have been thrown at the simulation and the water, and the other passes go short.
fn hero_night() -> Plan {
  renders = passes([(:water, 36), (:foam, 24), (:mist, 30)])
  dam = Shot { id: 0, name: "Dam burst", frames: 120, sim_minutes: 6, frame_size: 20, renders }
  night_of(
    16,
    2400,
    [dam],
    [
      book(0, :simulation, at(19), at(5), 0, 4),
      book(0, :render(:water), at(19), at(9), 4, 13),
      book(0, :render(:foam), at(19), at(9), 13, 15),
      book(0, :render(:mist), at(19), at(9), 15, 16),
    ],
  )
}

// The plan is to simulate first and render afterward, but the disk can't hold that much.
fn cramped_night() -> Plan {
  shots: List<Shot> = [
    Shot {
      id: 1,
      name: "Storm swell",
      frames: 80,
      sim_minutes: 5,
      frame_size: 14,
      renders: passes([(:water, 25), (:foam, 10)]),
    },
    Shot {
      id: 2,
      name: "Waterfall",
      frames: 100,
      sim_minutes: 4,
      frame_size: 9,
      renders: passes([(:water, 16), (:mist, 12)]),
    },
  ]

  night_of(14, 400, shots, [
    book(1, :simulation, at(19), at(4), 0, 1),
    book(1, :render(:water), at(1), at(9), 1, 5),
    book(1, :render(:foam), at(1), at(9), 5, 7),
    book(2, :simulation, at(19), at(4), 7, 8),
    book(2, :render(:water), at(0), at(9), 8, 11),
    book(2, :render(:mist), at(2), at(9), 11, 14),
  ])
}

fn passes(minutes: [(Pass, FrameMinutes)]) -> Map<Pass, FrameMinutes> { Map.of(minutes, it => it) }

fn book(shot: ShotId, step: Step, start: Int, end: Int, top: Int, bottom: Int) -> Block {
  Block { job: Job { shot, step }, start, end, top, bottom }
}

fn night_of(machines: Machines, disk: Gigabytes, shots: [Shot], blocks: [Block]) -> Plan {
  farm = Farm { machines, disk, opens: at(19), review: at(9) }
  var numbered = Map<Int, Block>()
  for id, block in blocks { numbered[id] = block }
  Plan.of(farm, shots, numbered) else panic("the example is unsound")
}
