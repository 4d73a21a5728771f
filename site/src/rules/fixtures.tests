// Small plans whose nights can be worked out by hand, and generated ones that can't.
import random
import ./block { Block, Job, Step }
import ./farm { Farm, Gigabytes, Machines, at, max_machines, shortest_night }
import ./plan { Plan, jobs_of }
import ./shot { FrameCount, FrameMinutes, Frames, Name, Pass, Progress, Shot, ShotId, max_shots }

// Its frames take 10 minutes to simulate and 30 to render, and are 10 GB each.
pub fn small_shot(id: ShotId, name: Name, frames: Frames = 12) -> Shot {
  var renders = Map<Pass, FrameMinutes>()
  renders[:water] = 30
  Shot { id, name, frames, sim_minutes: 10, frame_size: 10, renders }
}

// `from` and `to` are hours on the clock.
pub fn block_for(
  shot: ShotId,
  step: Step,
  from: Int,
  to: Int,
  top: Int,
  machines: Int = 1,
) -> Block {
  Block { job: Job { shot, step }, start: at(from), end: at(to), top, bottom: top + machines }
}

const roomy_disk = 500

// A night of four hours. `from` is an hour on the clock.
pub fn evening_plan(
  shots: List<Shot>,
  blocks: List<Block> = [],
  machines: Machines = 8,
  disk: Gigabytes = roomy_disk,
  from: Int = 19,
) -> Plan {
  numbered_plan(Farm { machines, disk, opens: at(from), review: at(from) + 4 * 60 }, shots, blocks)
}

// The blocks' ids count from 0.
pub fn numbered_plan(farm: Farm, shots: List<Shot>, blocks: List<Block>) -> Plan {
  var numbered = Map<Int, Block>()
  for id, block in blocks { numbered[id] = block }
  Plan.of(farm, shots, numbered) else panic("the test's plan is unsound")
}

// One shot, simulated on the first machine and rendered on the next ones, from 20:00 to midnight.
pub fn wave_plan(renderers: Int, disk: Gigabytes = roomy_disk) -> Plan {
  evening_plan(
    [small_shot(0, "Wave")],
    blocks: [
      block_for(0, :simulation, 20, 0, 0),
      block_for(0, :render(:water), 20, 0, 1, machines: renderers),
    ],
    disk: disk,
    from: 20,
  )
}

// From 19:00 to 23:00, Dam is simulated on the first of five machines. Its water takes 70 minutes a
// frame, in these blocks, whose ids count from 1.
pub fn dam_plan(water: List<Block>, frames: Frames = 48, sim_minutes: FrameMinutes = 2) -> Plan {
  var dam = Shot { ..small_shot(0, "Dam", frames: frames), sim_minutes, frame_size: 1 }
  dam.renders[:water] = 70
  evening_plan([dam], blocks: [block_for(0, :simulation, 19, 23, 0)] + water, machines: 5)
}

// From 19:00 to 23:00, each job has a machine all night. One frame of Hero fills the disk, so Wake
// would get far more of its small frames without it.
pub fn hero_and_wake() -> Plan {
  var hero = Shot { ..small_shot(0, "Hero", frames: 4), frame_size: 100 }
  var wake = Shot { ..small_shot(1, "Wake", frames: 48), sim_minutes: 5 }
  hero.renders[:water] = 40
  wake.renders[:water] = 5
  jobs = jobs_of(hero) + jobs_of(wake)
  blocks = List.filled_by(4, top => block_for(jobs[top].shot, jobs[top].step, 19, 23, top))
  evening_plan([hero, wake], blocks: blocks, machines: 4, disk: 100)
}

// Its 30 frames of 10 GB take 10 minutes to simulate, 20 for water and 15 for foam.
pub fn begun_dam(simulated: FrameCount = 20, water: FrameCount = 8, foam: FrameCount = 12) -> Shot {
  var dam = small_shot(0, "Dam", frames: 30), earlier = Progress { simulated }
  dam.renders[:water] = 20
  dam.renders[:foam] = 15
  if water > 0 { earlier.rendered[:water] = water }
  if foam > 0 { earlier.rendered[:foam] = foam }
  Shot { ..dam, earlier }
}

// Dam by itself on a disk of 200 GB, of which its usual earlier files take 120.
pub fn begun_plan(dam: Shot = begun_dam(), blocks: List<Block> = []) -> Plan {
  evening_plan([dam], blocks: blocks, disk: 200)
}

// Its frames of 2 GB take 10 minutes to simulate, 20 for water and 60 for mist.
pub fn reef(later: [Pass] = [], frames: Frames = 12) -> Shot {
  var shot = Shot { ..small_shot(0, "Reef", frames: frames), frame_size: 2 }
  shot.renders[:water] = 20
  shot.renders[:mist] = 60
  Shot { ..shot, later: Set.of(later) }
}

// All evening the simulation has one machine, water has two and mist has one, in blocks 0, 1 and 2.
pub fn reef_plan(shot: Shot = reef(), disk: Gigabytes = roomy_disk) -> Plan {
  blocks: List<Block> = [
    block_for(0, :simulation, 19, 23, 0),
    block_for(0, :render(:water), 19, 23, 1, machines: 2),
    block_for(0, :render(:mist), 19, 23, 3),
  ]
  evening_plan([shot], blocks: blocks, disk: disk)
}

// Reef's simulation, water and mist have a machine each, and a fourth is free. Water takes 30
// minutes, so either render could use it, but only mist would get more frames ready with it.
pub fn short_of_mist() -> Plan {
  var shot = reef()
  shot.renders[:water] = 30
  jobs = jobs_of(shot)
  evening_plan(
    [shot],
    blocks: List.filled_by(3, top => block_for(0, jobs[top].step, 19, 23, top)),
    machines: 4,
  )
}

// A crowded plan that the seed repeats. It may have any farm, hours, shots and passes, though small
// ones are the likeliest. Its disk is small for its frames, so that it often fills. Shots, passes
// and blocks come in no order, so that an id can't stand in for a position.
pub fn random_plan(seed: u32) -> Plan {
  var rng = random.new(seed)
  var ids = List.filled_by(max_shots, id => ShotId(id))
  rng.shuffle(edit ids)
  ids.truncate(mostly_small(edit rng, 3, max_shots))

  largest_frame = mostly_small(edit rng, 12, 1_000_000)
  shots = ids.map(id => random_shot(id, largest_frame, edit rng))
  farm = random_farm(min(1 + rng.below(12 * largest_frame), 1_000_000), edit rng)
  var jobs = shots.flat_map(shot => jobs_of(shot))
  rng.shuffle(edit jobs)

  var plan = Plan.of(farm, shots, Map()) else panic("the shots' ids differ")
  for attempt in 0..60 {
    var block = random_block(jobs[attempt % jobs.size], farm, edit rng)

    // Each job's first block starts early on a machine of its own, so that frames get through.
    if attempt < jobs.size {
      block.start = farm.opens + rng.below(2) * rng.below(block.start - farm.opens + 1) / 4
      block.top = attempt % farm.machines
      block.bottom = block.top + 1
    }

    if plan.with_block(attempt * 37 % 61, block) is some(fuller) { plan = fuller }
  }

  for id in plan.blocks.keys() {
    if rng.below(3) == 0 { plan = handed_over(plan, id, edit rng) else continue }
  }

  plan
}

// The same plan with work done before tonight. A count is often none or all that it could be, and
// the disk often has to grow to just what those files need.
pub fn with_earlier_work(plan: Plan, seed: u32) -> Plan {
  var rng = random.new(u32.wrap(Int(seed) + 1)), shots = List<Shot>(), needed = 0
  for shot in plan.shots {
    simulated = some_of(edit rng, shot.frames)
    room = (1_000_000 - needed) / shot.frame_size
    most_held = min(min(simulated, room), mostly_small(edit rng, 8, 9999))
    var earlier = Progress { simulated }, held = 0
    for pass, _ in shot.renders {
      behind = some_of(edit rng, most_held)
      if behind < simulated { earlier.rendered[pass] = simulated - behind }
      held = max(held, behind)
    }

    needed += held * shot.frame_size
    shots.push(Shot { ..shot, earlier })
  }

  farm = Farm { ..plan.farm, disk: max(plan.farm.disk, needed) }
  Plan.of(farm, shots, plan.blocks) else panic("the earlier files fit")
}

fn some_of(edit rng: random.Rng, most: Int) -> Int {
  match rng.below(5) {
    0 => 0
    1 => most
    else => rng.between(0, most)
  }
}

// A generated plan, once as it starts from nothing and once with earlier work.
pub fn fresh_or_begun(plan: Plan, seed: u32) -> Plan { each(plan, with_earlier_work(plan, seed)) }

// The same plan, in which any of a shot's renders but one may come later.
pub fn with_ticks(plan: Plan, seed: u32) -> Plan {
  var rng = random.new(u32.wrap(Int(seed) + 2))
  shots = plan.shots.map(shot => {
    ticked = rng.sample(shot.renders.keys(), some_of(edit rng, shot.renders.size - 1))
    Shot { ..shot, later: Set.of(ticked) }
  })

  Plan.of(plan.farm, shots, plan.blocks) else panic("a tick takes no space")
}

// Those two, and then one of them with ticks.
pub fn fresh_begun_or_ticked(plan: Plan, seed: u32) -> Plan {
  begun = with_earlier_work(plan, seed)
  each(plan, begun, with_ticks(if seed % 2 == 0 { plan } else { begun }, seed))
}

// Cuts a block at any minute. The later part may go to other machines, and then start a little
// early.
fn handed_over(plan: Plan, id: Int, edit rng: random.Rng) -> Plan? {
  block = plan.blocks[id]
  cut = block.start + rng.below(block.minutes())
  shortened = try plan.with_block(id, Block { ..block, end: cut })
  top = rng.below(plan.farm.machines)
  elsewhere = Block { ..block, start: cut - rng.below(4), top, bottom: top + block.machines() }
  if shortened.with_block(plan.unused_block_id(), elsewhere) is some(next) { return next }
  shortened.with_block(plan.unused_block_id(), Block { ..block, start: cut })
}

// A small farm that's nearly filled with short blocks for a few jobs. So a machine often goes from
// one block of a job straight to another, of any size and on any rows, or just misses doing so.
pub fn patchwork_plan(seed: u32) -> Plan {
  var rng = random.new(seed)
  shots = List.filled_by(rng.between(1, 2), id => random_shot(id, 10, edit rng))
  farm = Farm { machines: 6, disk: rng.between(10, 120), opens: at(20), review: at(23) }
  jobs = shots.flat_map(shot => jobs_of(shot))
  var plan = Plan.of(farm, shots, Map()) else panic("the shots' ids differ")
  for id in 0..150 {
    start = farm.opens + rng.below(18) * 10 + Int(rng.below(8) == 0)
    end = min(farm.review, start - start % 10 + rng.between(1, 5) * 10)
    top = rng.below(farm.machines)
    job = jobs[rng.below(jobs.size)]
    plan = plan.with_block(id, Block { job, start, end, top, bottom: top + rng.between(1, 3) })
      else continue
  }

  plan
}

// An hour in which each job has up to two machines throughout, and one or two machines are left for
// them to compete for. It's small enough for a search to be run to its end.
pub fn contested_plan(seed: u32) -> Plan {
  var rng = random.new(seed), blocks = List<Block>(), top = 0
  shots = List.filled_by(rng.between(1, 2), id => {
    passes = rng.sample(Pass.all, rng.between(2, 3 - id))
    renders = Map.of(passes, pass => (pass, FrameMinutes(rng.between(4, 20))))
    Shot { ..small_shot(id, "Shot {id}", frames: 8), sim_minutes: rng.between(2, 5), renders }
  })

  for job in shots.flat_map(shot => jobs_of(shot)) {
    machines = [0, 1, 1, 1, 1, 1, 1, 2][rng.below(8)]
    if machines > 0 {
      blocks.push(block_for(job.shot, job.step, 20, 21, top, machines: machines))
    }

    top += machines
  }

  disk = if rng.below(3) == 0 { rng.between(20, 100) } else { 1000 }
  farm = Farm { machines: top + rng.between(1, 2), disk, opens: at(20), review: at(21) }
  numbered_plan(farm, shots, blocks)
}

// An hour in which two or three shots compete for a disk that holds only a few frames. Each shot
// has all of its jobs booked, some or none, and there may be no machine free. It's small enough for
// a search to be run to its end.
pub fn half_booked_plan(seed: u32) -> Plan {
  var rng = random.new(seed), blocks = List<Block>(), top = 0
  ids = rng.sample(List.filled_by(max_shots, id => ShotId(id)), rng.between(2, 3))
  shots = ids.map(id => {
    passes = rng.sample(Pass.all, rng.between(1, 3))
    renders = Map.of(passes, pass => (pass, FrameMinutes(rng.between(3, 12))))
    Shot { ..small_shot(id, "Shot {id}", frames: 8), sim_minutes: rng.between(2, 5), renders }
  })

  for shot in shots {
    chance = [0, 0, 1, 2][rng.below(4)]
    for job in jobs_of(shot) {
      if rng.below(2) >= chance { continue }
      blocks.push(block_for(job.shot, job.step, 20, 21, top))
      top += 1
    }
  }

  machines = max(2, top + rng.below(9))
  farm = Farm { machines, disk: rng.between(20, 100), opens: at(20), review: at(21) }
  numbered_plan(farm, shots, blocks)
}

// A number from 1 to `most`. It's usually no more than `usual`, but one in eight is `most` itself.
fn mostly_small(edit rng: random.Rng, usual: Int, most: Int) -> Int {
  match rng.below(8) {
    0 => most
    1 | 2 => rng.between(1, most)
    else => rng.between(1, usual)
  }
}

fn random_farm(disk: Gigabytes, edit rng: random.Rng) -> Farm {
  minutes = shortest_night - 1 + mostly_small(edit rng, 240, 1441 - shortest_night)
  opens = rng.between(0, 1440 - minutes)
  Farm { machines: mostly_small(edit rng, 20, max_machines), disk, opens, review: opens + minutes }
}

fn random_shot(id: ShotId, largest_frame: Gigabytes, edit rng: random.Rng) -> Shot {
  var renders = Map<Pass, FrameMinutes>()
  for pass in rng.sample(Pass.all, mostly_small(edit rng, 2, Pass.all.size)) {
    renders[pass] = if rng.below(40) == 0 { rng.between(1, 600) } else { rng.between(1, 25) }
  }

  Shot {
    id,
    name: "Shot {id}",
    frames: mostly_small(edit rng, 25, 9999),
    sim_minutes: if rng.below(40) == 0 { rng.between(1, 600) } else { rng.between(1, 9) },
    frame_size: rng.between(1, largest_frame),
    renders,
  }
}

fn random_block(job: Job, farm: Farm, edit rng: random.Rng) -> Block {
  minutes = farm.review - farm.opens
  start = farm.opens + rng.below(minutes)
  end = min(farm.review, start + rng.between(1, minutes))
  top = rng.below(farm.machines)
  tallest = max(2, farm.machines / 4)
  Block { job, start, end, top, bottom: min(farm.machines, top + rng.between(1, tallest)) }
}

test "the generated plans reach every limit" {
  plans = List.filled_by(100, seed => random_plan(u32(seed)))
  blocks = plans.flat_map(plan => plan.blocks.values())
  shots = plans.flat_map(plan => plan.shots)
  expect plans.any(plan => plan.farm.machines == 1)
  expect blocks.any(block => block.bottom == max_machines)
  expect blocks.any(block => block.start == 0) and blocks.any(block => block.end == 1440)
  expect blocks.any(block => block.minutes() == 1) and blocks.any(block => block.machines() > 8)
  expect Pass.all.all(pass => blocks.any(block => block.job.step == :render(pass)))
  expect plans.any(plan => plan.blocks.any((_, a) => {
    plan.blocks_for(a.job).any((_, b) => a.end == b.start and a.top != b.top)
  }))

  expect plans.any(plan => plan.shots.size == max_shots)
  expect plans.any(plan => plan.shots.map(shot => shot.id).sorted() != plan.shots.map(it => it.id))
  expect plans.any(plan => plan.blocks.keys().sorted() != plan.blocks.keys())
  expect shots.any(shot => shot.renders.size == 4) and shots.any(shot => shot.frames == 9999)
  expect shots.any(shot => not shot.renders.has(:water))
}

test "the generated earlier work reaches every limit" {
  plans = List.filled_by(100, seed => with_earlier_work(random_plan(u32(seed)), u32(seed)))
  shots = plans.flat_map(plan => plan.shots)
  expect plans.any(plan => plan.shots.sum(shot => shot.held_earlier()) == plan.farm.disk)
  expect plans.any(plan => 0 < plan.shots.sum(shot => shot.held_earlier()) < plan.farm.disk)
  expect shots.any(shot => shot.earlier.simulated == 0)
  expect shots.any(shot => shot.earlier.simulated > 0 and shot.earlier.rendered.is_empty())
  expect shots.any(shot => shot.ready_earlier() == shot.frames)
  expect shots.any(shot => {
    shot.ready_earlier() < shot.frames and shot.earlier.rendered.values().has(shot.frames)
  })
}

test "the generated ticks reach every limit" {
  shots = List
    .filled_by(100, seed => with_ticks(random_plan(u32(seed)), u32(seed)))
    .flat_map(plan => plan.shots)
  for count in 0..4 {
    expect shots.any(shot => shot.renders.size == 4 and shot.later.size == count)
  }

  expect Pass.all.all(pass => shots.any(shot => shot.later.has(pass)))
}
