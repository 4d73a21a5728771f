// Everything that the lead decides. Every change goes through `Plan.of`, which refuses one that
// would break a claim.
import json { Json }
import ./block { Block, Job, Step, is_on_calendar }
import ./farm { Farm, Gigabytes, Minute }
import ./shot { Shot, ShotId, max_shots }
import ./words

pub type BlockId = Int
pub type Blocks = Map<BlockId, Block>

// Shots that are earlier in the list get the first chance at free disk space.
pub type Plan {
  pub readonly farm: Farm,
  pub readonly shots: List<Shot>,
  pub readonly blocks: Blocks,
}
  claim have_distinct_ids(@shots)
  claim earlier_files(@shots) <= @farm.disk
  // allow(slow-guard): a calendar has a few shots and a few dozen blocks.
  claim every _, block in @blocks { block.fits(@farm) and has_job(@shots, block.job) }
  // allow(slow-guard): as above.
  claim every a, first in @blocks {
    every b, second in @blocks { a == b or not first.overlaps(second) }
  }

pub Plan is Json

pub proof fn no_machine_is_booked_twice(plan: Plan, machine: Int, minute: Int) {
  claim every a, first in plan.blocks {
    every b, second in plan.blocks {
      if first.books(machine, minute) and second.books(machine, minute) { a == b }
    }
  }
}

pub proof fn no_machine_is_booked_outside_the_night(plan: Plan, machine: Int, minute: Int) {
  claim every _, block in plan.blocks {
    if block.books(machine, minute) { is_on_calendar(plan.farm, machine, minute) }
  }
}

pub proof fn no_id_is_shared(plan: Plan) {
  claim every later in 0..plan.shots.size {
    every earlier in 0..later { plan.shots[earlier].id != plan.shots[later].id }
  }
}

fn have_distinct_ids(shots: [Shot]) -> Bool {
  shots.all(shot => shots.count(other => other.id == shot.id) == 1)
}

// The gigabytes that are on the disk when the night opens.
spec fn earlier_files(shots: [Shot]) -> Int { shots.sum(shot => shot.held_earlier()) }

fn space_needed(shots: [Shot]) -> Int {
  claim result == earlier_files(shots)

  shots.sum(shot => shot.held_earlier())
}

// An edit is refused with this if the files from before tonight wouldn't fit.
pub data DiskTooSmall { needed: Int, disk: Gigabytes }

pub fn DiskTooSmall.message(self) -> Text {
  "The files from before tonight need {words.gigabytes(@needed)}, and the disk has {words.gigabytes(@disk)}."
}

fn check_disk(farm: Farm, shots: [Shot]) {
  claim fails == (earlier_files(shots) > farm.disk)

  needed = space_needed(shots)
  if needed > farm.disk { fail DiskTooSmall { needed, disk: farm.disk } }
}

fn has_job(shots: [Shot], job: Job) -> Bool {
  // The claims on edits call this too, so it has to accept every job that a shot needs.
  claim every shot in shots {
    if job.shot == shot.id and job.step == :simulation { result }
  }

  claim every shot in shots {
    every pass, _ in shot.renders {
      if job.shot == shot.id and job.step == :render(pass) { result }
    }
  }

  shots.any(
    shot => shot.id == job.shot and match job.step {
      :simulation => true
      :render(pass) => shot.renders.has(pass)
    }
  )
}

// A shot's simulation, and then its renders.
pub fn jobs_of(shot: Shot) -> List<Job> {
  claim result.has(Job { shot: shot.id, step: :simulation })
  claim every pass, _ in shot.renders { result.has(Job { shot: shot.id, step: :render(pass) }) }

  var jobs: List<Job> = [Job { shot: shot.id, step: :simulation }]
  for pass, _ in shot.renders { jobs.push(Job { shot: shot.id, step: :render(pass) }) }
  jobs
}

pub fn Plan.of(farm: Farm, take shots: List<Shot>, take blocks: Blocks) -> Plan? {
  // It refuses nothing that's sound, and changes nothing that it accepts.
  claim (result is not none)
    == (have_distinct_ids(old shots)
      and earlier_files(old shots) <= farm.disk
      and (every a, first in old blocks {
        first.fits(farm)
          and has_job(old shots, first.job)
          and every b, second in old blocks { a == b or not first.overlaps(second) }
      }))

  claim if result is some(plan) {
    plan.farm == farm and identical(plan.shots, old shots) and identical(plan.blocks, old blocks)
  }

  if not have_distinct_ids(shots) or space_needed(shots) > farm.disk { return none }
  if not blocks.all((_, block) => block.fits(farm) and has_job(shots, block.job)) { return none }
  if blocks.any((a, first) => blocks.any((b, second) => a != b and first.overlaps(second))) {
    return none
  }

  Plan { farm, shots, blocks }
}

pub fn Plan.shot(self, id: ShotId) -> read Shot? { @shots.first_where(shot => shot.id == id) }

// Whether a shot other than this one has the name. One from a file may still have outer spaces.
pub fn Plan.is_name_taken(self, name: Str, id: ShotId) -> Bool {
  @shots.any(other => other.id != id and other.name.trim() == name.trim())
}

// Such as "Breach foam render".
pub fn Plan.job_name(self, job: Job) -> Text {
  shot = @shot(job.shot) else panic("the plan has no such shot")
  "{shot.name} {job.step.label()}"
}

pub fn Plan.can_come_later(self, job: Job) -> Bool {
  @shot(job.shot) is some(shot) and job.step.can_come_later(shot)
}

pub fn Plan.blocks_for(self, job: Job) -> Blocks { @blocks.filter((_, block) => block.job == job) }

pub spec fn Plan.has_machine_for(self, job: Job, minute: Int) -> Bool {
  any _, block in @blocks { block.job == job and block.start <= minute < block.end }
}

// The first minute from this one on at which the job has no machine.
pub fn Plan.booked_until(self, job: Job, from: Minute) -> Minute {
  claim from <= result and not @has_machine_for(job, result)
  claim every minute in from..result { @has_machine_for(job, minute) }

  var until = from
  while @blocks.any((_, block) => block.job == job and block.start <= until < block.end) {
    until += 1
  }

  until
}

pub spec fn Plan.has_booked(self, job: Job, machine: Int, minute: Int) -> Bool {
  any _, block in @blocks {
    block.job == job and block.top <= machine < block.bottom and block.start <= minute < block.end
  }
}

pub fn Plan.books(self, job: Job, machine: Int, minute: Int) -> Bool {
  claim result == @has_booked(job, machine, minute)

  @blocks.any((_, block) => block.books(machine, minute) and block.job == job)
}

// The earliest minute from which the job has this machine without a break until `until`.
pub fn Plan.booked_since(self, job: Job, machine: Int, until: Minute) -> Minute {
  claim result <= until and not @has_booked(job, machine, result - 1)
  claim every minute in result..until { @has_booked(job, machine, minute) }

  blocks = @blocks.values()
  var since = until
  while blocks.first_where(it => it.books(machine, since - 1) and it.job == job) is some(block) {
    since = block.start
  }

  since
}

pub fn Plan.machine_minutes(self, job: Job) -> Int {
  @blocks_for(job).values().sum(block => block.machines() * block.minutes())
}

pub fn Plan.unused_shot_id(self) -> ShotId? {
  claim every shot in @shots { result != shot.id }

  for id in 0..max_shots {
    if @shot(id) is none { return id }
  }

  none
}

pub fn Plan.unused_block_id(self) -> BlockId {
  claim not @blocks.has(result)

  var id = 0
  while @blocks.has(id) { id += 1 }
  id
}

// Adds or moves a block, unless it would overlap another or leave the calendar.
pub fn Plan.with_block(self, id: BlockId, block: Block) -> Plan? {
  claim (result is not none)
    == (block.fits(@farm)
      and has_job(@shots, block.job)
      and every other, it in @blocks { other == id or not it.overlaps(block) })
  claim if result is some(next) {
    next.farm == @farm and identical(next.shots, @shots) and every other: BlockId {
      next.blocks.get(other) == if other == id { some(block) } else { @blocks.get(other) }
    }
  }

  var blocks = copy @blocks
  blocks[id] = block
  Plan.of(@farm, copy @shots, blocks)
}

pub fn Plan.without_block(self, id: BlockId) -> Plan {
  claim result.farm == @farm and identical(result.shots, @shots)
  claim every other: BlockId {
    result.blocks.get(other) == if other == id { none } else { @blocks.get(other) }
  }

  trimmed(@farm, @shots, @blocks.filter((other, _) => other != id))
}

// Adds a shot, or replaces the one with its id. A pass that it no longer needs loses its blocks.
pub fn Plan.with_shot(self, shot: Shot) -> Plan {
  spec replaced = if @shots.find_where(other => other.id == shot.id) is some(position) {
    @shots[position].held_earlier()
  } else {
    0
  }

  claim fails == (earlier_files(@shots) - replaced + shot.held_earlier() > @farm.disk)
  claim if succeeds { result.farm == @farm and result.shots.has(shot) }

  // Every shot keeps its place in the queue for disk space.
  claim if succeeds {
    every position, other in @shots {
      result.shots.get(position) == if other.id == shot.id { shot } else { other }
    }
  }

  claim if succeeds {
    every id, block in @blocks {
      if block.job.shot != shot.id or has_job([shot], block.job) { result.blocks.get(id) == block }
    }
  }

  var shots = @shots
  match shots.find_where(other => other.id == shot.id) {
    some(position) => shots[position] = shot
    none => shots.push(shot)
  }

  check_disk(@farm, shots)
  trimmed(@farm, shots, @blocks)
}

// The jobs that have a block here which has gone from `next`.
pub fn Plan.jobs_losing_blocks(self, next: Plan) -> List<Job> {
  claim every job: Job {
    result.has(job) == any id, block in @blocks { block.job == job and not next.blocks.has(id) }
  }

  var jobs = List<Job>()
  for id, block in @blocks {
    if not next.blocks.has(id) and not jobs.has(block.job) { jobs.push(block.job) }
  }

  jobs
}

pub fn Plan.without_shot(self, id: ShotId) -> Plan {
  claim result.farm == @farm and result.shots == @shots.filter(shot => shot.id != id)
  claim every other, block in @blocks {
    result.blocks.get(other) == if block.job.shot == id { none } else { some(block) }
  }

  trimmed(@farm, @shots.filter(shot => shot.id != id), @blocks)
}

pub fn Plan.reordered(self, shots: List<Shot>) -> Plan {
  claim result.farm == @farm and result.shots == shots
  claim if is_permutation(shots, @shots) {
    every id, block in @blocks { result.blocks.get(id) == block }
  }

  trimmed(@farm, shots, @blocks)
}

pub fn Plan.with_farm(self, farm: Farm) -> Plan {
  claim fails == (earlier_files(@shots) > farm.disk)
  claim if succeeds { result.farm == farm and identical(result.shots, @shots) }

  // A block keeps just those of its machines and minutes that the farm still has.
  claim if succeeds {
    every id, block in @blocks {
      every machine: Int {
        every minute: Int {
          (result.blocks.get(id) is some(kept)
              and kept.job == block.job
              and kept.books(machine, minute))
            == (block.books(machine, minute) and is_on_calendar(farm, machine, minute))
        }
      }
    }
  }

  check_disk(farm, @shots)
  trimmed(farm, @shots, @blocks)
}

// Keeps the part of each block that's still on the calendar, if its job still exists.
fn trimmed(farm: Farm, take shots: List<Shot>, take blocks: Blocks) -> Plan {
  for _, edit block in blocks {
    block.start = max(block.start, farm.opens)
    block.end = min(block.end, farm.review)
    block.bottom = min(block.bottom, farm.machines)
  }

  blocks.retain((_, block) => block.fits(farm) and has_job(shots, block.job))
  Plan.of(farm, shots, blocks) else panic("trimming can't make blocks overlap")
}
