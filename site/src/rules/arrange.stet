// Moving and stretching blocks, and getting their neighbors out of the way.
import ./block { Block, Job, slot_minutes }
import ./farm { Farm }
import ./plan { BlockId, Plan }

// Where a block is held, and which of its edges follow.
pub table Grip | start: Bool | end: Bool | top: Bool | bottom: Bool {
  body         | true        | true      | true      | true
  left         | true        | false     | false     | false
  right        | false       | true      | false     | false
  upper        | false       | false     | true      | false
  lower        | false       | false     | false     | true
  corner       | false       | true      | false     | true
}

pub data Pull { slots: Int = 0, rows: Int = 0 }

// An edge stops at the side of the calendar, or just short of the opposite edge.
fn pulled(block: Block, grip: Grip, pull: Pull, farm: Farm) -> Block {
  proved require block.fits(farm)
  claim result.fits(farm) and result.job == block.job
  claim if grip == :body {
    result.minutes() == block.minutes() and result.machines() == block.machines()
  }

  minutes = (pull.slots * slot_minutes).clamp(
    if grip.start { farm.opens - block.start } else { min(0, slot_minutes - block.minutes()) },
    if grip.end { farm.review - block.end } else { max(0, block.minutes() - slot_minutes) },
  )

  rows = pull.rows.clamp(
    if grip.top { -block.top } else { 1 - block.machines() },
    if grip.bottom { farm.machines - block.bottom } else { block.machines() - 1 },
  )

  var moved = block
  if grip.start { moved.start += minutes }
  if grip.end { moved.end += minutes }
  if grip.top { moved.top += rows }
  if grip.bottom { moved.bottom += rows }
  moved
}

// Where the block would go if nothing were in its way. Returns none if the block has gone.
pub fn destination(plan: Plan, id: BlockId, grip: Grip, pull: Pull) -> Block? {
  block = try plan.blocks.get(id)
  pulled(block, grip, pull, plan.farm)
}

// Returns none if the block has gone, or there's no room for it.
pub fn pull_block(plan: Plan, id: BlockId, grip: Grip, pull: Pull) -> Plan? {
  place(plan, id, try destination(plan, id, grip, pull))
}

// The block grows downward if there's room, and otherwise upward.
pub fn with_another_machine(plan: Plan, id: BlockId) -> Plan? {
  block = try plan.blocks.get(id)
  if place(plan, id, Block { ..block, bottom: block.bottom + 1 }) is some(next) { return next }
  place(plan, id, Block { ..block, top: block.top - 1 })
}

// The plan after one press of "More machines", for each block of these jobs that there's room to
// grow.
pub fn each_with_another_machine(plan: Plan, jobs: [Job]) -> List<Plan> {
  claim every id, block in plan.blocks {
    if jobs.has(block.job) and with_another_machine(plan, id) is some(next) {
      any grown in result { identical(grown, next) }
    }
  }

  var plans = List<Plan>()
  for id, block in plan.blocks {
    if jobs.has(block.job) and with_another_machine(plan, id) is some(next) { plans.push(next) }
  }

  plans
}

// Puts a block exactly there, and moves any that are in its way to other machines.
pub fn place(plan: Plan, id: BlockId, block: Block) -> Plan? {
  claim if result is some(next) { next.blocks.get(id) == block }

  // Making room never costs another block a machine or a minute.
  claim if result is some(next) {
    every other, was in plan.blocks {
      other == id or (next.blocks.get(other) is some(now) and is_same_booking(was, now))
    }
  }

  claim if result is some(next) {
    next.farm == plan.farm
      and identical(next.shots, plan.shots)
      and every other, _ in next.blocks { other == id or plan.blocks.has(other) }
  }

  if with_tops(plan, id, block, shoved(plan, id, block)) is some(next) { return next }
  with_tops(plan, id, block, hopped(plan, id, block))
}

spec fn is_same_booking(a: Block, b: Block) -> Bool {
  a.job == b.job and a.start == b.start and a.end == b.end and a.bottom - a.top == b.bottom - b.top
}

// A new first machine for some of the blocks.
type Tops = Map<BlockId, Int>

fn with_tops(plan: Plan, id: BlockId, block: Block, tops: Tops) -> Plan? {
  var blocks = plan.blocks
  for other, edit moved in blocks {
    if tops.get(other) is some(top) { moved = at_top(moved, top) }
  }

  blocks[id] = block
  Plan.of(plan.farm, plan.shots, blocks)
}

fn at_top(block: Block, top: Int) -> Block {
  Block { ..block, top, bottom: top + block.machines() }
}

// Pushes the others away from the block, nearest first, so that they keep their order.
fn shoved(plan: Plan, id: BlockId, block: Block) -> Tops {
  var others = plan.blocks.filter((other, _) => other != id).map((other, it) => (other, it))
  others.sort_by(((_, it)) => distance_below(it, block).abs())

  var settled: List<Block> = [block], tops = Tops()
  for (other, was) in others {
    direction = if distance_below(was, block) > 0 { 1 } else { -1 }
    var moved = was
    while settled.any(it => it.overlaps(moved)) { moved = at_top(moved, moved.top + direction) }
    tops[other] = moved.top
    settled.push(moved)
  }

  tops
}

// From middle to middle, in half rows.
fn distance_below(a: Block, b: Block) -> Int { a.top + a.bottom - b.top - b.bottom }

// Sends each block that's in the way to the nearest gap that will hold it, if there is one.
fn hopped(plan: Plan, id: BlockId, block: Block) -> Tops {
  others = plan.blocks.filter((other, _) => other != id)
  var settled = others.values().filter(it => not it.overlaps(block)) + [block], tops = Tops()
  for other, was in others {
    if not was.overlaps(block) { continue }
    places = List.filled_by(plan.farm.machines - was.machines() + 1, top => at_top(was, top))
    gaps = places.filter(gap => not settled.any(it => it.overlaps(gap)))
    nearest = gaps.min_by(gap => (gap.top - was.top).abs()) else continue
    tops[other] = nearest.top
    settled.push(nearest)
  }

  tops
}
