import ./farm { at }
import ./fixtures { block_for, evening_plan, random_plan, small_shot, wave_plan }

fn rows_after(plan: Plan, id: BlockId, grip: Grip, rows: Int) -> List<(Int, Int)>? {
  next = try pull_block(plan, id, grip, Pull { rows })
  next.blocks.map((_, block) => (block.top, block.bottom))
}

test "each grip moves its own edges" {
  (block, farm) = (block_for(0, :simulation, 21, 23, 2, machines: 3), wave_plan(1).farm)
  pull = Pull { slots: 4, rows: 1 }
  expect Grip.all.map(grip => pulled(block, grip, pull, farm)) == [
    block_for(0, :simulation, 22, 0, 3, machines: 3),
    block_for(0, :simulation, 22, 23, 2, machines: 3),
    block_for(0, :simulation, 21, 0, 2, machines: 3),
    block_for(0, :simulation, 21, 23, 3, machines: 2),
    block_for(0, :simulation, 21, 23, 2, machines: 4),
    block_for(0, :simulation, 21, 0, 2, machines: 4),
  ]
}

test "a block can't be turned inside out" {
  block = block_for(0, :simulation, 21, 23, 2, machines: 3)
  expect pulled(block, :corner, Pull { slots: -99, rows: -99 }, wave_plan(1).farm)
    == Block { ..block, end: at(21, minute: 15), bottom: 3 }
}

test "a taller block pushes its neighbors along, until the farm is full" {
  expect rows_after(wave_plan(3), 0, :lower, 4) == some([(0, 5), (5, 8)])
  expect rows_after(wave_plan(3), 0, :lower, 5) is none
}

test "a block that's dragged past another swaps with it" {
  expect rows_after(wave_plan(7), 0, :body, 7) == some([(7, 8), (0, 7)])
}

test "a neighbor that can't be pushed any further hops to a gap" {
  expect rows_after(wave_plan(3), 1, :upper, -1) == some([(4, 5), (0, 4)])
}

test "a block at another hour stays where it is" {
  blocks: List<Block> = [
    block_for(0, :simulation, 20, 22, 0), block_for(0, :render(:water), 22, 0, 1),
  ]
  plan = evening_plan([small_shot(0, "Wave")], blocks: blocks, from: 20)
  expect rows_after(plan, 0, :lower, 2) == some([(0, 3), (1, 2)])
}

// The claims on `place` would all hold if it refused every move, or shuffled blocks for no reason.
test "a block that's pulled into free space goes there, and moves no other" (
  seed: u32,
  grip: Grip,
  slots: i8,
  rows: i8,
) {
  plan = random_plan(seed)
  pull = Pull { slots: slots % 8, rows: rows % 8 }
  for id, block in plan.blocks {
    alone = plan.with_block(id, pulled(block, grip, pull, plan.farm)) else continue
    expect pull_block(plan, id, grip, pull) == alone
  }
}

test "a block gets one more machine if there's room for it on either side, or is refused" (
  seed: u32,
) {
  plan = random_plan(seed)
  for id, block in plan.blocks {
    taller = [Block { ..block, top: block.top - 1 }, Block { ..block, bottom: block.bottom + 1 }]
    has_room = taller.any(it => place(plan, id, it) is not none)
    grown = with_another_machine(plan, id).map(next => next.blocks[id].machines())
    expect grown == if has_room { some(block.machines() + 1) } else { none }
  }
}
