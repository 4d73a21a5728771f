import ./farm { at }
import ./fixtures {
  begun_dam, begun_plan, block_for, evening_plan, fresh_begun_or_ticked, random_plan, reef,
  reef_plan, small_shot, wave_plan,
}
import ./night { Night }

test "a block may touch another, but not overlap it or leave the calendar" {
  plan = wave_plan(2)
  expect plan.with_block(2, block_for(0, :simulation, 20, 0, 3)) is not none
  expect plan.with_block(2, block_for(0, :simulation, 21, 22, 2)) is none
  expect plan.with_block(2, block_for(0, :simulation, 19, 22, 3)) is none
  expect plan.with_block(2, block_for(0, :simulation, 21, 1, 3)) is none
  expect plan.with_block(2, block_for(0, :simulation, 21, 22, 7, machines: 2)) is none
}

test "a block needs a job that exists" {
  expect wave_plan(2).with_block(2, block_for(0, :render(:mist), 20, 0, 3)) is none
  expect wave_plan(2).with_block(2, block_for(1, :simulation, 20, 0, 3)) is none
}

test "a smaller farm keeps what still fits" {
  plan = wave_plan(4)
  smaller = plan.with_farm(Farm { ..plan.farm, machines: 3, opens: at(21), review: at(23) })
  expect smaller.blocks.get(1) == block_for(0, :render(:water), 21, 23, 1, machines: 2)
  expect plan.with_farm(Farm { ..plan.farm, machines: 1 }).blocks.keys() == [0]
}

test "blocks go with their shot or their pass" {
  var foam_only = small_shot(0, "Wave")
  foam_only.renders[:foam] = 5
  foam_only = Shot { ..foam_only, renders: foam_only.renders.filter((pass, _) => pass == :foam) }
  expect wave_plan(2).with_shot(foam_only).blocks.keys() == [0]
  expect wave_plan(2).without_shot(0).blocks.is_empty()
}

test "a saved plan reads back, unless it books a machine twice" {
  saved = json.encode(wave_plan(2))
  expect json.try_decode<Plan>(saved) == wave_plan(2)
  expect json.try_decode<Plan>(saved.replace(`"top":1`, `"top":0`)) is none
}

test "a generated plan reads back, and has the same night" (seed: u32) {
  plan = fresh_begun_or_ticked(random_plan(seed), seed)
  loaded = json.decode<Plan>(json.encode(plan))
  expect loaded == plan and Night(loaded) == Night(plan)
}

// The claims on these edits say nothing of a call that panics.
test "any farm or shot can be put into any plan" (seed: u32, other_seed: u32) {
  (plan, other) = (random_plan(seed), random_plan(other_seed))
  expect plan.with_farm(other.farm).farm == other.farm
  expect plan.reordered(plan.shots.reversed()).blocks == plan.blocks
  for shot in other.shots {
    expect plan.with_shot(shot).shot(shot.id) == shot
    expect plan.without_shot(shot.id).shot(shot.id) is none
  }
}

test "all the shots' earlier files have to fit the disk together, and may fill it" {
  plan = begun_plan()
  expect plan.with_farm(Farm { ..plan.farm, disk: 120 }).farm.disk == 120
  expect plan.with_farm(Farm { ..plan.farm, disk: 119 }) fails DiskTooSmall {
    needed: 120,
    disk: 119,
  }

  expect plan.with_shot(Shot { ..begun_dam(), frame_size: 17 }) fails DiskTooSmall {
    needed: 204,
    disk: 200,
  }

  expect plan.with_shot(Shot { ..begun_dam(simulated: 16), id: 1 }).shots.size == 2
  expect plan.with_shot(Shot { ..begun_dam(simulated: 17), id: 1 }) fails DiskTooSmall {
    needed: 210,
    disk: 200,
  }
}

test "a plan's counts read back, unless they break a rule" {
  saved = json.encode(begun_plan())
  expect json.try_decode<Plan>(saved) == begun_plan()

  (right, wrong) = each(
    (`["foam",12]`, `["foam",21]`),
    (`["foam",12]`, `["foam",-1]`),
    (`["foam",12]`, `["mist",12]`),
    (`"frames":30`, `"frames":19`),
    (`"disk":200`, `"disk":119`),
  )
  expect saved.contains(right) and json.try_decode<Plan>(saved.replace(right, wrong)) is none
}

test "a plan that was saved with no counts has nothing done before tonight" {
  saved =
    `{"farm":{"machines":8,"disk":200,"opens":420,"review":660},"shots":[{"id":0,"name":"Dam",`
      + `"frames":30,"sim_minutes":10,"frame_size":10,"renders":[["water",20],["foam",15]]}],"blocks":[]}`
  expect json.try_decode<Plan>(saved) == begun_plan(dam: begun_dam(simulated: 0, water: 0, foam: 0))
}

test "a plan's ticks read back, unless they leave the review no render or name one that's not there" {
  plan = reef_plan(shot: reef(later: [:mist]))
  saved = json.encode(plan)
  expect json.try_decode<Plan>(saved) == plan and plan != reef_plan()

  wrong = each(`["mist","water"]`, `["foam"]`, `["smoke"]`)
  expect saved.contains(`"later":["mist"]`)
  expect json.try_decode<Plan>(saved.replace(`["mist"]`, wrong)) is none
}

test "a plan that was saved before there were ticks has none" {
  saved =
    `{"farm":{"machines":8,"disk":200,"opens":420,"review":660},"shots":[{"id":0,"name":"Dam",`
      + `"frames":30,"sim_minutes":10,"frame_size":10,"renders":[["water",20],["foam",15]],`
      + `"earlier":{"simulated":20,"rendered":[["water",8],["foam",12]]}}],"blocks":[]}`
  plan = json.decode<Plan>(saved)
  expect plan == begun_plan() and plan.shots[0].later.is_empty()
}

test "a saved plan opens with a number at either end of its range, and not beyond" {
  (field, usual, least, most) = each(
    (`"machines":`, 8, 1, 64),
    (`"disk":`, 500, 1, 1_000_000),
    (`"frames":`, 12, 1, 9999),
    (`"sim_minutes":`, 10, 1, 600),
    (`"frame_size":`, 10, 1, 1_000_000),
    (`["water",`, 30, 1, 600),
  )

  saved = json.encode(evening_plan([small_shot(0, "Wave")]))
  for number in [least - 1, least, most, most + 1] {
    loaded = json.try_decode<Plan>(saved.replace("{field}{usual}", "{field}{number}"))
    expect (loaded is not none) == (least <= number <= most)
  }
}
