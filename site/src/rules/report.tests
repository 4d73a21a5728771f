import ./block { Block }
import ./fixtures { begun_dam, booking, evening_plan, small_plan, small_shot, wave_plan }
import ./night { Night }

fn verdict_of(plan: Plan) -> Text { verdict(plan, Night(plan).pipeline(0)) }

test "a verdict names what holds the shot back" {
  expect verdict_of(wave_plan(3)) == "Finishes at 22:30."
  expect verdict_of(wave_plan(1)) == "12 simulated, but short of water renders."
  expect verdict_of(wave_plan(1).without_block(1)) == "No block for its water render."
  expect verdict_of(wave_plan(1, disk: 9)) == "Nothing gets simulated."

  blocks: List<Block> = [booking(0, :simulation, 20, 21, 0), booking(0, :render(:water), 20, 0, 1)]
  expect verdict_of(small_plan([small_shot(0, "Wave")], blocks))
    == "The simulation stops after frame 6."
}

test "a verdict counts earlier work, and asks for no block that isn't needed" {
  expect verdict_of(evening_plan([begun_dam(simulated: 30, water: 20, foam: 30)]))
    == "No block for its water render."
  expect verdict_of(evening_plan([begun_dam(simulated: 30, water: 30, foam: 30)]))
    == "Finished before tonight."

  water = booking(0, :render(:water), 19, 23, 0)
  expect verdict_of(evening_plan([begun_dam(simulated: 30, water: 20, foam: 30)], blocks: [water]))
    == "Finishes at 22:20."
  expect verdict_of(evening_plan([begun_dam(simulated: 30, water: 10, foam: 30)], blocks: [water]))
    == "30 simulated, but short of water renders."
}

test "the report says how many frames are from before tonight" {
  plan = evening_plan([begun_dam()], blocks: [booking(0, :render(:water), 19, 23, 1)])
  expect summary(plan, Night(plan)).lines() == [
    "Ready for the 23:00 review: 12 of 30 frames",
    "Dam: 12 of 30 (8 from before tonight). No block for its simulation and foam render.",
  ]
}
