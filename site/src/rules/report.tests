import ./block { Block }
import ./fixtures { booking, small_plan, small_shot, wave_plan }
import ./night { Night }

fn verdict_of(plan: Plan) -> Text { verdict(plan, Night(plan).pipeline(0)) }

test "a verdict names what holds the shot back" {
  expect verdict_of(wave_plan(3)) == "Finishes at 22:30."
  expect verdict_of(wave_plan(1)) == "12 simulated, but short of water renders."
  expect verdict_of(wave_plan(1).without_block(1)) == "No block for its water render."
  expect verdict_of(wave_plan(1, disk: 9)) == "Nothing gets simulated."

  blocks: List<Block> = [booking(0, :simulation, 20, 21, 0), booking(0, :render(:water), 20, 0, 1)]
  expect verdict_of(small_plan([small_shot(0, "Wave")], blocks))
    == "The simulation stops after frame 6."
}
