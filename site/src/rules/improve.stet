// A search for a better plan, one small change at a time. It climbs to the nearest peak, which
// needn't be the best plan there is, and then books any shot that the climb has left out.
import ./baseline { Baseline }
import ./climb { Round, better_start }
import ./last_tries { LastTries }
import ./plan { Plan }
import ./promises { has_gained_nothing, has_lost_no_frame, wants_a_machine, wants_booking }

// A search climbs until a round changes nothing. It then goes through its last tries, until none of
// them gains a frame.
type Stage = climbing(Round) | finishing(LastTries)

fn Stage.is_over(self) -> Bool { self is :finishing(tries) and tries.is_over() }

pub type Search { baseline: Baseline, pub readonly plan: Plan, stage: Stage }
  claim has_lost_no_frame(@baseline.night, @plan)
  claim if @stage is :climbing(round) { round.has_missed_nothing(@plan) }
  claim if @stage is :finishing(tries) { tries.has_missed_nothing(@plan, @baseline) }
  claim if @stage is :finishing(_) and has_gained_nothing(@baseline.night, @plan) {
    every id, _ in @baseline.plan.blocks { not wants_a_machine(@baseline.plan, id) }
  }
  // At the end, neither "More machines" nor booking a shot has anything to gain. Nor have they on
  // the plan that the search began with, if it has gained no frame, since the page then puts that
  // back.
  claim if @stage.is_over() {
    every shot in @plan.shots { not wants_booking(@baseline.night, @plan, shot) }
  }
  claim if @stage.is_over() and has_gained_nothing(@baseline.night, @plan) {
    every shot in @baseline.plan.shots { not wants_booking(@baseline.night, @baseline.plan, shot) }
  }
  claim if @stage.is_over() {
    every id, _ in @plan.blocks { not wants_a_machine(@plan, id) }
  }
  claim if @stage.is_over() and has_gained_nothing(@baseline.night, @plan) {
    every id, _ in @baseline.plan.blocks { not wants_a_machine(@baseline.plan, id) }
  }

pub fn Search.new(plan: Plan) -> Search {
  Search { baseline: Baseline(plan), plan, stage: :climbing(Round(plan)) }
}

pub fn Search.is_over(self) -> Bool { @stage.is_over() }

// Gives the next job its turn, ends the round or makes a last try. Returns whether the plan
// changed.
pub fn Search.advance(edit self) -> Bool {
  require not @is_over()

  if @stage is :climbing(round) and round.is_over() { return @end_round(round.has_changed()) }
  better = match edit @stage {
    :climbing(round) => round.take_turn(@plan, @baseline)
    :finishing(tries) => tries.try_next(@plan, @baseline)
  }

  @plan = better else return false
  true
}

fn Search.end_round(edit self, has_changed: Bool) -> Bool {
  proved require @stage is :climbing(round)
    and round.is_over()
    and has_changed == round.has_changed()

  if has_changed {
    @stage = :climbing(Round(@plan))
    return false
  }

  if better_start(@plan, @baseline) is some(next) {
    (@plan, @stage) = (next, :climbing(Round(next)))
    return true
  }

  @stage = :finishing(LastTries(@plan, @baseline))
  false
}
