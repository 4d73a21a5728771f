// The plan that a search began with. Improve measures its gains against that, and may go back to
// it.
import ./arrange { each_with_another_machine }
import ./block { Job }
import ./booking { book_each }
import ./night { Night }
import ./plan { Plan }
import ./promises { costs_no_frame, has_gained_nothing, has_lost_no_frame, wants_a_machine }
import ./score { best_gain }

pub type Baseline { pub readonly plan: Plan, pub readonly night: Night }
  claim identical(@night, Night(@plan))

pub fn Baseline.new(plan: Plan) -> Baseline { Baseline { plan, night: Night(plan) } }

// Book for all of these jobs, or "More machines" on any one of their blocks.
pub type Press = book(List<Job>) | more_machines(List<Job>)

// The search may have spent room that a press on the first plan would have put to better use.
// Returns the plan after that press, if it has more frames ready than `reached`.
pub fn Baseline.go_back(self, reached: Plan, press: Press) -> Plan? {
  claim if result is some(next) {
    has_lost_no_frame(@night, next) and Night(next).ready() > Night(reached).ready()
  }

  // No booking that's passed over beats the search, unless it costs a shot a frame.
  claim if result is none and press is :book(jobs) {
    not costs_no_frame(@night, book_each(@plan, jobs))
      or Night(book_each(@plan, jobs)).ready() <= Night(reached).ready()
  }

  // If the search has gained nothing, then nor would a machine for any of these jobs.
  claim if result is none
      and press is :more_machines(jobs)
      and has_gained_nothing(@night, reached) {
    every id, block in @plan.blocks { not jobs.has(block.job) or not wants_a_machine(@plan, id) }
  }

  match press {
    :book(jobs) => best_gain([book_each(@plan, jobs)], reached, @night)
    :more_machines(jobs) => best_gain(each_with_another_machine(@plan, jobs), reached, @night)
  }
}
