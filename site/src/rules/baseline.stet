// The plan that a search began with. Improve measures its gains against that, and may go back to it.
import ./arrange { each_with_another_machine, with_another_machine }
import ./block { Job }
import ./booking { book_each, booking_order }
import ./night { Night }
import ./plan { BlockId, Plan }
import ./score { best_gain, costs_no_frame, has_lost_no_frame }
import ./shot { Shot }

// One press of "More machines" on this block would get more frames ready, and cost no shot one.
pub spec fn wants_a_machine(plan: Plan, id: BlockId) -> Bool {
  with_another_machine(plan, id) is some(next)
    and Night(next).ready() > Night(plan).ready()
    and costs_no_frame(Night(plan), next)
}

// Booking this shot would get more frames ready, and leave no shot with fewer than in `original`.
pub spec fn wants_booking(original: Night, plan: Plan, shot: Shot) -> Bool {
  booked = book_each(plan, booking_order(shot))
  Night(booked).ready() > Night(plan).ready() and costs_no_frame(original, booked)
}

pub type Baseline { pub readonly plan: Plan, pub readonly night: Night }
  claim identical(@night, Night(@plan))

pub fn Baseline.new(plan: Plan) -> Baseline { Baseline { plan, night: Night(plan) } }

pub fn Baseline.is_beaten_by(self, plan: Plan) -> Bool { Night(plan).ready() > @night.ready() }

// Book for all of these jobs, or "More machines" on any one of their blocks.
pub type Press = book(List<Job>) | more_machines(List<Job>)

// The search may have spent room that a press on the first plan would have put to better use.
// Returns the plan after that press, if it has more frames ready than `reached`.
pub fn Baseline.go_back(self, reached: Plan, press: Press) -> Plan? {
  claim if result is some(next) {
    has_lost_no_frame(@night, next) and Night(next).ready() > Night(reached).ready()
  }

  // If the search has gained nothing, no press that gains a frame at no shot's cost is missed.
  claim if result is none and not @is_beaten_by(reached) {
    match press {
      :book(jobs) =>
        not @is_beaten_by(book_each(@plan, jobs))
          or not costs_no_frame(@night, book_each(@plan, jobs))
      :more_machines(jobs) => every id, block in @plan.blocks {
        not jobs.has(block.job) or not wants_a_machine(@plan, id)
      }
    }
  }

  changes: List<Plan> = match press {
    :book(jobs) => [book_each(@plan, jobs)]
    :more_machines(jobs) => each_with_another_machine(@plan, jobs)
  }

  best_gain(changes, reached, @night)
}
