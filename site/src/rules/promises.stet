// The terms in which Improve's promises are stated. They're only for proofs, and are kept apart
// from the search so that they check it.
import ./arrange { with_another_machine }
import ./booking { book_each, booking_order }
import ./night { Night }
import ./plan { BlockId, Plan }
import ./shot { Shot }

pub spec fn has_lost_no_frame(original: Night, plan: Plan) -> Bool {
  every before in original.pipelines() {
    any after in Night(plan).pipelines() {
      after.shot.id == before.shot.id and after.ready() >= before.ready()
    }
  }
}

pub spec fn costs_no_frame(original: Night, plan: Plan) -> Bool {
  every before in original.pipelines() {
    every after in Night(plan).pipelines() {
      after.shot.id != before.shot.id or after.ready() >= before.ready()
    }
  }
}

pub spec fn has_gained_nothing(original: Night, plan: Plan) -> Bool {
  Night(plan).ready() <= original.ready()
}

// One press of "More machines" on this block would get more frames ready, and cost no shot one.
pub spec fn wants_a_machine(plan: Plan, id: BlockId) -> Bool {
  with_another_machine(plan, id) is some(next)
    and Night(next).ready() > Night(plan).ready()
    and costs_no_frame(Night(plan), next)
}

// Booking this shot would get more frames ready, and leave no shot with fewer than in `original`.
pub spec fn wants_booking(original: Night, plan: Plan, shot: Shot) -> Bool {
  booked = book_each(plan, booking_order(shot))
  Night(booked).ready() > Night(plan).ready() and costs_no_frame(original, booked)
}
