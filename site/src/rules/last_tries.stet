// The second stage of a search. The climb books one job at a time, so it misses a shot whose
// simulation alone would fill the disk. A last try books a shot's jobs together.
import ./arrange { each_with_another_machine, with_another_machine }
import ./baseline { Baseline }
import ./block { Job }
import ./booking { book_each, booking_order, is_unbooked }
import ./night { Night }
import ./plan { Plan }
import ./promises { has_gained_nothing, has_lost_no_frame, wants_a_machine, wants_booking }
import ./score { best_gain }
import ./shot { Shot }

// A try is made on the plan that the search has reached, or on the one that it began with.
type Base = reached | baseline

data LastTry { base: Base, jobs: List<Job> }

fn whole_try(shot: Shot, base: Base) -> LastTry { LastTry { base, jobs: booking_order(shot) } }

// `waiting` has the tries that have yet to be made.
pub type LastTries { waiting: List<LastTry> }

// Each is tried first with only the jobs that the review needs.
pub fn LastTries.new(plan: Plan, baseline: Baseline) -> LastTries {
  claim every shot in plan.shots { result.waiting.has(whole_try(shot, :reached)) }
  claim every shot in baseline.plan.shots { result.waiting.has(whole_try(shot, :baseline)) }
  claim every _, block in plan.blocks {
    any it in result.waiting { it.base == :reached and it.jobs.has(block.job) }
  }

  whole = plan.shots.map(shot => whole_try(shot, :reached))
    + baseline.plan.shots.map(shot => whole_try(shot, :baseline))
  needed =
    whole.map(it => LastTry { ..it, jobs: it.jobs.filter(job => not plan.can_come_later(job)) })
  LastTries { waiting: needed + whole.filter(it => not needed.has(it)) }
}

pub fn LastTries.is_over(self) -> Bool { @waiting.is_empty() }

// A try that has been made has left nothing to gain.
pub spec fn LastTries.has_missed_nothing(self, plan: Plan, baseline: Baseline) -> Bool {
  @has_missed_no_machine(plan)
    and @has_missed_no_shot(:reached, plan, baseline)
    and (not has_gained_nothing(baseline.night, plan)
      or @has_missed_no_shot(:baseline, baseline.plan, baseline))
}

spec fn LastTries.has_missed_no_machine(self, plan: Plan) -> Bool {
  every id, block in plan.blocks {
    not wants_a_machine(plan, id)
      or any it in @waiting { it.base == :reached and it.jobs.has(block.job) }
  }
}

spec fn LastTries.has_missed_no_shot(self, base: Base, plan: Plan, baseline: Baseline) -> Bool {
  every shot in plan.shots {
    @waiting.has(whole_try(shot, base)) or not wants_booking(baseline.night, plan, shot)
  }
}

// Makes the next try. Returns a plan with more frames ready, if it finds one. That may open the way
// to another, so the tries then start over. The climb doesn't, since that can double the search's
// time.
pub fn LastTries.try_next(edit self, plan: Plan, baseline: Baseline) -> Plan? {
  proved require not @is_over()
  proved require @has_missed_nothing(plan, baseline) and has_lost_no_frame(baseline.night, plan)
  claim if result is some(next) {
    has_lost_no_frame(baseline.night, next) and Night(next).ready() > Night(plan).ready()
  }

  claim @has_missed_nothing(result else plan, baseline)

  LastTry { base, jobs } = @waiting.remove(0)
  gain = match base {
    :reached => best_gain(presses_for(plan, jobs), plan, baseline.night)
    :baseline => baseline.go_back(plan, :book(jobs))
  }

  if gain is some(next) {
    self = LastTries(next, baseline)
    return next
  }

  // `presses_for` has tried "More machines" on each block that this try stood for.
  prove @has_missed_no_machine(plan)
  none
}

// Book for all of these jobs, Book for any one of them, or "More machines" on one of their blocks.
fn presses_for(plan: Plan, jobs: [Job]) -> List<Plan> {
  claim any press in result { identical(press, book_each(plan, jobs)) }
  claim every id, block in plan.blocks {
    if jobs.has(block.job) and with_another_machine(plan, id) is some(next) {
      any press in result { identical(press, next) }
    }
  }

  var presses: List<Plan> = [book_each(plan, jobs)]
  presses += jobs.filter(job => is_unbooked(plan, job)).filter_map(job => booking.book(plan, job))
  presses += each_with_another_machine(plan, jobs)
  presses
}
