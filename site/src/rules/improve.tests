import ./arrange { with_another_machine }
import ./block { Job }
import ./booking { book_each, booking_order }
import ./climb { turns }
import ./farm { Farm, Gigabytes, at }
import ./fixtures {
  block_for, contested_plan, evening_plan, fresh_begun_or_ticked, half_booked_plan, numbered_plan,
  patchwork_plan, reef, reef_plan, short_of_mist, small_shot, with_earlier_work, with_ticks,
}
import ./night { Night }
import ./plan { jobs_of }
import ./problems { problems_of }
import ./shot { FrameMinutes, Frames, Name, Pass, Shot, ShotId }

test "no step of a search leaves a shot with fewer frames than it began with" (seed: u32) {
  set_time_limit(120s)
  plan = fresh_begun_or_ticked(patchwork_plan(seed), seed)
  original = Night(plan)
  var search = Search(plan)
  for _ in turns(plan) {
    if not search.advance() { continue }
    night = Night(search.plan)
    for shot in plan.shots {
      expect night.pipeline(shot.id).ready() >= original.pipeline(shot.id).ready()
    }
  }
}

// The plan that a search has when it's over.
fn searched(plan: Plan) -> Plan {
  var search = Search(plan)
  while not search.is_over() { _ = search.advance() }
  search.plan
}

fn ready_frames(plan: Plan) -> List<Int> { Night(plan).pipelines().map(it => it.ready()) }

fn gains_at_no_cost(before: [Int], after: [Int]) -> Bool {
  after.sum() > before.sum()
    and List.filled_by(after.size, i => after[i] - before[i]).all(it => it >= 0)
}

// It goes by the warnings that the page shows.
fn unbooked_jobs(plan: Plan) -> List<Job> {
  problems_of(plan, Night(plan)).filter(it => it.kind == :unbooked).filter_map(it => it.job)
}

// The warnings and the search share `is_unbooked`, so this decides for itself.
fn needs_a_block(plan: Plan, shot: Shot, job: Job) -> Bool {
  job.step.done_earlier(shot) < shot.frames and plan.machine_minutes(job) == 0
}

// Presses the shot's Book buttons as the lead would.
fn booked_by_hand(plan: Plan, shot: Shot) -> Plan {
  var booked = plan
  for kind in 0..3 {
    for job in jobs_of(shot) {
      its_kind = match job.step {
        :simulation => 0
        :render(pass) => if shot.later.has(pass) { 2 } else { 1 }
      }

      if its_kind != kind or not needs_a_block(plan, shot, job) { continue }
      if booking.book(booked, job) is some(next) { booked = next }
    }
  }

  booked
}

test "the search books a shot just as the lead would" (seed: u32) {
  set_time_limit(120s)
  plan = fresh_begun_or_ticked(half_booked_plan(seed), seed)
  buttons = unbooked_jobs(plan)
  for shot in plan.shots {
    expect jobs_of(shot).all(job => buttons.has(job) == needs_a_block(plan, shot, job))
    expect book_each(plan, booking_order(shot)) == booked_by_hand(plan, shot)
  }
}

fn expect_nothing_left_to_gain(plan: Plan) {
  (at_first, found) = (ready_frames(plan), searched(plan))

  // The page keeps the search's plan only if it has gained a frame.
  has_gained = ready_frames(found).sum() > at_first.sum()
  expect not has_gained or gains_at_no_cost(at_first, ready_frames(found))
  kept = if has_gained { found } else { plan }
  for id, _ in kept.blocks {
    pressed = with_another_machine(kept, id) else continue
    expect not gains_at_no_cost(ready_frames(kept), ready_frames(pressed))
  }

  for shot in kept.shots {
    booked = ready_frames(booked_by_hand(kept, shot))
    expect booked.sum() <= ready_frames(kept).sum() or not gains_at_no_cost(at_first, booked)
  }
}

test "when a search is over, neither More machines nor booking a shot gains frames at no cost" (
  seed: u32,
) {
  set_time_limit(300s)
  drawn = each(contested_plan(seed), half_booked_plan(seed))
  expect_nothing_left_to_gain(
    [drawn, with_earlier_work(drawn, seed), with_ticks(drawn, seed)][seed % 3]
  )
}

fn jobs_that_are_ticked(plan: Plan, is_ticked: Bool) -> List<Job> {
  plan.shots.flat_map(shot => {
    jobs_of(shot).filter(job => (job.step is :render(pass) and shot.later.has(pass)) == is_ticked)
  })
}

test "a ticked render isn't given a machine that a job which the review needs could gain with" (
  seed: u32,
) {
  set_time_limit(300s)
  plan = with_ticks(contested_plan(seed), seed)
  (needed, ticked) = (jobs_that_are_ticked(plan, false), jobs_that_are_ticked(plan, true))
  var search = Search(plan)
  while not search.is_over() and not ticked.is_empty() {
    before = copy search.plan
    if not search.advance() { continue }
    if ticked.all(job => search.plan.machine_minutes(job) <= before.machine_minutes(job)) {
      continue
    }

    presses = before.blocks
      .filter((_, block) => needed.has(block.job))
      .keys()
      .filter_map(id => with_another_machine(before, id))
    bookings = needed
      .filter(job => before.blocks_for(job).is_empty())
      .filter_map(job => booking.book(before, job))
    for other in presses + bookings {
      expect not gains_at_no_cost(ready_frames(before), ready_frames(other))
    }
  }
}

test "a small gain elsewhere doesn't hide what the free machine could have got" {
  // Wake's water ends one frame too soon.
  wake = Shot { ..small_shot(1, "Wake", frames: 4), frame_size: 2 }
  water = block_for(1, :render(:water), 19, 21, 5)
  blocks = short_of_mist().blocks.values() + [block_for(1, :simulation, 19, 23, 4), water]
  plan = evening_plan(short_of_mist().shots + [wake], blocks: blocks, machines: 6)
  expect ready_frames(plan) == [3, 3] and ready_frames(searched(plan)) == [6, 4]
}

test "a ticked render gets the free machine if it's the disk that keeps frames from being ready" {
  plan = reef_plan(shot: reef(later: [:mist]), disk: 8).without_block(2)
  expect ready_frames(plan) == [4] and ready_frames(searched(plan)) == [12]
}

test "a shot's ticked render is booked with it if its frames would otherwise fill the disk" {
  top = Shot { ..small_shot(0, "Reef"), frame_size: 2 }
  wake = usual_shot(1, "Wake", 12, 10, 10, [(:water, 20), (:mist, 20)])
  plan = booked_by_hand(evening_plan([top, wake], machines: 10, disk: 40), top)
  expect ready_frames(searched(plan)) == [12, 12]
}

test "a shot's ticked render isn't booked with it if the review's jobs can use the machines" {
  top = Shot { ..small_shot(0, "Reef"), sim_minutes: 5 }
  wake = usual_shot(1, "Wake", 12, 10, 2, [(:water, 20), (:mist, 40)])
  improved = searched(booked_by_hand(evening_plan([top, wake], machines: 6, disk: 90), top))
  expect ready_frames(improved) == [12, 12]
  expect unbooked_jobs(improved) == [Job { shot: 1, step: :render(:mist) }]
}

test "once a shot has been booked, a single press of Book isn't missed" {
  // Booking the second shot leaves one gap. The third has two earlier frames to render there, but
  // booking all of it would give that gap to its simulation.
  plan = with_earlier_work(half_booked_plan(436), 436)
  expect ready_frames(plan) == [0, 0, 2] and ready_frames(searched(plan)) == [0, 8, 4]
}

// Every render but water is ticked.
fn usual_shot(
  id: ShotId,
  name: Name,
  frames: Frames,
  sim_minutes: FrameMinutes,
  frame_size: Gigabytes,
  minutes: [(Pass, FrameMinutes)],
) -> Shot {
  renders = Map.of(minutes, it => it)
  later = Set.of(renders.keys().filter(pass => pass != :water))
  Shot { id, name, frames, sim_minutes, frame_size, renders, later }
}

fn usual_night(disk: Gigabytes, has_ticks: Bool) -> Plan {
  ticked = [
    usual_shot(0, "Hull", 140, 8, 22, [(:water, 45), (:foam, 20), (:spray, 25)]),
    usual_shot(1, "Wake", 96, 4, 9, [(:water, 30), (:foam, 12)]),
    usual_shot(2, "Reef", 72, 6, 14, [(:water, 50), (:mist, 18)]),
    usual_shot(3, "Pool", 48, 2, 3, [(:water, 15)]),
    usual_shot(4, "Swell", 200, 3, 6, [(:water, 22), (:foam, 9)]),
  ]
  shots = ticked.map(shot => if has_ticks { shot } else { Shot { ..shot, later: Set() } })
  numbered_plan(Farm { machines: 40, disk, opens: at(19), review: at(9) }, shots, [])
}

test "a usual night's longest shot is booked, with ticks or without" {
  set_time_limit(300s)
  (disk, has_ticks, least) = each((2000, true, 465), (2000, false, 465), (20_000, true, 515))
  expect ready_frames(searched(usual_night(disk, has_ticks))).sum() >= least
}
