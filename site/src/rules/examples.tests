import ./improve { Search }
import ./night { Night }

fn missing_frames(plan: Plan) -> Int {
  night = Night(plan)
  night.frames() - night.ready()
}

test "each example starts short of frames, and the search can mend it" {
  set_time_limit(120s)
  var search = Search(each(Example.busy, Example.hero, Example.cramped).plan())
  var missing = missing_frames(search.plan)
  expect missing > 0

  while missing > 0 and not search.is_over() {
    if not search.advance() { continue }
    expect missing_frames(search.plan) <= missing
    missing = missing_frames(search.plan)
  }

  expect missing == 0
}
