// How work from before tonight shows across the page.
import test_tabs { css }
import ./rules/block { Block }
import ./rules/farm { at }
import ./rules/fixtures { begun_dam, begun_plan, block_for, evening_plan }
import ./visits { frames_done, jobs_column, open_plan, reopen_from_file }

with test_tabs

test "earlier work is counted and held with no blocks, after a reload or from a file too" {
  set_time_limit(120s)
  tab = open_plan(begun_plan())
  match each("as opened", "reloaded", "from a file") {
    "reloaded" => tab.reload()
    "from a file" => reopen_from_file(tab)
    else => {}
  }

  expect tab.texts(css(".total")) == ["8 of 30 frames"] and frames_done(tab) == ["20", "8", "12"]
  expect tab.texts(css(".head-start")) == ["8 from before tonight"]
  for label in ["Share", "Copy the morning report"] { tab.click(label) }
  expect (tab.copied() else "").contains("Dam: 8 of 30 (8 from before tonight).")
  expect tab.attribute(css(".area.shot-0"), "d") == "M420 0H420V120H660V0"
  for hour in [19, 23] {
    tab.type("Time of night", "{at(hour)}")
    expect tab.texts(css(".figures > *"))[3..] == ["8 frames ready", "120 GB on disk"]
    expect tab.texts(css(".holder")) == ["Dam holds 120 GB for water"]
  }
}

test "a render starts on earlier frames at once, with no simulation booked" {
  tab = open_plan(begun_plan(blocks: [block_for(0, :render(:water), 19, 23, 1)]))
  (working, starving) = (jobs_column(tab, 6), jobs_column(tab, 7))
  expect working == ["0 min", "4 h", "0 min"] and starving[1] == "0 min"
  expect frames_done(tab) == ["20", "20", "12"] and tab.texts(css(".total")) == ["12 of 30 frames"]

  // Water is named until 20:40, when it finishes the oldest frame.
  for (minute, holding) in [
    (at(19, minute: 19), "120 GB for water"),
    (at(19, minute: 20), "110 GB for water"),
    (at(20, minute: 19), "90 GB for water"),
    (at(20, minute: 20), "80 GB for water and foam"),
    (at(20, minute: 39), "80 GB for water and foam"),
    (at(20, minute: 40), "80 GB for foam"),
    (at(23), "80 GB for foam"),
  ] {
    tab.type("Time of night", "{minute}")
    expect tab.texts(css(".holder")) == ["Dam holds {holding}"]
  }
}

test "earlier files pause a simulation from the first minute" {
  blocks: List<Block> = [
    block_for(0, :simulation, 19, 23, 0),
    block_for(0, :render(:water), 19, 23, 1),
    block_for(0, :render(:foam), 19, 23, 2),
  ]
  tab = open_plan(evening_plan([begun_dam()], blocks: blocks, disk: 120))
  expect tab.texts(css(".full_disk h3")) == ["The disk fills at 19:00"]
  expect tab.has_text(css(".full_disk p"), "The space is held by Dam (up to 120 GB).")

  // 19:20 is minute 440.
  expect (tab.attribute(css("#block-0 .mark-working"), "d") else "").starts_with("M440 ")
  paused = jobs_column(tab, 8)
  expect paused[0] == "1 h 50 min" and frames_done(tab) == ["30", "20", "28"]
  expect tab.texts(css(".total")) == ["20 of 30 frames"]
}
