// Checks that things are drawn where their numbers say.
import test_tabs { BrowserTab, css }
import ../rules/fixtures { block_for, wave_plan }
import ../visits { open_plan }

with test_tabs

// The left and right edges of one element, as whole percentages of the way across another.
fn edges(tab: BrowserTab, part: Str, whole: Str) -> (F64, F64) {
  (inner, outer) = (tab.bounding_box(part), tab.bounding_box(css(whole)))
  left = inner.x - outer.x
  ((100.0 * left / outer.width).round(), (100.0 * (left + inner.width) / outer.width).round())
}

test "a block, the ruler, the disk chart and the playhead agree about the time" {
  plan = wave_plan(1).with_block(1, block_for(0, :render(:water), 21, 23, 1))
  tab = open_plan(plan else panic("it's free"))
  expect edges(tab, css("#block-1"), "#calendar") == (25.0, 75.0)
  expect edges(tab, css(".hour", text: "23:00"), "#calendar").0 == 75.0
  expect edges(tab, css(".chart"), "#calendar") == (0.0, 100.0)
  tab.point_at("Time of night", tab.bounding_box(css(".chart")).width / 2.0, 20.0)
  tab.pointer_down()
  tab.pointer_up()
  expect tab.is_visible("At 22:00") and edges(tab, css(".future"), "#calendar").0 == 50.0
}

test "a shot's bar shows seven frames ready and nine simulated, out of twelve" {
  tab = open_plan(wave_plan(1, disk: 20))
  expect edges(tab, css(".bar .ready"), ".bar") == (0.0, 58.0)
  expect edges(tab, css(".bar .simulated"), ".bar") == (0.0, 75.0)
}
