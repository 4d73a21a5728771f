// What the shot's dialog and the farm's have in common.
import test_tabs { css }
import ../rules/examples { Example }
import ../rules/fixtures { wave_plan }
import ../visits { alerts, block_label, expect_saved, open_plan, store_plan }

with test_tabs

test "no dialog takes back what another tab changed while it was open" {
  set_time_limit(120s)
  (opener, button) = each(("Farm", "Save"), ("Edit Wave", "Save"), ("Edit Wave", "Remove shot"))

  theirs = each(Example.busy.plan(), Example.empty.plan())
  tab = open_plan(wave_plan(1))
  tab.click(opener)
  store_plan(tab, theirs)
  tab.click(button)
  expect_saved(tab, theirs)
  expect tab.has_text(css("dialog [role=alert]"), "has been changed in another tab")
}

test "a dialog still saves if another tab changed something else" {
  set_time_limit(120s)
  (opener, field, total) =
    each(("Farm", "Disk, in gigabytes", "0 of 12 frames"), ("Edit Wave", "Frames", "9 of 9 frames"))

  tab = open_plan(wave_plan(1))
  tab.click(opener)
  tab.type(field, "9")
  store_plan(tab, wave_plan(3))
  tab.click("Save")
  expect tab.texts(css(".total")) == [total]
  expect block_label(tab, 1) == "Wave water render, 20:00 to 00:00, 3 machines"
}

test "a refused number isn't shown again in the next dialog that's opened" {
  tab = open_plan(wave_plan(1))
  tab.click("Farm")
  tab.type("Machines", "0")
  tab.click("Save")
  expect alerts(tab) == ["Enter 1 to 64 machines."]
  tab.click("Cancel")
  opener = each("Farm", "Edit Wave")
  always(() => alerts(tab).is_empty(), () => tab.click(opener))
}
