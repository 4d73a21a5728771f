import test_tabs { css }
import ../rules/fixtures { small_shot, wave_plan }
import ../rules/shot { FrameMinutes, Pass, Shot }
import ../visits { alerts, expect_saved, open_plan }

with test_tabs

// These are written out again, apart from the code's own, so that they check it.
data ExpectedRange { label: Text, least: Int, most: Int, unit: Text }

fn expected_ranges(opener: Str) -> List<ExpectedRange> {
  if opener == "Farm" {
    return [
      ExpectedRange { label: "Machines", least: 1, most: 64, unit: "machines" },
      ExpectedRange {
        label: "Disk, in gigabytes",
        least: 1,
        most: 1_000_000,
        unit: "whole gigabytes",
      },
    ]
  }

  minutes = Pass.all.map(pass => "{pass.label}") + ["Minutes to simulate a frame"]
  counts = Pass.all.map(pass => "{pass.label} rendered") + ["Simulated"]
  minutes.map(label => ExpectedRange { label, least: 1, most: 600, unit: "whole minutes" })
    + counts.map(label => ExpectedRange { label, least: 0, most: 9999, unit: "frames" })
    + [
      ExpectedRange { label: "Frames", least: 1, most: 9999, unit: "frames" },
      ExpectedRange {
        label: "Gigabytes for a frame",
        least: 1,
        most: 1_000_000,
        unit: "whole gigabytes",
      },
    ]
}

test "every number in a dialog is refused with its range, and both ends of that range will do" {
  set_time_limit(300s)
  opener = each("Farm", "Edit Wave")
  renders = Map.of(Pass.all, pass => (pass, FrameMinutes(5)))
  plan = wave_plan(1).with_shot(Shot { ..small_shot(0, "Wave"), renders })
  tab = open_plan(plan)
  tab.click(opener)
  fields = expected_ranges(opener)
  expect tab.count(css("dialog [inputmode=numeric]")) == fields.size
  for ExpectedRange { label, least, most, unit } in fields {
    for typed in ["{least - 1}", "{most + 1}", "1.5"] {
      tab.type(label, typed)
      tab.click("Save")
      expect alerts(tab) == ["Enter {least} to {most.with_commas()} {unit}."]
      expect tab.is_focused(label)
      expect_saved(tab, plan)
    }

    for typed in ["{least}", most.with_commas()] {
      tab.type(label, typed)
      expect tab.count(css("dialog input:invalid")) == 0
        and tab.count(css("dialog .danger[role=alert]")) == 0
    }
  }
}

test "of two wrong numbers, the first is named and gets the focus, at each press of Save" {
  tab = open_plan(wave_plan(1))
  tab.click("Farm")
  tab.type("Disk, in gigabytes", "0")
  tab.type("Machines", "0")
  for _ in 0..2 {
    tab.click("Save")
    expect tab.is_visible("Enter 1 to 64 machines.") and tab.is_focused("Machines")
  }

  tab.type("Machines", "8")
  tab.press("enter")
  expect alerts(tab) == ["Enter 1 to 1,000,000 whole gigabytes."]
  expect tab.is_focused("Disk, in gigabytes")
}
