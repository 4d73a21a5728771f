import test_tabs { css, wait }
import ../rules/fixtures { begun_plan, reef, reef_plan, wave_plan }
import ../visits { open_plan }

with test_tabs

test "a shot plays its seven ready frames, then two that are only simulated, and then nothing" {
  tab = open_plan(wave_plan(1, disk: 20))
  tab.click("Watch")
  wait(20ms)
  for frame in 1..=12 {
    expect tab.is_visible("Frame {frame} of 12")
    expect tab.is_visible(css("svg.rendered")) == (frame <= 7)
    expect tab.is_visible("Not fully rendered") == (frame is 8 | 9)
    expect tab.is_visible("Not simulated") == (frame > 9)
    wait(1s / 24)
  }

  tab.click("Freeze")
  wait(200ms)
  expect tab.is_visible("Frame 1 of 12")
}

test "a shot plays the frames from before tonight" {
  tab = open_plan(begun_plan())
  tab.click("Watch")
  wait(20ms)
  for frame in 1..=21 {
    expect tab.is_visible("Frame {frame} of 30")
    expect tab.is_visible(css("svg.rendered")) == (frame <= 8)
    expect tab.is_visible("Not simulated") == (frame > 20)
    wait(1s / 24)
  }
}

test "a shot plays the frames whose mist can come later" {
  tab = open_plan(reef_plan(shot: reef(later: [:mist])))
  tab.click("Watch")
  wait(20ms)
  for frame in 1..=12 {
    expect tab.is_visible("Frame {frame} of 12") and tab.is_visible(css("svg.rendered"))
    wait(1s / 24)
  }
}
