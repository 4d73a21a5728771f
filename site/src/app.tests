import test_tabs { css, open_tab }

with test_tabs

test "the first visit shows a night that's already booked" {
  tab = open_tab("/")
  expect tab.count(css(".block")) == 10
  expect tab.is_visible("Whale breach spray render, 01:00 to 09:00, 3 machines")
}
