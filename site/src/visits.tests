// Helpers for the page tests.
import json
import test_tabs { BrowserTab, css, open_blank_tab }
import ./rules/plan { Plan }

// Opens the page as someone who has saved this plan.
pub fn open_plan(plan: Plan) -> BrowserTab {
  tab = open_blank_tab()
  tab.store(:local, "plan", json.encode(plan))
  tab.visit("/")
  tab
}

// What a screen reader calls a block, which has its job, its hours and its machines.
pub fn block_label(tab: BrowserTab, id: Int) -> Text? {
  tab.attribute(css("#block-{id}"), "aria-label")
}
