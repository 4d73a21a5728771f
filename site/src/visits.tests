// Helpers for the page tests.
import json
import test_tabs { BrowserTab, css, open_blank_tab }
import ./rules/plan { Plan }

// Opens the page as someone who has saved this plan.
pub fn open_plan(plan: Plan) -> BrowserTab {
  tab = open_blank_tab()
  tab.store(:local, "plan", json.encode(plan))
  tab.visit("/")
  tab
}

// A column of the jobs table, counting from 1.
pub fn jobs_column(tab: BrowserTab, number: Int) -> List<Text> {
  cells = tab.texts(css(".jobs tbody :is(td, th)")).filter(cell => not cell.is_empty())
  cells.chunks(8).map(row => row[number - 1])
}

pub fn frames_done(tab: BrowserTab) -> List<Text> { jobs_column(tab, 4) }

// What a screen reader calls a block, which has its job, its hours and its machines.
pub fn block_label(tab: BrowserTab, id: Int) -> Text? {
  tab.attribute(css("#block-{id}"), "aria-label")
}
