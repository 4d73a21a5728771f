// Helpers for the page tests.
import json
import test_tabs { BrowserTab, becomes_true, css, open_blank_tab }
import ./rules/plan { Plan }

// Opens the page as someone who has saved this plan. `touch_screen` is a width and a height.
pub fn open_plan(plan: Plan, touch_screen: (Int, Int)? = none) -> BrowserTab {
  tab = open_blank_tab()
  if touch_screen is some((width, height)) {
    tab.add_touch_screen()
    tab.resize(width, height)
  }

  store_plan(tab, plan)
  tab.visit("/")
  tab
}

// A page that's open hears this as another tab's change.
pub fn store_plan(tab: BrowserTab, plan: Plan) { tab.store(:local, "plan", json.encode(plan)) }

fn saved_text(tab: BrowserTab) -> Text { tab.stored(:local, "plan") else "" }

pub fn saved_plan(tab: BrowserTab) -> Plan { json.decode<Plan>(saved_text(tab)) }

// It compares the text, since `==` on plans would overlook the order of their renders and blocks.
pub fn expect_saved(tab: BrowserTab, plan: Plan) { expect saved_text(tab) == json.encode(plan) }

// Gives the Open button a file that has these contents.
pub fn open_file(tab: BrowserTab, contents: [u8]) {
  tab.add_file("night.json", "application/json", contents)
  tab.type(css("input[type=file]"), "night.json")
}

// Downloads the plan, replaces it with an example, and opens the download.
pub fn reopen_from_file(tab: BrowserTab) {
  for label in ["Share", "Download the plan", "Examples", "An empty farm"] { tab.click(label) }
  open_file(tab, tab.downloads()[0].body)
}

// Presses Improve, and waits until it ends by itself.
pub fn run_improve(tab: BrowserTab, within: Duration = 20s) {
  tab.click("Improve the plan")
  expect becomes_true(within, () => not tab.is_visible("Stop improving"))
}

// A column of the jobs table, counting from 1.
pub fn jobs_column(tab: BrowserTab, number: Int) -> List<Text> {
  cells = tab.texts(css(".jobs tbody :is(td, th)")).filter(cell => not cell.is_empty())
  cells.chunks(8).map(row => row[number - 1])
}

pub fn frames_done(tab: BrowserTab) -> List<Text> { jobs_column(tab, 4) }

// What a screen reader calls a block, which has its job, its hours and its machines.
pub fn block_label(tab: BrowserTab, id: Int) -> Text? {
  tab.attribute(css("#block-{id}"), "aria-label")
}

// The notices that are showing. Each one's button to close it is left out.
pub fn notices(tab: BrowserTab) -> List<Text> {
  tab.texts(css("[data-kind]")).map(it => it.replace(" ×", ""))
}

pub fn alerts(tab: BrowserTab) -> List<Text> { tab.texts(css("dialog [role=alert]")) }
