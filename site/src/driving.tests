// Steps that the page tests share.
import json
import test_tabs { BrowserTab, css, open_blank_tab, open_tab }
import ./rules/drawn_jobs { in_service }
import ./rules/job { Job }

pub fn open_job(job: Job) -> BrowserTab { open_stored(json.encode(job)) }

// The page, in a browser that has kept this text as its job.
pub fn open_stored(text: Str) -> BrowserTab {
  tab = open_blank_tab()
  tab.store(:local, "job", text)
  tab.visit("/")
  tab
}

// The page in another browser, with this text opened as a job's file.
pub fn open_file(text: Str) -> BrowserTab {
  tab = open_tab("/", browser: "another")
  tab.add_file("job.json", "application/json", text.bytes)
  tab.type(css("input[type=file]"), "job.json")
  tab
}

pub fn point_at_cell(tab: BrowserTab, column: Int, row: Int) {
  tab.point_at(css(".surface"), F64(column) + 0.5, F64(row) + 0.5)
}

// Drags through these cells, each given as its column and its row.
pub fn drag_over(tab: BrowserTab, path: [(Int, Int)]) {
  for index, (column, row) in path {
    point_at_cell(tab, column, row)
    if index == 0 { tab.pointer_down() }
  }

  tab.pointer_up()
}

pub fn enter(tab: BrowserTab, field: Str, text: Str) {
  tab.type(field, text)
  tab.press("enter")
}

// Puts these readings in the paste dialog, and says what kind they are.
pub fn offer(tab: BrowserTab, text: Str, kind: Str) {
  tab.click("Paste readings")
  tab.type("Readings", text)
  tab.click(kind)
}

// Takes the paste dialog's readings, enters the pressures and presses Auto-paint.
pub fn use_and_assess(
  tab: BrowserTab,
  yield_strength: Str = "359",
  operating_pressure: Str = "10",
) {
  tab.click("Use these readings")
  enter(tab, "Yield strength", yield_strength)
  enter(tab, "Operating pressure", operating_pressure)
  tab.click("Auto-paint")
}

// The page with these readings in its dialog, for a 400 mm pipe with a 10 mm wall and 50 mm
// columns.
pub fn offered(text: Str, kind: Str = "Pit depth") -> BrowserTab {
  tab = open_job(in_service([]))
  offer(tab, text, kind)
  tab
}

pub fn assessed(text: Str, kind: Str = "Pit depth") -> BrowserTab {
  tab = offered(text, kind)
  use_and_assess(tab)
  tab
}

// Opens the paste dialog to see which kinds of reading it starts with chosen, and shuts it again.
pub fn starting_kinds(tab: BrowserTab) -> List<Text> {
  tab.click("Paste readings")
  kinds: List<Text> = ["Wall thickness", "Pit depth"]
  chosen = kinds.filter(kind => tab.is_checked(kind))
  tab.click("Cancel")
  chosen
}
