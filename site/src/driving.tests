// Steps that the page tests share.
import json
import test_tabs { BrowserTab, css, open_blank_tab, open_tab }
import ./rules/job { Job }

pub fn open_job(job: Job) -> BrowserTab {
  tab = open_blank_tab()
  tab.store(:local, "job", json.encode(job))
  tab.visit("/")
  tab
}

pub fn open_file(text: Str) -> BrowserTab {
  tab = open_tab("/", browser: "another")
  tab.add_file("job.json", "application/json", text.bytes)
  tab.type(css("input[type=file]"), "job.json")
  tab
}

pub fn point_at_cell(tab: BrowserTab, column: Int, row: Int) {
  tab.point_at(css(".surface"), F64(column) + 0.5, F64(row) + 0.5)
}

// Drags through these cells, each given as its column and its row.
pub fn drag_over(tab: BrowserTab, path: [(Int, Int)]) {
  for index, (column, row) in path {
    point_at_cell(tab, column, row)
    if index == 0 { tab.pointer_down() }
  }

  tab.pointer_up()
}

pub fn enter(tab: BrowserTab, field: Str, text: Str) {
  tab.type(field, text)
  tab.press("enter")
}
