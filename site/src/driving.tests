// Steps that the page tests share.
import json
import test_tabs { BrowserTab, css, open_blank_tab }
import ./rules/job { Job }

pub fn open_job(job: Job) -> BrowserTab {
  tab = open_blank_tab()
  tab.store(:local, "job", json.encode(job))
  tab.visit("/")
  tab
}

pub fn point_at_cell(tab: BrowserTab, column: Int, row: Int) {
  tab.point_at(css(".surface"), F64(column) + 0.5, F64(row) + 0.5)
}

// Drags through these cells, each given as its column and its row.
pub fn drag_over(tab: BrowserTab, path: [(Int, Int)]) {
  for index, (column, row) in path {
    point_at_cell(tab, column, row)
    if index == 0 { tab.pointer_down() }
  }

  tab.pointer_up()
}

pub fn path_of(tab: BrowserTab, selector: Str) -> Text { tab.attribute(css(selector), "d") else "" }
