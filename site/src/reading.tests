// How the page tests read back what the page shows.
import test_tabs { BrowserTab, css }

pub fn path_of(tab: BrowserTab, selector: Str) -> Text { tab.attribute(css(selector), "d") else "" }

// Each row of a table, with bars between its cells.
pub fn rows_of(tab: BrowserTab, selector: Str) -> List<Text> {
  cells = tab.texts(css("{selector} tbody tr > *"))
  cells.chunks(tab.count(css("{selector} thead th"))).list().map(row => row.join(" | "))
}

pub fn column_of(tab: BrowserTab, selector: Str, heading: Str) -> List<Text> {
  at = tab.texts(css("{selector} thead th")).find(heading) else panic("no column has that heading")
  tab.texts(css("{selector} tbody tr > :nth-child({at + 1})"))
}

// Each group's cells under these headings.
fn group_cells(tab: BrowserTab, headings: [Text]) -> List<List<Text>> {
  columns = headings.map(heading => column_of(tab, ".groups", heading))
  List.filled_by(columns[0].size, row => columns.map(column => column[row]))
}

pub fn ratings(tab: BrowserTab) -> List<Text> {
  group_cells(tab, ["Safe pressure", "Verdict"]).map(cells => cells.join(" "))
}

pub fn figures(tab: BrowserTab) -> List<Text> {
  group_cells(tab, ["Thinnest", "Loss", "Safe pressure", "Verdict"]).map(cells => cells.join(" | "))
}

pub fn sleeve_positions(tab: BrowserTab) -> List<Text> { column_of(tab, ".sleeves", "Position") }

// The lowest safe pressure of all the groups, and then of those that no sleeve covers.
pub fn totals(tab: BrowserTab) -> List<Text> { tab.texts(css(".lowest dd")) }

pub fn points(tab: BrowserTab) -> List<Text> { tab.texts(css(".points .badge + span")) }
pub fn serious_points(tab: BrowserTab) -> List<Text> { tab.texts(css(".points .badge + .danger")) }

pub fn says_wall_is_unmeasured(tab: BrowserTab) -> Bool {
  points(tab).has(
    "The wall thickness wasn't measured, since the readings are pit depths. Check it at each sleeve's ends before welding."
  )
}

// The stretches that the last point says to measure again.
pub fn stretches(tab: BrowserTab) -> List<Text> { tab.texts(css(".stretches li")) }

pub fn pressure_settings(tab: BrowserTab) -> List<Text> {
  ["Yield strength", "Operating pressure", "Safety factor"].map(field => tab.value(field))
}

// What the paste dialog says of the readings.
pub fn preview(tab: BrowserTab) -> List<Text> { tab.texts(css(".preview p")) }

// The paste dialog's warning and the point for review, for this diameter on a 10 mm wall.
pub fn check_the_pipe(diameter: Str) -> Text {
  "The outside diameter, {diameter} mm, is less than 8 times the nominal wall, 10 mm. Check both, and their unit."
}
