// Digs that are pasted as pit depths, from the dialog to the sheet.
import test_tabs { BrowserTab, css, open_blank_tab }
import ./driving { drag_over, enter, open_file, open_job }
import ./reading { figures, points, preview, rows_of, serious_points }
import ./rules/drawn_jobs { in_service }

with test_tabs

// Four lines of 40 values, with these five from the ninth value of the third.
fn sheet_of(five: Str, elsewhere: Str) -> Text {
  var lines = List.filled(4, List.filled(40, Text(elsewhere)))
  for step, value in five.words().list() { lines[2][8 + step] = value }
  lines.map(line => line.join("\t")).join("\n")
}

fn depths(deepest: Str = "5") -> Text { sheet_of("1.5 4 {deepest} 4 1.5", "0") }
fn thicknesses() -> Text { sheet_of("8.5 6 5 6 8.5", "10") }

fn offer(tab: BrowserTab, text: Str, kind: Str) {
  tab.click("Paste readings")
  tab.type("Readings", text)
  tab.click(kind)
}

// The pipe is 400 mm across with a 10 mm wall, and its columns are 50 mm long.
fn offered(text: Str, kind: Str = "Pit depth") -> BrowserTab {
  tab = open_job(in_service([]))
  offer(tab, text, kind)
  tab
}

fn assess(tab: BrowserTab, yield_strength: Str = "359", operating_pressure: Str = "10") {
  tab.click("Use these readings")
  enter(tab, "Yield strength", yield_strength)
  enter(tab, "Operating pressure", operating_pressure)
  tab.click("Auto-paint")
}

fn assessed(text: Str, kind: Str = "Pit depth") -> BrowserTab {
  tab = offered(text, kind)
  assess(tab)
  tab
}

const as_pasted = "5 mm | 50% | 10.98 MPa | Passes"

fn starts_at(tab: BrowserTab) -> List<Text> {
  tab.click("Paste readings")
  kinds: List<Text> = ["Wall thickness", "Pit depth"]
  chosen = kinds.filter(kind => tab.is_checked(kind))
  tab.click("Cancel")
  chosen
}

test "depths give the group, the CSV and the sleeve of the wall readings that they stand for" {
  tab = if each(true, false) { offered(depths()) } else { offered(thicknesses(), "Wall thickness") }
  expect tab.count(css("dialog .warning")) == 0
  assess(tab)
  tab.click("Sleeve G1")
  expect rows_of(tab, ".groups")
    == ["G1 | 400 to 650 mm | 250 mm | 6:00 to 9:00 | 1 | {as_pasted} | S1"]
  expect rows_of(tab, ".sleeves")
    == ["S1 | 750 mm | 150 to 900 mm | G1 | 250 / 250 mm | None painted"]
  expect serious_points(tab) == []
  tab.click("More")
  tab.click("Download profiles as CSV")
  expect tab.downloads()[0].text().lines() == [
    "group,from_mm,to_mm,thinnest_mm,certainty,doubtful_mm",
    "G1,400,450,8.5,measured,",
    "G1,450,500,6,measured,",
    "G1,500,550,5,measured,",
    "G1,550,600,6,measured,",
    "G1,600,650,8.5,measured,",
  ]
}

test "a depth that equals the wall is a hole" {
  expect figures(assessed(depths(deepest: "10"))) == ["0 mm | 100% | No figure | Fails"]
}

test "a depth that's negative or deeper than the wall is refused, with its place" {
  (depth, reason) = each(
    ("10.1", "is deeper than the nominal wall."),
    ("-0.5", "isn't a depth of 0 or more. Write - if it's missing."),
  )
  tab = offered(depths(deepest: depth))
  expect preview(tab) == ["Line 3, value 11: “{depth}” {reason}"]
  expect tab.is_disabled("Use these readings")
}

test "depths are taken from the dialog's nominal wall" {
  tab = offered(depths(deepest: "10.1"))
  tab.type("Nominal wall", "")
  expect preview(tab)
    == ["Enter a nominal wall above 0, with up to three digits after a decimal point."]
  tab.type("Nominal wall", "12")
  expect preview(tab) == [
    "40 along × 4 around, 0 missing",
    "The deepest pit is 10.1 mm, which leaves 1.9 mm of wall.",
  ]
  assess(tab)
  expect figures(tab) == ["1.9 mm | 85% | No figure | Fails"]
}

test "empty cells between the pits are missing readings, and the preview says so" {
  tab = offered(sheet_of("1.5 4 5 4 1.5", ""))
  expect preview(tab)[0] == "40 along × 4 around, 155 missing"
  expect tab.is_visible(
    "An empty cell is a missing reading, and isn't taken for sound wall. Write 0 wherever the crew found no pit."
  )
  assess(tab)
  expect figures(tab) == ["≤ 5 mm | ≥ 50% | ≤ 10.98 MPa | Unproven"]
}

test "depths can be in inches, and choosing the unit keeps the kind" {
  sound = "0 ".repeat(9) + "\n"
  tab = offered("{sound}{sound}0 0 0 0.075 0.175 0.125 0 0 0\n{sound}")
  tab.type("Unit", "inches")
  tab.type("Outside diameter", "24")
  tab.type("Nominal wall", "0.375")
  tab.type("Column length", "2")
  assess(tab, yield_strength: "52,000", operating_pressure: "1,000")
  expect figures(tab) == ["0.2 in | 47% | 1132 psi | Passes"]
}

test "the dialog starts at the job's kind, which follows Undo and Redo" {
  set_time_limit(120s)
  tab = offered(depths())
  tab.click("Use these readings")
  expect starts_at(tab) == ["Pit depth"]
  tab.click("Undo")
  expect starts_at(tab) == ["Wall thickness"]
  tab.click("Redo")
  expect starts_at(tab) == ["Pit depth"]
  for control in ["More", "Open the example", "Replace it"] { tab.click(control) }
  expect starts_at(tab) == ["Wall thickness"]
}

const at_8_mm = "3 mm | 63% | 7.39 MPa | Fails"

test "the wall left moves with the nominal wall, in one Undo step" {
  tab = assessed(depths())
  enter(tab, "Nominal wall", "8")
  expect figures(tab) == [at_8_mm]
  tab.click("Undo")
  expect figures(tab) == [as_pasted] and tab.value("Nominal wall") == "10"
}

test "in a job of wall thickness, the readings stay as the nominal wall changes" {
  tab = assessed(thicknesses(), "Wall thickness")
  enter(tab, "Nominal wall", "8")
  expect figures(tab) == ["5 mm | 38% | 9.99 MPa | Fails"]
}

test "the nominal wall can come down to the deepest pit, and no further" {
  tab = assessed(depths())
  before = tab.stored(:local, "job")
  enter(tab, "Nominal wall", "4.9")
  expect tab.is_visible(
    "Nominal wall: “4.9” wasn't used. Enter at least 5 mm, the depth of the deepest pit."
  )
  expect tab.value("Nominal wall") == "10" and tab.stored(:local, "job") == before
  enter(tab, "Nominal wall", "5")
  expect figures(tab) == ["0 mm | 100% | No figure | Fails"]
}

test "a correction is the wall left, and its depth is kept from then on" {
  set_time_limit(120s)
  tab = assessed(depths())
  tab.click("Inspect")
  drag_over(tab, [(10, 2)])
  expect tab.is_visible("Enter the wall left, and not the depth.")
  enter(tab, "500 to 550 mm at 6:00", "4")
  expect figures(tab)[0].starts_with("4 mm | 60% |")
  enter(tab, "Nominal wall", "12")
  expect figures(tab) == ["6 mm | 50% | 14.07 MPa | Passes"]
}

const unmeasured = "The wall thickness wasn't measured, since the readings are pit depths. Check it at each sleeve's ends before welding."

fn has_the_point(tab: BrowserTab) -> Bool { points(tab).has(unmeasured) }

test "only the sheet for depths names them, and says that the thickness wasn't measured" {
  is_depths = each(true, false)
  tab = if is_depths { assessed(depths()) } else { assessed(thicknesses(), "Wall thickness") }
  tab.click("Sleeve G1")
  tab.click("Review sheet")
  expect tab.texts(css(".basis dd")).has("Pit depths, taken from the nominal wall") == is_depths
  expect has_the_point(tab) == is_depths and serious_points(tab) == []
}

test "a job of depths is still one after a reload, or from its file" {
  set_time_limit(120s)
  tab = assessed(depths())
  tab.click("Save job")
  saved = tab.downloads()[0].text()
  tab.reload()
  for opened in [tab, open_file(saved)] {
    expect has_the_point(opened) and starts_at(opened) == ["Pit depth"]
    enter(opened, "Nominal wall", "8")
    expect figures(opened) == [at_8_mm]
  }
}

test "new readings for the same dig may be of the other kind" {
  was_depths = each(true, false)
  tab = if was_depths { assessed(depths()) } else { assessed(thicknesses(), "Wall thickness") }
  before = rows_of(tab, ".groups")
  if was_depths {
    offer(tab, thicknesses(), "Wall thickness")
  } else {
    offer(tab, depths(), "Pit depth")
  }

  tab.click("It's the same dig, so keep the paint")
  tab.click("Use these readings")
  expect rows_of(tab, ".groups") == before and has_the_point(tab) != was_depths
  tab.click("Undo")
  expect rows_of(tab, ".groups") == before and has_the_point(tab) == was_depths
}

// This is what the page wrote before it took pit depths.
fn earlier_save() -> Text {
  readings = "{"10000,".repeat(88)}8500,6000,5000,6000,8500{",10000".repeat(67)}"
  cells = List.filled_by(5, step => "\{\"column\":{8 + step},\"row\":2}").join(",")
  `{"details":{"title":"","reference":"","author":"","notes":""},`
    + `"pipe":{"unit":"millimeters","diameter":400000,"wall":10000,"pitch":50000,"origin":0},`
    + "\"grid\":\{\"rows\":4,\"columns\":40,\"readings\":[{readings}]},"
    + "\"marks\":\{\"corrosion\":[{cells}],"
    + `"weld":[],"long_seam":[],"doubtful":[],"selected":[]},`
    + `"company":{"threshold":10,"spacing":{"along":{"walls":6000},"around":{"walls":6000}},`
    + `"sleeves":{"margin":50000,"clearance":50000,"stock":[300000,750000]},"safety_factor":1390},`
    + `"yield_strength":359000,"operating_pressure":10000}`
}

test "a job that was saved earlier opens as wall thickness, with its answers as before" {
  kept = open_blank_tab()
  kept.store(:local, "job", earlier_save())
  kept.visit("/")
  for tab in [kept, open_file(earlier_save())] {
    expect figures(tab) == [as_pasted] and starts_at(tab) == ["Wall thickness"]
    expect not has_the_point(tab)
  }
}
