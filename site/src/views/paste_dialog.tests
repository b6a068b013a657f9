import test_tabs { css }
import ../driving { assessed, enter, offer, offered, open_job, starting_kinds, use_and_assess }
import ../reading {
  check_the_pipe, column_of, figures, pressure_settings, preview, ratings, rows_of,
  says_wall_is_unmeasured, serious_points,
}
import ../rules/drawn_jobs {
  bowl_depths, bowl_sheet, bowl_thicknesses, drawn, in_service, one_bowl, three_groups,
}

with test_tabs

test "pasted readings start a new dig, which Undo takes back" {
  tab = open_job(three_groups())
  tab.click("Review sheet")
  tab.click("Paste readings")
  tab.type("Readings", "0.375\t0.375\t0.375\n0.375\t0.150\t")
  expect tab.is_visible("3 along × 2 around, 1 missing")
  expect tab.is_visible(
    "The median reading is 0.375 mm, but the nominal wall is 10 mm. Check the wall and the unit."
  )
  tab.type("Unit", "inches")
  expect tab.is_visible(
    "Enter an outside diameter above 0, with up to three digits after a decimal point."
  ) and tab.is_disabled("Use these readings")
  tab.type("Outside diameter", "12.75")
  tab.type("Nominal wall", "0.375")
  tab.type("Column length", "0.5")
  tab.type("Grid starts at", "20")
  tab.click("Use these readings")
  expect tab.is_visible("There are no groups yet. Paint some corrosion, or try Auto-paint.")
  expect tab.value("Stock lengths") == "12, 18, 24, 36"
  tab.click("Auto-paint")
  expect rows_of(tab, ".groups")
    == ["G1 | 20.5 to 21.5 in | 1 in | 6:00 to 12:00 | 1 | ≤ 0.15 in | ≥ 60% | Not selected"]
  tab.click("Undo")
  tab.click("Undo")
  expect tab.count(css(".frame")) == 3
}

test "a bad value is pointed out, and canceling changes nothing" {
  tab = open_job(three_groups())
  tab.paste(css(".surface"), "clock,A,B\n12:00,9,8")
  expect tab.is_visible("Line 1, value 1: “clock” isn't a thickness. Write - if it's missing.")
  tab.click("Skip a heading line")
  tab.click("Skip a label on each line")
  tab.click("My lines run around the pipe")
  expect tab.is_visible("1 along × 2 around, 0 missing")
  tab.click("Cancel")
  expect tab.count(css("dialog")) == 0 and tab.is_disabled("Undo")
}

test "a file of the same size can keep the paint, but one of another size can't" {
  tab = open_job(drawn("10 -c 10"))
  tab.click("Paste readings")
  tab.add_file("again.csv", "text/csv", "10,4,10".bytes)
  tab.drop_files(css(".drop-zone"), ["again.csv"])
  tab.click("It's the same dig, so keep the paint")
  is_resized = each(false, true)
  if is_resized { tab.type("Readings", "10") }
  tab.click("Use these readings")
  captions: List<Text> = if is_resized { [] } else { ["G1 Thinnest: 4 mm · Loss: 60%"] }
  expect tab.texts(css("figcaption")) == captions
}

test "a file that isn't UTF-8 is refused" {
  tab = open_job(in_service([]))
  tab.click("Paste readings")

  // In Windows-1252, the byte 0xb0 is a degree sign.
  tab.add_file("clock.csv", "text/csv", concat(["0", [u8(0xb0)], ",10,10\r\n"]))
  tab.drop_files(css(".drop-zone"), ["clock.csv"])
  expect tab.is_visible("That file isn't plain text. Save it as CSV.")
  expect tab.value("Readings") == ""
}

// One column of 40 lines, with this on the first six, and a pit from the 17th.
fn one_column(unread: Str) -> Text {
  "{unread}\n".repeat(6) + "10\n".repeat(10) + "8.5\n6\n5\n6\n8.5\n" + "10\n".repeat(19)
}

test "blanks at the top of a single column are refused, whether it's pasted or from a file" {
  (heading, line) = each(("", 1), ("Wall\n", 2))
  text = "{heading}{one_column("")}"
  tab = open_job(in_service([]))
  if each(false, true) {
    tab.click("Paste readings")
    tab.add_file("column.csv", "text/csv", text.replace("\n", "\r\n").bytes)
    tab.drop_files(css(".drop-zone"), ["column.csv"])
  } else {
    tab.paste(css(".surface"), text)
  }

  tab.click("My lines run around the pipe")
  if heading != "" { tab.click("Skip a heading line") }
  expect preview(tab)
    == ["Line {line} is blank. Write - if it's a missing reading, or else delete the line."]
  expect tab.is_disabled("Use these readings")
}

test "dashes keep a single column's places, and blank lines after it are ignored" {
  tab = open_job(in_service([]))
  tab.paste(css(".surface"), "{one_column("-")}\n\n")
  tab.click("My lines run around the pipe")
  expect preview(tab) == ["40 along × 1 around, 6 missing"]
  tab.click("Use these readings")
  tab.click("Auto-paint")
  expect column_of(tab, ".groups", "Position") == ["0 to 300 mm", "800 to 1050 mm"]
}

test "blank lines around a wider table are ignored" {
  tab = open_job(in_service([]))
  tab.paste(css(".surface"), "\n\n{bowl_thicknesses()}\n\n\n")
  expect preview(tab) == ["40 along × 4 around, 0 missing"]
}

test "a dimension that's refused for its decimals says so" {
  tab = open_job(three_groups())
  typed = each("0.3125", "0,375")
  tab.paste(css(".surface"), "10 10")
  for field in tab.texts(css(".dimensions label"))[1..] {
    tab.type(field, typed)
    expect tab.has_text(css(".preview"), "up to three digits after a decimal point")
    tab.type(field, "10")
  }
}

test "the paste dialog warns of such a diameter, and still takes the readings" {
  (diameter, is_odd) = each(("16", true), ("79.999", true), ("80", false))
  warnings: List<Text> = if is_odd { [check_the_pipe(diameter)] } else { [] }
  tab = open_job(one_bowl())
  tab.paste(css(".surface"), "10 10 10")
  tab.type("Outside diameter", diameter)
  expect tab.texts(css(".preview .warning")) == warnings
  tab.click("Use these readings")
  expect tab.value("Outside diameter") == diameter and serious_points(tab) == warnings
}

test "depths give the group, the CSV and the sleeve of the wall readings that they stand for" {
  tab = if each(true, false) {
    offered(bowl_depths())
  } else {
    offered(bowl_thicknesses(), "Wall thickness")
  }

  expect tab.count(css("dialog .warning")) == 0
  use_and_assess(tab)
  tab.click("Sleeve G1")
  expect rows_of(tab, ".groups")
    == ["G1 | 400 to 650 mm | 250 mm | 6:00 to 9:00 | 1 | 5 mm | 50% | 10.98 MPa | Passes | S1"]
  expect rows_of(tab, ".sleeves")
    == ["S1 | 750 mm | 150 to 900 mm | G1 | 250 / 250 mm | None painted"]
  expect serious_points(tab) == []
  tab.click("More")
  tab.click("Download profiles as CSV")
  expect tab.downloads()[0].text().lines() == [
    "group,from_mm,to_mm,thinnest_mm,certainty,doubtful_mm",
    "G1,400,450,8.5,measured,",
    "G1,450,500,6,measured,",
    "G1,500,550,5,measured,",
    "G1,550,600,6,measured,",
    "G1,600,650,8.5,measured,",
  ]
}

test "a depth that equals the wall is a hole" {
  expect figures(assessed(bowl_depths(deepest: "10"))) == ["0 mm | 100% | No figure | Fails"]
}

test "a depth that's negative or deeper than the wall is refused, with its place" {
  (depth, reason) = each(
    ("10.1", "is deeper than the nominal wall."),
    ("-0.5", "isn't a depth of 0 or more. Write - if it's missing."),
  )
  tab = offered(bowl_depths(deepest: depth))
  expect preview(tab) == ["Line 3, value 11: “{depth}” {reason}"]
  expect tab.is_disabled("Use these readings")
}

test "depths are taken from the dialog's nominal wall" {
  tab = offered(bowl_depths(deepest: "10.1"))
  tab.type("Nominal wall", "")
  expect preview(tab)
    == ["Enter a nominal wall above 0, with up to three digits after a decimal point."]
  tab.type("Nominal wall", "12")
  expect preview(tab) == [
    "40 along × 4 around, 0 missing",
    "The deepest pit is 10.1 mm, which leaves 1.9 mm of wall.",
  ]
  use_and_assess(tab)
  expect figures(tab) == ["1.9 mm | 85% | No figure | Fails"]
}

test "empty cells between the pits are missing readings, and the preview says so" {
  tab = offered(bowl_sheet("1.5 4 5 4 1.5", ""))
  expect preview(tab)[0] == "40 along × 4 around, 155 missing"
  expect tab.is_visible(
    "An empty cell is a missing reading, and isn't taken for sound wall. Write 0 wherever the crew found no pit."
  )
  use_and_assess(tab)
  expect figures(tab) == ["≤ 5 mm | ≥ 50% | ≤ 10.98 MPa | Unproven"]
}

test "depths can be in inches, and choosing the unit keeps the kind" {
  sound = "0 ".repeat(9) + "\n"
  tab = offered("{sound}{sound}0 0 0 0.075 0.175 0.125 0 0 0\n{sound}")
  tab.type("Unit", "inches")
  tab.type("Outside diameter", "24")
  tab.type("Nominal wall", "0.375")
  tab.type("Column length", "2")
  use_and_assess(tab, yield_strength: "52,000", operating_pressure: "1,000")
  expect figures(tab) == ["0.2 in | 47% | 1132 psi | Passes"]
}

test "the dialog starts at the job's kind, which follows Undo and Redo" {
  set_time_limit(120s)
  tab = offered(bowl_depths())
  tab.click("Use these readings")
  expect starting_kinds(tab) == ["Pit depth"]
  tab.click("Undo")
  expect starting_kinds(tab) == ["Wall thickness"]
  tab.click("Redo")
  expect starting_kinds(tab) == ["Pit depth"]
  for control in ["More", "Open the example", "Replace it"] { tab.click(control) }
  expect starting_kinds(tab) == ["Wall thickness"]
}

test "new readings for the same dig may be of the other kind" {
  was_depths = each(true, false)
  tab = if was_depths {
    assessed(bowl_depths())
  } else {
    assessed(bowl_thicknesses(), "Wall thickness")
  }

  before = rows_of(tab, ".groups")
  if was_depths {
    offer(tab, bowl_thicknesses(), "Wall thickness")
  } else {
    offer(tab, bowl_depths(), "Pit depth")
  }

  tab.click("It's the same dig, so keep the paint")
  tab.click("Use these readings")
  expect rows_of(tab, ".groups") == before and says_wall_is_unmeasured(tab) != was_depths
  tab.click("Undo")
  expect rows_of(tab, ".groups") == before and says_wall_is_unmeasured(tab) == was_depths
}

test "a new dig keeps only the factor, and new readings for the same dig keep all three" {
  tab = open_job(one_bowl())
  enter(tab, "Safety factor", "1.25")
  expect ratings(tab) == ["12.21 MPa Passes"]
  tab.paste(css(".surface"), "{"10 ".repeat(40)}\n".repeat(4))
  is_same_dig = each(false, true)
  if is_same_dig { tab.click("It's the same dig, so keep the paint") }
  tab.click("Use these readings")
  expect pressure_settings(tab)
    == if is_same_dig { ["359", "10", "1.25"] } else { ["", "", "1.25"] }
}
