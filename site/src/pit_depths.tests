// Digs that are pasted as pit depths, from the dialog to the sheet.
import test_tabs { css }
import ./driving { assessed, drag_over, enter, offer, offered, starting_kinds, use_and_assess }
import ./reading { figures, preview, rows_of, says_wall_is_unmeasured, serious_points }
import ./rules/drawn_jobs { bowl_depths, bowl_sheet, bowl_thicknesses }

with test_tabs

test "depths give the group, the CSV and the sleeve of the wall readings that they stand for" {
  tab = if each(true, false) {
    offered(bowl_depths())
  } else {
    offered(bowl_thicknesses(), "Wall thickness")
  }

  expect tab.count(css("dialog .warning")) == 0
  use_and_assess(tab)
  tab.click("Sleeve G1")
  expect rows_of(tab, ".groups")
    == ["G1 | 400 to 650 mm | 250 mm | 6:00 to 9:00 | 1 | 5 mm | 50% | 10.98 MPa | Passes | S1"]
  expect rows_of(tab, ".sleeves")
    == ["S1 | 750 mm | 150 to 900 mm | G1 | 250 / 250 mm | None painted"]
  expect serious_points(tab) == []
  tab.click("More")
  tab.click("Download profiles as CSV")
  expect tab.downloads()[0].text().lines() == [
    "group,from_mm,to_mm,thinnest_mm,certainty,doubtful_mm",
    "G1,400,450,8.5,measured,",
    "G1,450,500,6,measured,",
    "G1,500,550,5,measured,",
    "G1,550,600,6,measured,",
    "G1,600,650,8.5,measured,",
  ]
}

test "a depth that equals the wall is a hole" {
  expect figures(assessed(bowl_depths(deepest: "10"))) == ["0 mm | 100% | No figure | Fails"]
}

test "a depth that's negative or deeper than the wall is refused, with its place" {
  (depth, reason) = each(
    ("10.1", "is deeper than the nominal wall."),
    ("-0.5", "isn't a depth of 0 or more. Write - if it's missing."),
  )
  tab = offered(bowl_depths(deepest: depth))
  expect preview(tab) == ["Line 3, value 11: “{depth}” {reason}"]
  expect tab.is_disabled("Use these readings")
}

test "depths are taken from the dialog's nominal wall" {
  tab = offered(bowl_depths(deepest: "10.1"))
  tab.type("Nominal wall", "")
  expect preview(tab)
    == ["Enter a nominal wall above 0, with up to three digits after a decimal point."]
  tab.type("Nominal wall", "12")
  expect preview(tab) == [
    "40 along × 4 around, 0 missing",
    "The deepest pit is 10.1 mm, which leaves 1.9 mm of wall.",
  ]
  use_and_assess(tab)
  expect figures(tab) == ["1.9 mm | 85% | No figure | Fails"]
}

test "empty cells between the pits are missing readings, and the preview says so" {
  tab = offered(bowl_sheet("1.5 4 5 4 1.5", ""))
  expect preview(tab)[0] == "40 along × 4 around, 155 missing"
  expect tab.is_visible(
    "An empty cell is a missing reading, and isn't taken for sound wall. Write 0 wherever the crew found no pit."
  )
  use_and_assess(tab)
  expect figures(tab) == ["≤ 5 mm | ≥ 50% | ≤ 10.98 MPa | Unproven"]
}

test "depths can be in inches, and choosing the unit keeps the kind" {
  sound = "0 ".repeat(9) + "\n"
  tab = offered("{sound}{sound}0 0 0 0.075 0.175 0.125 0 0 0\n{sound}")
  tab.type("Unit", "inches")
  tab.type("Outside diameter", "24")
  tab.type("Nominal wall", "0.375")
  tab.type("Column length", "2")
  use_and_assess(tab, yield_strength: "52,000", operating_pressure: "1,000")
  expect figures(tab) == ["0.2 in | 47% | 1132 psi | Passes"]
}

test "the dialog starts at the job's kind, which follows Undo and Redo" {
  set_time_limit(120s)
  tab = offered(bowl_depths())
  tab.click("Use these readings")
  expect starting_kinds(tab) == ["Pit depth"]
  tab.click("Undo")
  expect starting_kinds(tab) == ["Wall thickness"]
  tab.click("Redo")
  expect starting_kinds(tab) == ["Pit depth"]
  for control in ["More", "Open the example", "Replace it"] { tab.click(control) }
  expect starting_kinds(tab) == ["Wall thickness"]
}

test "the wall left moves with the nominal wall, in one Undo step" {
  tab = assessed(bowl_depths())
  enter(tab, "Nominal wall", "8")
  expect figures(tab) == ["3 mm | 63% | 7.39 MPa | Fails"]
  tab.click("Undo")
  expect figures(tab) == ["5 mm | 50% | 10.98 MPa | Passes"] and tab.value("Nominal wall") == "10"
}

test "in a job of wall thickness, the readings stay as the nominal wall changes" {
  tab = assessed(bowl_thicknesses(), "Wall thickness")
  enter(tab, "Nominal wall", "8")
  expect figures(tab) == ["5 mm | 38% | 9.99 MPa | Fails"]
}

test "the nominal wall can come down to the deepest pit, and no further" {
  tab = assessed(bowl_depths())
  before = tab.stored(:local, "job")
  enter(tab, "Nominal wall", "4.9")
  expect tab.is_visible(
    "Nominal wall: “4.9” wasn't used. Enter at least 5 mm, the depth of the deepest pit."
  )
  expect tab.value("Nominal wall") == "10" and tab.stored(:local, "job") == before
  enter(tab, "Nominal wall", "5")
  expect figures(tab) == ["0 mm | 100% | No figure | Fails"]
}

test "a correction is the wall left, and its depth is kept from then on" {
  set_time_limit(120s)
  tab = assessed(bowl_depths())
  tab.click("Inspect")
  drag_over(tab, [(10, 2)])
  expect tab.is_visible("Enter the wall left, and not the depth.")
  enter(tab, "500 to 550 mm at 6:00", "4")
  expect figures(tab)[0].starts_with("4 mm | 60% |")
  enter(tab, "Nominal wall", "12")
  expect figures(tab) == ["6 mm | 50% | 14.07 MPa | Passes"]
}

test "only the sheet for depths names them, and says that the thickness wasn't measured" {
  is_depths = each(true, false)
  tab = if is_depths {
    assessed(bowl_depths())
  } else {
    assessed(bowl_thicknesses(), "Wall thickness")
  }

  tab.click("Sleeve G1")
  tab.click("Review sheet")
  expect tab.texts(css(".basis dd")).has("Pit depths, taken from the nominal wall") == is_depths
  expect says_wall_is_unmeasured(tab) == is_depths and serious_points(tab) == []
}

test "new readings for the same dig may be of the other kind" {
  was_depths = each(true, false)
  tab = if was_depths {
    assessed(bowl_depths())
  } else {
    assessed(bowl_thicknesses(), "Wall thickness")
  }

  before = rows_of(tab, ".groups")
  if was_depths {
    offer(tab, bowl_thicknesses(), "Wall thickness")
  } else {
    offer(tab, bowl_depths(), "Pit depth")
  }

  tab.click("It's the same dig, so keep the paint")
  tab.click("Use these readings")
  expect rows_of(tab, ".groups") == before and says_wall_is_unmeasured(tab) != was_depths
  tab.click("Undo")
  expect rows_of(tab, ".groups") == before and says_wall_is_unmeasured(tab) == was_depths
}
