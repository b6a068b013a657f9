// Digs that are pasted as pit depths, from the dialog to the sheet.
import test_tabs { css }
import ./driving { assessed, drag_over, enter }
import ./reading { figures, says_wall_is_unmeasured, serious_points }
import ./rules/drawn_jobs { bowl_depths, bowl_thicknesses }

with test_tabs

test "the wall left moves with the nominal wall, in one Undo step" {
  tab = assessed(bowl_depths())
  enter(tab, "Nominal wall", "8")
  expect figures(tab) == ["3 mm | 63% | 7.39 MPa | Fails"]
  tab.click("Undo")
  expect figures(tab) == ["5 mm | 50% | 10.98 MPa | Passes"] and tab.value("Nominal wall") == "10"
}

test "in a job of wall thickness, the readings stay as the nominal wall changes" {
  tab = assessed(bowl_thicknesses(), "Wall thickness")
  enter(tab, "Nominal wall", "8")
  expect figures(tab) == ["5 mm | 38% | 9.99 MPa | Fails"]
}

test "the nominal wall can come down to the deepest pit, and no further" {
  tab = assessed(bowl_depths())
  before = tab.stored(:local, "job")
  enter(tab, "Nominal wall", "4.9")
  expect tab.is_visible(
    "Nominal wall: “4.9” wasn't used. Enter at least 5 mm, the depth of the deepest pit."
  )
  expect tab.value("Nominal wall") == "10" and tab.stored(:local, "job") == before
  enter(tab, "Nominal wall", "5")
  expect figures(tab) == ["0 mm | 100% | No figure | Fails"]
}

test "a correction is the wall left, and its depth is kept from then on" {
  set_time_limit(120s)
  tab = assessed(bowl_depths())
  tab.click("Inspect")
  drag_over(tab, [(10, 2)])
  expect tab.is_visible("Enter the wall left, and not the depth.")
  enter(tab, "500 to 550 mm at 6:00", "4")
  expect figures(tab)[0].starts_with("4 mm | 60% |")
  enter(tab, "Nominal wall", "12")
  expect figures(tab) == ["6 mm | 50% | 14.07 MPa | Passes"]
}

test "only the sheet for depths names them, and says that the thickness wasn't measured" {
  is_depths = each(true, false)
  tab = if is_depths {
    assessed(bowl_depths())
  } else {
    assessed(bowl_thicknesses(), "Wall thickness")
  }

  tab.click("Sleeve G1")
  tab.click("Review sheet")
  expect tab.texts(css(".basis dd")).has("Pit depths, taken from the nominal wall") == is_depths
  expect says_wall_is_unmeasured(tab) == is_depths and serious_points(tab) == []
}
