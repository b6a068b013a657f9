// Where a sleeve may end, and what the page says about it. Column 7 is at 350 to 400 mm.
import test_tabs { css }
import ./driving { drag_over, enter, open_job }
import ./reading { path_of, points, rows_of, serious_points, sleeve_positions, stretches }
import ./rules/drawn_jobs { one_pit, ring, unread_long_seam }

with test_tabs

test "on sound wall, a sleeve is centered on its pit" {
  expect sleeve_positions(open_job(one_pit())) == ["385 to 665 mm"]
}

test "a sleeve slides clear of a thin reading that isn't painted" {
  tab = open_job(one_pit([(7, 0, "2")]))
  expect sleeve_positions(tab) == ["450 to 730 mm"]
  expect tab.texts(css(".tag")) == ["G1"]
  expect serious_points(tab) == [
    "A reading that isn't painted as corrosion shows 80% of the wall gone, at 350 to 400 mm in the 12:00 row.",
  ]
}

test "it slides clear of a reading that's only just thin, or is missing or doubtful" {
  tab = open_job(one_pit([(7, 0, each("9", "-", "10d"))]))
  expect sleeve_positions(tab) == ["450 to 730 mm"]
  expect stretches(tab) == ["350 to 400 mm"] and serious_points(tab) == []
}

test "a loss that only rounds up to the threshold isn't thin" {
  tab = open_job(one_pit([(7, 0, "9.05")]))
  expect sleeve_positions(tab) == ["385 to 665 mm"] and stretches(tab) == []
  tab.click("Auto-paint")
  expect tab.is_visible("Every thin or missing reading is painted already.")
}

test "a sleeve may bridge an unsound cell, which joins no groups" {
  tab = open_job(one_pit([(9, 2, "2"), (8, 2, "-"), (7, 2, "5cs")]))
  enter(tab, "Stock lengths", "300")
  expect tab.texts(css(".tag")) == ["G1", "G2"]
  expect sleeve_positions(tab) == ["300 to 600 mm"] and stretches(tab) == ["400 to 500 mm"]
}

test "a group that's hemmed in by missing readings says so, and is covered once one is taken" {
  tab = open_job(one_pit([(7, 0, "-"), (13, 0, "-")]))
  reason = "Each stock sleeve would end too near a weld, corrosion, a blank column or an end of the grid. It needs at least 150 mm, from 450 to 600 mm. Thin, missing or doubtful readings outside the painted corrosion may be a cause, since each end has to clear them too."
  expect sleeve_positions(tab) == [] and tab.texts(css(".alert")) == [reason]
  expect serious_points(tab) == ["It isn't covered. {reason}"]
  expect stretches(tab) == ["350 to 400 mm", "650 to 700 mm"]
  drag_over(tab, [(13, 0)])
  enter(tab, "650 to 700 mm at 12:00", "10")
  expect sleeve_positions(tab) == ["450 to 730 mm"] and stretches(tab) == ["350 to 400 mm"]
}

test "a sleeve keeps the weld clearance from each end of the grid" {
  (pit_column, position) = each((2, "50 to 330 mm"), (17, "670 to 950 mm"))
  tab = open_job(one_pit(pit_column: pit_column))
  expect sleeve_positions(tab) == [position] and serious_points(tab) == []
}

test "a group that leaves no room for that isn't covered" {
  tab = open_job(one_pit(pit_column: each(1, 18)))
  expect sleeve_positions(tab) == []
  expect serious_points(tab) == [
    "It isn't covered. On one side, the grid has nowhere to end a sleeve clear of corrosion, welds, blank columns and its own end. Measure more pipe, or check the weld paint.",
  ]
}

test "an end may cross a long seam that can't be read, unless that's painted as weld too" {
  tab = open_job(unread_long_seam())
  tab.click("Auto-paint")
  expect tab.is_disabled("Undo")
  expect sleeve_positions(tab) == ["385 to 665 mm"] and stretches(tab) == []
  expect points(tab).filter(text => text.contains("end at")) == [
    "Its end at 385 mm crosses the long seam in the 3:00 row.",
    "1 reading is missing under its end at 385 mm. Check the wall before welding.",
    "Its end at 665 mm crosses the long seam in the 3:00 row.",
    "1 reading is missing under its end at 665 mm. Check the wall before welding.",
  ]
  for control in ["Weld", "Box"] { tab.click(control) }
  drag_over(tab, [(0, 1), (19, 1)])
  expect sleeve_positions(tab) == [] and tab.texts(css(".tag")) == ["G1 not covered"]
  tab.click("Erase")
  drag_over(tab, [(0, 1), (19, 1)])
  expect sleeve_positions(tab) == ["385 to 665 mm"]
}

test "a thin reading on a long seam bars an end, and is all that Auto-paint takes" {
  tab = open_job(unread_long_seam([(7, 1, "2l")]))
  expect sleeve_positions(tab) == ["450 to 730 mm"] and stretches(tab) == ["350 to 400 mm"]
  tab.click("Auto-paint")
  expect path_of(tab, ".hatching") == "M11 2l-1 1M8 1l-1 1"
}

test "a doubtful reading on a long seam bars an end, even if it's missing" {
  tab = open_job(unread_long_seam([(7, 1, each("10ld", "-ld"))]))
  expect sleeve_positions(tab) == ["450 to 730 mm"] and stretches(tab) == ["350 to 400 mm"]
}

test "a blank column bars an end, though a long seam and corrosion explain all of it" {
  var job = unread_long_seam([(7, 0, "-l"), (7, 2, "-l"), (7, 3, "-c")])

  // The margin alone would let the sleeve start at 310 mm.
  job.company.sleeves.margin = 40_000
  tab = open_job(job)
  expect sleeve_positions(tab) == ["450 to 730 mm"] and stretches(tab) == []
}

test "a long seam that goes all the way round is a weld" {
  tab = open_job(one_pit(ring(7, "10l")))
  expect rows_of(tab, ".sleeves") == ["S1 | 280 mm | 450 to 730 mm | G1 | 50 / 180 mm | 50 mm"]
}
