import test_tabs { css, role }
import ../driving { open_job }
import ../reading { rows_of }
import ../rules/drawn_jobs { drawn, three_groups }

with test_tabs

test "the tables give each group's and each sleeve's figures" {
  tab = open_job(three_groups())
  expect rows_of(tab, ".groups") == [
    "G1 | 1150 to 1350 mm | 200 mm | 9:00 to 3:00 | 2 | ≤ 6 mm | ≥ 40% | S1",
    "G2 | 1600 to 1700 mm | 100 mm | 3:00 to 9:00 | 1 | ≤ 5 mm (3 mm doubtful) | ≥ 50% (70%) | S2",
    "G3 | 2050 to 2100 mm | 50 mm | 6:00 to 9:00 | 1 | Unknown | Unknown | Not selected",
  ]
  expect rows_of(tab, ".sleeves") == [
    "S1 | 300 mm | 1100 to 1400 mm | G1 | 50 / 50 mm | 300 mm",
    "S2 | 300 mm | 1500 to 1800 mm | G2 | 100 / 100 mm | 50 mm",
  ]
}

test "ticking a group lays a sleeve over it, which is drawn where the table says" {
  tab = open_job(three_groups())
  for name in ["G1", "G2", "G3"] { tab.click("Sleeve {name}") }
  expect rows_of(tab, ".sleeves") == ["S1 | 300 mm | 1850 to 2150 mm | G3 | 200 / 50 mm | 100 mm"]
  (sleeve, grid) = (tab.bounding_box(css(".sleeve")), tab.bounding_box(css(".surface")))
  expect (sleeve.x - grid.x - grid.width * 850.0 / 1200.0).abs() < 1.0
  expect (sleeve.width - grid.width * 0.25).abs() < 1.0
}

test "an unknown wall sorts as the thinnest, and a sorted row still ticks its own group" {
  tab = open_job(three_groups())
  tab.click(role(:button, "Thinnest"))
  expect tab.texts(css(".groups .link")) == ["G3", "G2", "G1"]
  tab.click("Sleeve G1")
  expect tab.texts(css(".groups .badge")) == ["Not selected", "S1", "Not selected"]
}

test "a group that's fully read is exact, and one with no room says that it isn't covered" {
  tab = open_job(drawn("7.25cs 10\n8c 10"))
  expect rows_of(tab, ".groups")
    == ["G1 | 0 to 50 mm | 50 mm | All around | 1 | 7.25 mm | 28% | Not covered"]
  expect tab.is_visible("No sleeves are proposed.")
}

test "a long list of groups is in pages, but every sleeve is listed" {
  tab = open_job(drawn("10 10 10 5cs 10 10 10 10 10 10 10 10 10 10 ".repeat(30)))
  expect rows_of(tab, ".groups").size == 25 and rows_of(tab, ".sleeves").size == 30
}

test "a sleeve lists an unticked group that it covers, and the distance to its nearest weld" {
  tab = open_job(drawn("""
    10w 10 10 10 10 5cs 10 10 10 10 10 10 10w
    10  10 10 10 10 10  10 10 10 10 10 10 10
    10  10 10 10 10 10  6c 10 10 10 10 10 10
    10  10 10 10 10 10  10 10 10 10 10 10 10
    """))
  expect tab.texts(css(".groups .badge")) == ["S1", "S1, not selected"]
  expect rows_of(tab, ".sleeves") == ["S1 | 300 mm | 125 to 425 mm | G1, G2 | 125 / 75 mm | 75 mm"]
}

test "a doubtful pit sorts by its own depth" {
  tab = open_job(drawn("5c 10 10 8c 2cd"))
  tab.click(role(:button, "Thinnest"))
  expect tab.texts(css(".groups .link")) == ["G2", "G1"]
}
