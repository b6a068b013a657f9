import test_tabs { css }
import ../driving { enter, open_job }
import ../reading { serious_points, sleeve_positions, totals }
import ../rules/drawn_jobs { in_service, one_bowl }

with test_tabs

test "a failing group that lies under its neighbor's sleeve counts as covered" {
  tab = open_job(in_service([(9, 0, "2.1c"), (9, 2, "8cs")]))
  expect tab.texts(css(".groups .badge")) == ["S1, not selected", "S1"]
  expect serious_points(tab) == [] and totals(tab) == ["9.79 MPa", "None"]
}

const until_painted = "They have no safe pressure until they're painted."

test "unpainted corrosion that no sleeve covers is a serious point, and leaves that total unknown" {
  tab = open_job(one_bowl())
  tab.click("Sleeve G1")
  expect sleeve_positions(tab) == ["150 to 900 mm"]
  expect totals(tab) == ["10.98 MPa", "None"]

  overlooked = open_job(one_bowl([(25, 0, "2.1 ".repeat(5))]))
  overlooked.click("Sleeve G1")
  point = "5 readings are thin but not painted as corrosion, down to 2.1 mm."
  expect totals(overlooked) == ["≤ 10.98 MPa", "Unknown"]
  expect serious_points(overlooked) == ["{point} {until_painted}"]
  enter(overlooked, "Operating pressure", "")
  expect serious_points(overlooked) == [] and overlooked.is_visible(point)
  enter(overlooked, "Operating pressure", "10")
  overlooked.click("Auto-paint")
  expect totals(overlooked) == ["4.31 MPa", "4.31 MPa"]
  expect not overlooked.screen().contains("thin but not painted")
}

test "a thin reading that's under a sleeve isn't serious, though the total is still unknown" {
  tab = open_job(one_bowl([(15, 0, "8")]))
  tab.click("Sleeve G1")
  expect tab.is_visible("1 reading is thin but not painted as corrosion, down to 8 mm.")
  expect serious_points(tab) == [] and totals(tab) == ["≤ 10.98 MPa", "Unknown"]
}

test "with no groups, both totals are None only if all the wall is sound" {
  expect totals(open_job(in_service([]))) == ["None", "None"]
  tab = open_job(in_service([(8, 2, "8.5 6 5 6 8.5")]))
  expect totals(tab) == ["Unknown", "Unknown"]
  expect serious_points(tab)
    == ["5 readings are thin but not painted as corrosion, down to 5 mm. {until_painted}"]
}
