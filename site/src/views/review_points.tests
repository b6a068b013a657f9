import test_tabs { css }
import ../driving { open_job }
import ../reading { serious_points, sleeve_positions }
import ../rules/drawn_jobs { in_service, one_pit }

with test_tabs

test "a point gives all of a group's reasons, even if it's ticked but can't be covered" {
  tab = open_job(in_service([(0, 2, "2cs -cl 10w 9")]))
  expect serious_points(tab)[0]
    == "It fails, and no sleeve covers it. Its loss is 80% or more, where the method stops. Its box has a missing or doubtful reading. Thin, missing or doubtful wall would merge with it if painted as corrosion. It reaches an end of the grid. It's on or beside a weld. It's on or beside the long seam."
  expect tab.texts(css(".tag")) == ["G1 fails, not covered"]
}

test "a group in the first or last column may run on, even if it isn't ticked" {
  tab = open_job(one_pit(pit_column: each(0, 19)))
  tab.click("Sleeve G1")
  expect sleeve_positions(tab) == []
  expect serious_points(tab)
    == ["It may run on past the grid, since it reaches the end. Measure more pipe."]
}
