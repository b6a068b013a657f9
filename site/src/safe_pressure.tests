// Each group's safe pressure and verdict, as the page gives them. Column 8 is at 400 to 450 mm.
import test_tabs { BrowserTab, css, role }
import ./driving { enter, open_job }
import ./reading { check_the_pipe, column_of, points, ratings, rows_of, serious_points, totals }
import ./rules/drawn_jobs { bowl, in_service, inch_job, one_bowl, ring, three_verdicts }
import ./rules/job { Job }

with test_tabs

fn weakest_run(tab: BrowserTab) -> Text {
  tab.texts(css("figcaption"))[0].cut_text(", set by ").1 else "none"
}

test "a group passes up to its safe pressure, and its profile marks the run that sets that" {
  tab = open_job(one_bowl())
  expect ratings(tab) == ["10.98 MPa Passes"] and totals(tab) == ["10.98 MPa", "10.98 MPa"]
  expect tab.texts(css("figcaption"))
    == ["G1 Thinnest: 5 mm · Loss: 50% · Safe pressure: 10.98 MPa, set by 450 to 600 mm"]
  expect tab.attribute(css(".weakest-run"), "style") == "left: 20%; right: 20%;"
  enter(tab, "Operating pressure", "10.98")
  expect ratings(tab) == ["10.98 MPa Passes"] and serious_points(tab) == []

  // Before it's rounded down, the figure is 10.988 MPa.
  operating = each("10.981", "10.99")
  enter(tab, "Operating pressure", operating)
  expect ratings(tab) == ["10.98 MPa Fails"] and not tab.is_checked("Sleeve G1")
  expect serious_points(tab) == [
    "It fails, and no sleeve covers it. Its safe pressure, 10.98 MPa, is below the operating pressure of {operating} MPa.",
  ]
}

test "a missing or doubtful reading leaves a group unproven, unless the rest is enough to fail it" {
  tab = open_job(one_bowl([(10, 2, each("-c", "5cd"))]))
  expect ratings(tab) == ["≤ 13.48 MPa Unproven"] and weakest_run(tab) == "400 to 500 mm"
  expect serious_points(tab)
    == ["It's unproven, and no sleeve covers it. Its box has a missing or doubtful reading."]
  enter(tab, "Operating pressure", "14")
  expect ratings(tab) == ["≤ 13.48 MPa Fails"]
}

test "a group with no reading has no figure, and leaves both totals unknown" {
  tab = open_job(one_bowl([(8, 2, "-c ".repeat(5))]))
  expect ratings(tab) == ["No figure Unproven"] and totals(tab) == ["Unknown", "Unknown"]
  expect weakest_run(tab) == "none" and tab.count(css(".weakest-run")) == 0
}

test "thin wall in reach is a doubt for the group, and further off only for the totals" {
  (column, rating) = each((14, "≤ 10.98 MPa Unproven"), (15, "10.98 MPa Passes"))
  tab = open_job(one_bowl([(column, 2, "9")]))
  expect ratings(tab) == [rating] and totals(tab) == ["≤ 10.98 MPa", "≤ 10.98 MPa"]
}

// One painted pit, with an unpainted bar three rows above it. This goes down from the bar's far
// end.
fn pit_under_a_bar(hook: Text) -> Job {
  down = List.filled_by(3, step => (14, 4 + step, hook))
  in_service([(10, 6, Text("5c")), (10, 3, "3 ".repeat(5))] + down, rows: 12)
}

test "a group is unproven beside thin cells that would join it only together" {
  tab = open_job(pit_under_a_bar("3"))
  expect ratings(tab) == ["≤ 13.36 MPa Unproven"]
  expect serious_points(tab)[0]
    == "It's unproven, and no sleeve covers it. Thin, missing or doubtful wall would merge with it if painted as corrosion."
  tab.click("Auto-paint")
  expect ratings(tab) == ["5.93 MPa Fails"] and rows_of(tab, ".groups")[0].contains("500 to 750 mm")
}

test "it passes if they wouldn't join it, before and after Auto-paint" {
  tab = open_job(pit_under_a_bar("10"))
  expect ratings(tab) == ["13.36 MPa Passes"]
  tab.click("Auto-paint")
  expect ratings(tab) == ["5.93 MPa Fails", "13.36 MPa Passes"]
  expect rows_of(tab, ".groups")[1].contains("500 to 550 mm")
}

test "a group at either end of the grid is unproven" {
  expect ratings(open_job(in_service([(each(0, 35), 2, bowl)]))) == ["≤ 10.98 MPa Unproven"]
}

test "a group one column further in passes, though the grid's end is within its reach" {
  tab = open_job(in_service([(1, 2, bowl)]))
  expect column_of(tab, ".groups", "Position") == ["50 to 300 mm"]
  expect ratings(tab) == ["10.98 MPa Passes"] and points(tab) == []
}

test "a group that touches a weld or a long seam is unproven, and one a cell further off passes" {
  (touching, clear, name) = if each(true, false) {
    (one_bowl(ring(13, "10w")), one_bowl(ring(14, "10w")), "a weld")
  } else {
    long_seam = "10l ".repeat(40)
    (one_bowl([(0, 1, long_seam)]), one_bowl([(0, 0, long_seam)]), "the long seam")
  }

  tab = open_job(touching)
  expect ratings(tab) == ["≤ 10.98 MPa Unproven"]
  expect serious_points(tab)
    == ["It's unproven, and no sleeve covers it. It's on or beside {name}."]
  expect ratings(open_job(clear)) == ["10.98 MPa Passes"]
}

test "the method stops at a loss that shows as 80%" {
  expect ratings(open_job(in_service([(8, 2, "2.1c")]))) == ["9.79 MPa Fails"]
  tab = open_job(in_service([(8, 2, "2.05c")]))
  enter(tab, "Operating pressure", "1")
  expect ratings(tab) == ["No figure Fails"] and totals(tab) == ["Unknown", "Unknown"]
}

test "a run can take in a column that's thicker than the nominal wall" {
  tab = open_job(in_service([(8, 2, "6c 12c 6c")]))
  expect ratings(tab) == ["12.92 MPa Passes"] and weakest_run(tab) == "400 to 550 mm"
}

test "long, shallow corrosion fails where a deeper pit passes, and the table sorts by either" {
  tab = open_job(three_verdicts())
  expect ratings(tab) == ["11.36 MPa Passes", "10.60 MPa Fails", "≤ 14.45 MPa Unproven"]
  expect totals(tab) == ["≤ 10.60 MPa", "≤ 10.60 MPa"]
  tab.click(role(:button, "G3"))
  expect weakest_run(tab) == "1600 to 1650 mm"
  tab.click(role(:button, "Safe pressure"))
  expect tab.texts(css(".groups .link")) == ["G2", "G1", "G3"]
  tab.click(role(:button, "Verdict"))
  expect tab.texts(css(".groups .link")) == ["G2", "G3", "G1"]
  enter(tab, "Yield strength", "")
  expect tab.count(css(".groups .link")) == 3
}

test "a diameter in the wrong unit leaves a group unproven, and is serious even with no pressures" {
  tab = open_job(one_bowl())
  enter(tab, "Operating pressure", "12")
  expect ratings(tab) == ["10.98 MPa Fails"]
  enter(tab, "Outside diameter", "16")
  expect ratings(tab) == ["≤ 228.63 MPa Unproven"]
    and totals(tab) == ["≤ 228.63 MPa", "≤ 228.63 MPa"]
  expect serious_points(tab) == [
    check_the_pipe("16"),
    "It's unproven, and no sleeve covers it. The outside diameter is less than 8 times the nominal wall.",
  ]
  enter(tab, "Operating pressure", "")
  expect serious_points(tab) == [check_the_pipe("16")]
}

test "a diameter of just 8 walls is taken on trust" {
  tab = open_job(one_bowl())
  enter(tab, "Outside diameter", "79.999")
  expect ratings(tab) == ["≤ 48.92 MPa Unproven"]
  expect serious_points(tab)[0] == check_the_pipe("79.999")
  enter(tab, "Outside diameter", "80")
  expect ratings(tab) == ["48.92 MPa Passes"] and serious_points(tab) == []
}

test "an inch job is in psi" {
  tab = open_job(inch_job())
  expect tab.is_visible("Safe pressure, psi") and ratings(tab) == ["1132 psi Passes"]
  enter(tab, "Operating pressure", "1,133")
  expect ratings(tab) == ["1132 psi Fails"]
}
