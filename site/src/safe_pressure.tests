// Each group's safe pressure and verdict, as the page gives them. Column 8 is at 400 to 450 mm.
import test_tabs { BrowserTab, css, role }
import ./driving { enter, open_job }
import ./reading {
  check_the_pipe, path_of, pressure_settings, ratings, rows_of, serious_points, sleeve_positions,
  totals,
}
import ./rules/drawn_jobs { bowl, in_service, inch_job, one_bowl, ring, three_verdicts }
import ./rules/job { Job }

with test_tabs

fn weakest_run(tab: BrowserTab) -> Text {
  tab.texts(css("figcaption"))[0].cut_text(", set by ").1 else "none"
}

test "a group passes up to its safe pressure, and its profile marks the run that sets that" {
  tab = open_job(one_bowl())
  expect ratings(tab) == ["10.98 MPa Passes"] and totals(tab) == ["10.98 MPa", "10.98 MPa"]
  expect tab.texts(css("figcaption"))
    == ["G1 Thinnest: 5 mm · Loss: 50% · Safe pressure: 10.98 MPa, set by 450 to 600 mm"]
  expect tab.attribute(css(".weakest-run"), "style") == "left: 20%; right: 20%;"
  enter(tab, "Operating pressure", "10.98")
  expect ratings(tab) == ["10.98 MPa Passes"] and serious_points(tab) == []

  // Before it's rounded down, the figure is 10.988 MPa.
  operating = each("10.981", "10.99")
  enter(tab, "Operating pressure", operating)
  expect ratings(tab) == ["10.98 MPa Fails"] and not tab.is_checked("Sleeve G1")
  expect serious_points(tab) == [
    "It fails, and no sleeve covers it. Its safe pressure, 10.98 MPa, is below the operating pressure of {operating} MPa.",
  ]
}

test "a missing or doubtful reading leaves a group unproven, unless the rest is enough to fail it" {
  tab = open_job(one_bowl([(10, 2, each("-c", "5cd"))]))
  expect ratings(tab) == ["≤ 13.48 MPa Unproven"] and weakest_run(tab) == "400 to 500 mm"
  expect serious_points(tab)
    == ["It's unproven, and no sleeve covers it. Its box has a missing or doubtful reading."]
  enter(tab, "Operating pressure", "14")
  expect ratings(tab) == ["≤ 13.48 MPa Fails"]
}

test "a group with no reading has no figure, and leaves both totals unknown" {
  tab = open_job(one_bowl([(8, 2, "-c ".repeat(5))]))
  expect ratings(tab) == ["No figure Unproven"] and totals(tab) == ["Unknown", "Unknown"]
  expect weakest_run(tab) == "none" and tab.count(css(".weakest-run")) == 0
}

test "thin wall in reach is a doubt for the group, and further off only for the totals" {
  (column, rating) = each((14, "≤ 10.98 MPa Unproven"), (15, "10.98 MPa Passes"))
  tab = open_job(one_bowl([(column, 2, "9")]))
  expect ratings(tab) == [rating] and totals(tab) == ["≤ 10.98 MPa", "≤ 10.98 MPa"]
}

// One painted pit, with an unpainted bar three rows above it. This goes down from the bar's far
// end.
fn pit_under_a_bar(hook: Text) -> Job {
  down = List.filled_by(3, step => (14, 4 + step, hook))
  in_service([(10, 6, Text("5c")), (10, 3, "3 ".repeat(5))] + down, rows: 12)
}

test "a group is unproven beside thin cells that would join it only together" {
  tab = open_job(pit_under_a_bar("3"))
  expect ratings(tab) == ["≤ 13.36 MPa Unproven"]
  expect serious_points(tab)[0]
    == "It's unproven, and no sleeve covers it. Thin, missing or doubtful wall would merge with it if painted as corrosion."
  tab.click("Auto-paint")
  expect ratings(tab) == ["5.93 MPa Fails"] and rows_of(tab, ".groups")[0].contains("500 to 750 mm")
}

test "it passes if they wouldn't join it, before and after Auto-paint" {
  tab = open_job(pit_under_a_bar("10"))
  expect ratings(tab) == ["13.36 MPa Passes"]
  tab.click("Auto-paint")
  expect ratings(tab) == ["5.93 MPa Fails", "13.36 MPa Passes"]
  expect rows_of(tab, ".groups")[1].contains("500 to 550 mm")
}

test "a group at either end of the grid is unproven" {
  expect ratings(open_job(in_service([(each(0, 35), 2, bowl)]))) == ["≤ 10.98 MPa Unproven"]
}

test "a group that touches a weld or a seam is unproven, and one a cell further off passes" {
  (touching, clear, name) = if each(true, false) {
    (one_bowl(ring(13, "10w")), one_bowl(ring(14, "10w")), "a weld")
  } else {
    long_seam = "10l ".repeat(40)
    (one_bowl([(0, 1, long_seam)]), one_bowl([(0, 0, long_seam)]), "the long seam")
  }

  tab = open_job(touching)
  expect ratings(tab) == ["≤ 10.98 MPa Unproven"]
  expect serious_points(tab)
    == ["It's unproven, and no sleeve covers it. It's on or beside {name}."]
  expect ratings(open_job(clear)) == ["10.98 MPa Passes"]
}

test "the method stops at a loss that shows as 80%" {
  expect ratings(open_job(in_service([(8, 2, "2.1c")]))) == ["9.79 MPa Fails"]
  tab = open_job(in_service([(8, 2, "2.05c")]))
  enter(tab, "Operating pressure", "1")
  expect ratings(tab) == ["No figure Fails"] and totals(tab) == ["Unknown", "Unknown"]
}

test "a run can take in a column that's thicker than the nominal wall" {
  tab = open_job(in_service([(8, 2, "6c 12c 6c")]))
  expect ratings(tab) == ["12.92 MPa Passes"] and weakest_run(tab) == "400 to 550 mm"
}

test "long, shallow corrosion fails where a deeper pit passes, and the table sorts by either" {
  tab = open_job(three_verdicts())
  expect ratings(tab) == ["11.36 MPa Passes", "10.60 MPa Fails", "≤ 14.45 MPa Unproven"]
  expect totals(tab) == ["≤ 10.60 MPa", "≤ 10.60 MPa"]
  tab.click(role(:button, "G3"))
  expect weakest_run(tab) == "1600 to 1650 mm"
  tab.click(role(:button, "Safe pressure"))
  expect tab.texts(css(".groups .link")) == ["G2", "G1", "G3"]
  tab.click(role(:button, "Verdict"))
  expect tab.texts(css(".groups .link")) == ["G2", "G3", "G1"]
  enter(tab, "Yield strength", "")
  expect tab.count(css(".groups .link")) == 3
}

test "a point gives all of a group's reasons, even if it's ticked but can't be covered" {
  tab = open_job(in_service([(0, 2, "2cs -cl 10w 9")]))
  expect serious_points(tab)[0]
    == "It fails, and no sleeve covers it. Its loss is 80% or more, where the method stops. Its box has a missing or doubtful reading. Thin, missing or doubtful wall would merge with it if painted as corrosion. It reaches an end of the grid. It's on or beside a weld. It's on or beside the long seam."
  expect tab.texts(css(".tag")) == ["G1 fails, not covered"]
}

test "a failing group that lies under its neighbor's sleeve counts as covered" {
  tab = open_job(in_service([(9, 0, "2.1c"), (9, 2, "8cs")]))
  expect tab.texts(css(".groups .badge")) == ["S1, not selected", "S1"]
  expect serious_points(tab) == [] and totals(tab) == ["9.79 MPa", "None"]
}

test "the map names and outlines the groups that don't pass, on the sheet too" {
  tab = open_job(three_verdicts())
  tab.click(role(:tab, each("Map", "Review sheet")))
  expect tab.texts(css(".tag")) == ["G1", "G2 fails", "G3 unproven"]
  expect path_of(tab, ".flagged:not(.unproven) .border") == "M10 2h12v1h-12z"
  expect path_of(tab, ".unproven .border") == "M32 2h3v1h-3z"
}

fn ticks(tab: BrowserTab) -> List<Bool> {
  ["G1", "G2", "G3"].map(it => tab.is_checked("Sleeve {it}"))
}

test "one button ticks the groups that don't pass, as one step" {
  tab = open_job(three_verdicts())
  expect ticks(tab) == [false, false, false] and serious_points(tab).size == 2
  for _ in 0..2 { tab.click("Tick all that don't pass") }
  expect ticks(tab) == [false, true, true]
  expect tab.is_visible("Every group passes, or is ticked already.")
  expect sleeve_positions(tab) == ["425 to 1175 mm", "1525 to 1825 mm"]
  expect serious_points(tab) == [] and totals(tab) == ["≤ 10.60 MPa", "11.36 MPa"]
  tab.click("Undo")
  expect ticks(tab) == [false, false, false] and tab.is_disabled("Undo")
}

test "it unticks none" {
  tab = open_job(three_verdicts())
  for control in ["Sleeve G1", "Tick all that don't pass"] { tab.click(control) }
  expect ticks(tab) == [true, true, true] and totals(tab) == ["≤ 10.60 MPa", "None"]
}

const until_painted = "They have no safe pressure until they're painted."

test "unpainted corrosion that no sleeve covers is a serious point, and leaves that total unknown" {
  tab = open_job(one_bowl())
  tab.click("Sleeve G1")
  expect sleeve_positions(tab) == ["150 to 900 mm"]
  expect totals(tab) == ["10.98 MPa", "None"]

  overlooked = open_job(one_bowl([(25, 0, "2.1 ".repeat(5))]))
  overlooked.click("Sleeve G1")
  point = "5 readings are thin but not painted as corrosion, down to 2.1 mm."
  expect totals(overlooked) == ["≤ 10.98 MPa", "Unknown"]
  expect serious_points(overlooked) == ["{point} {until_painted}"]
  enter(overlooked, "Operating pressure", "")
  expect serious_points(overlooked) == [] and overlooked.is_visible(point)
  enter(overlooked, "Operating pressure", "10")
  overlooked.click("Auto-paint")
  expect totals(overlooked) == ["4.31 MPa", "4.31 MPa"]
  expect not overlooked.screen().contains("thin but not painted")
}

test "a thin reading that's under a sleeve isn't serious, though the total is still unknown" {
  tab = open_job(one_bowl([(15, 0, "8")]))
  tab.click("Sleeve G1")
  expect tab.is_visible("1 reading is thin but not painted as corrosion, down to 8 mm.")
  expect serious_points(tab) == [] and totals(tab) == ["≤ 10.98 MPa", "Unknown"]
}

test "with no groups, both totals are None only if all the wall is sound" {
  expect totals(open_job(in_service([]))) == ["None", "None"]
  tab = open_job(in_service([(8, 2, "8.5 6 5 6 8.5")]))
  expect totals(tab) == ["Unknown", "Unknown"]
  expect serious_points(tab)
    == ["5 readings are thin but not painted as corrosion, down to 5 mm. {until_painted}"]
}

test "a diameter in the wrong unit leaves a group unproven, and is serious even with no pressures" {
  tab = open_job(one_bowl())
  enter(tab, "Operating pressure", "12")
  expect ratings(tab) == ["10.98 MPa Fails"]
  enter(tab, "Outside diameter", "16")
  expect ratings(tab) == ["≤ 228.63 MPa Unproven"]
    and totals(tab) == ["≤ 228.63 MPa", "≤ 228.63 MPa"]
  expect serious_points(tab) == [
    check_the_pipe("16"),
    "It's unproven, and no sleeve covers it. The outside diameter is less than 8 times the nominal wall.",
  ]
  enter(tab, "Operating pressure", "")
  expect serious_points(tab) == [check_the_pipe("16")]
}

test "a diameter of just 8 walls is taken on trust" {
  tab = open_job(one_bowl())
  enter(tab, "Outside diameter", "79.999")
  expect ratings(tab) == ["≤ 48.92 MPa Unproven"]
  expect serious_points(tab)[0] == check_the_pipe("79.999")
  enter(tab, "Outside diameter", "80")
  expect ratings(tab) == ["48.92 MPa Passes"] and serious_points(tab) == []
}

test "an inch job is in psi" {
  tab = open_job(inch_job())
  expect tab.is_visible("Safe pressure, psi") and ratings(tab) == ["1132 psi Passes"]
  enter(tab, "Operating pressure", "1,133")
  expect ratings(tab) == ["1132 psi Fails"]
}

test "clearing a setting takes away every figure and verdict, and Undo brings them back" {
  tab = open_job(one_bowl())
  notice = "Safe pressures aren't assessed until both the yield strength and the operating pressure are entered."
  expect not tab.is_visible(notice)
  enter(tab, each("Operating pressure", "Yield strength"), "")
  for screen in ["Review sheet", "Map"] {
    tab.click(role(:tab, screen))
    expect tab.is_visible(notice) and tab.count(css(".verdict, .weakest-run, .lowest")) == 0
    expect not tab.screen().contains("10.98")
  }

  expect tab.is_disabled("Tick all that don't pass")
  tab.click("Undo")
  expect ratings(tab) == ["10.98 MPa Passes"] and totals(tab) == ["10.98 MPa", "10.98 MPa"]
}

test "each setting is taken up to its limits, and refused past them" {
  (is_inch, field, taken, refused) = each(
    (false, "Yield strength", "160 490", "159.999 490.001 52000"),
    (true, "Yield strength", "23000 71000", "22999 71,001 359"),
    (false, "Operating pressure", "0.001 999", "0 -1"),
    (true, "Operating pressure", "1 1440", "0 -1"),
    (false, "Safety factor", "1 5", "0.72 0.999 5.001"),
    (true, "Safety factor", "1 5", "0.72"),
  )
  tab = open_job(if is_inch { inch_job() } else { one_bowl() })
  before = pressure_settings(tab)
  for typed in refused.words() {
    enter(tab, field, typed)
    expect tab.screen().contains("{field}: “{typed}” wasn't used.")
      and pressure_settings(tab) == before
    tab.click("Dismiss")
  }

  for typed in taken.words() {
    enter(tab, field, typed)
    expect tab.value(field) == typed
  }
}

test "the yield and the pressure can be cleared, but the factor can't" {
  tab = open_job(one_bowl())
  for field in ["Yield strength", "Operating pressure", "Safety factor"] { enter(tab, field, "") }
  expect pressure_settings(tab) == ["", "", "1.39"]
}
