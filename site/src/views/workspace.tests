import test_tabs { BrowserTab, css }
import ../driving { enter, open_job }
import ../reading { column_of, ratings, serious_points, sleeve_positions, totals }
import ../rules/drawn_jobs { drawn, in_service, three_verdicts }

with test_tabs

test "a group that no stock sleeve covers says what it needs" {
  tab = open_job(drawn("10 10 5c 5c 10 10 10 10w"))
  expect tab.is_visible("The page found nothing to raise.")
  enter(tab, "Stock lengths", "150")
  tab.click("Cover G1 with a sleeve")
  reason = "No stock sleeve is long enough. It needs at least 200 mm, from 50 to 250 mm."
  expect tab.texts(css(".alert")) == [reason] and tab.texts(css(".tag")) == ["G1 not covered"]
  expect tab.texts(css(".points span")) == ["G1", "It isn't covered. {reason}"]
  enter(tab, "Stock lengths", "150 200")
  expect tab.count(css(".alert")) == 0 and tab.texts(css(".sleeve")) == ["S1 · 200"]
}

fn ticks(tab: BrowserTab) -> List<Bool> {
  ["G1", "G2", "G3"].map(it => tab.is_checked("Sleeve {it}"))
}

test "one button ticks the groups that don't pass, as one step" {
  tab = open_job(three_verdicts())
  expect ticks(tab) == [false, false, false] and serious_points(tab).size == 2
  for _ in 0..2 { tab.click("Tick all that don't pass") }
  expect ticks(tab) == [false, true, true]
  expect tab.is_visible("Every group passes, or is ticked already.")
  expect sleeve_positions(tab) == ["425 to 1175 mm", "1525 to 1825 mm"]
  expect serious_points(tab) == [] and totals(tab) == ["≤ 10.60 MPa", "11.36 MPa"]
  tab.click("Undo")
  expect ticks(tab) == [false, false, false] and tab.is_disabled("Undo")
}

test "that button unticks none" {
  tab = open_job(three_verdicts())
  for control in ["Sleeve G1", "Tick all that don't pass"] { tab.click(control) }
  expect ticks(tab) == [true, true, true] and totals(tab) == ["≤ 10.60 MPa", "None"]
}

test "ticking a group that passes can take the sleeve off one that fails, and two points say so" {
  var job = in_service([(4, 2, "8c 8c"), (8, 2, "2.5c ".repeat(5))])
  job.company.sleeves.stock = [300_000, 450_000]
  tab = open_job(job)
  expect ratings(tab) == ["14.08 MPa Passes", "5.04 MPa Fails"]
  tab.click("Sleeve G2")
  expect column_of(tab, ".groups", "Sleeve") == ["Not selected", "S1"]
  expect sleeve_positions(tab) == ["350 to 800 mm"] and serious_points(tab) == []
  tab.click("Sleeve G1")
  expect column_of(tab, ".groups", "Sleeve") == ["S1", "Not covered"]
  expect sleeve_positions(tab) == ["50 to 350 mm"]
  expect serious_points(tab) == [
    "It fails, and no sleeve covers it. Its safe pressure, 5.04 MPa, is below the operating pressure of 10 MPa.",
    "It isn't covered. A stock sleeve would fit it alone, but not beside the others. Try a longer one that they can share.",
  ]
}
