import test_tabs { css }
import ../driving { assessed, enter, open_job }
import ../reading { rows_of, says_wall_is_unmeasured, serious_points, stretches }
import ../rules/drawn_jobs {
  bowl_depths, bowl_thicknesses, drawn, in_service, one_bowl, three_groups,
}

with test_tabs

test "the sheet gives the totals, the basis and every group's profile" {
  var job = three_groups()
  job.company.spacing.around = :fixed(25_000)
  job.company.sleeves.clearance = 40_000
  job.company.sleeves.stock = [100_000, 250_000]
  tab = open_job(job)
  tab.click("Review sheet")
  enter(tab, "Dig", "Dig 9")
  enter(tab, "Distances are from", "Weld 1240")
  enter(tab, "Prepared by", "Ines")
  expect tab.texts(css("h2")) == ["Dig 9"] and tab.texts(css(".signatures dd"))[0] == "Ines"
  expect tab.texts(css(".totals dd")) == ["3", "1 of 2", "1", "3 mm"]
  expect tab.texts(css(".basis dd")) == [
    "100 mm diameter, 10 mm wall",
    "24 along × 4 around, 2 missing",
    "1000 to 2200 mm, in 50 mm columns",
    "Weld 1240",
    "6t (60 mm) along, 25 mm around",
    "10% loss or more",
    "50 mm",
    "40 mm",
    "100, 250 mm",
    "Not given",
    "Not given",
    "1.39",
  ]
  expect tab.texts(css(".groups .badge")) == ["Not covered", "S1", "Not selected"]
  expect rows_of(tab, ".sleeves") == ["S1 | 250 mm | 1540 to 1790 mm | G2 | 60 / 90 mm | 40 mm"]
  expect tab.texts(css("figcaption strong")) == ["G1", "G2", "G3"]
  expect tab.texts(css(".points .badge")) == ["G1", "G1", "G2", "G3", "S1", "Grid", "Grid"]
  expect stretches(tab) == ["1200 to 1250 mm"]
}

test "the sheet gives each verdict, the settings behind it, the method and its limits" {
  tab = open_job(one_bowl([(14, 2, "9")]))
  tab.click("Review sheet")
  expect rows_of(tab, ".groups") == [
    "G1 | 400 to 650 mm | 250 mm | 6:00 to 9:00 | 1 | 5 mm | 50% | ≤ 10.98 MPa | Unproven | Not selected",
  ]
  expect tab.texts(css(".sheet .lowest dd")) == ["≤ 10.98 MPa", "≤ 10.98 MPa"]
  expect tab.texts(css(".basis dd"))[9..] == ["359 MPa", "10 MPa", "1.39"]
  expect tab.has_text(
    css(".method"),
    "B31G's effective-area method, with a flow stress of the yield plus 69 MPa.",
  )
  expect tab.has_text(css(".method"), "together, and unread long seam cells one at a time on top")
  expect tab.has_text(
    css(".sheet footer"),
    "covers only blunt metal loss under internal pressure, and approves no repair.",
  )
}

test "printing from the keyboard takes in an entry that's half made" {
  tab = open_job(three_groups())
  tab.type("Margin", "25")
  tab.press("ctrl+p")
  expect tab.texts(css(".basis dd"))[6] == "25 mm"
  tab.type("Notes for the reviewer", "The coating had lifted.")
  tab.press("ctrl+p")
  expect tab.texts(css(".notes")) == ["The coating had lifted."]
}

test "notes that are still being typed outlast a reload" {
  tab = open_job(three_groups())
  tab.click("Review sheet")
  tab.type("Notes for the reviewer", "The coating had lifted.")
  tab.reload()
  tab.click("Review sheet")
  expect tab.texts(css(".notes")) == ["The coating had lifted."]
}

test "the sheet lists every group, however many there are" {
  tab = open_job(drawn("10 10 5c ".repeat(120)))
  tab.click("Review sheet")
  expect tab.count(css(".groups tbody tr")) == 120
}

test "a printout has only the sheet, and fits A4 even with long distances" {
  var job = three_groups()
  job.pipe.origin = 987_654_321
  if each(false, true) {
    (job.yield_strength, job.operating_pressure) = (359_000, 50_000)
  }

  tab = open_job(job)
  tab.type("Margin", "wide")
  tab.click("Review sheet")
  expect tab.is_visible("Save job") and tab.is_visible("Print or save as PDF")
  expect tab.is_visible("Dismiss")
  tab.resize(700, 1000)
  tab.set_printing(true)
  expect not tab.is_visible("Save job") and not tab.is_visible("Print or save as PDF")
  expect not tab.is_visible("Dismiss")
  expect not tab.overflows_horizontally(css("html"))
  expect not tab.overflows_horizontally(css(".groups"))
}

test "the longest label stays on the paper, wherever its group is" {
  column = each(31, 35, 39)
  var job = in_service([(column, 2, "-cs")])
  job.company.sleeves.stock = [100_000]
  tab = open_job(job)
  tab.click("Review sheet")
  tab.resize(700, 1000)
  tab.set_printing(true)
  expect tab.texts(css(".tag")) == ["G1 unproven, not covered"]
  expect not tab.overflows_horizontally(css("html"))
}

test "only the sheet for depths names them, and says that the thickness wasn't measured" {
  is_depths = each(true, false)
  tab = if is_depths {
    assessed(bowl_depths())
  } else {
    assessed(bowl_thicknesses(), "Wall thickness")
  }

  tab.click("Sleeve G1")
  tab.click("Review sheet")
  expect tab.texts(css(".basis dd")).has("Pit depths, taken from the nominal wall") == is_depths
  expect says_wall_is_unmeasured(tab) == is_depths and serious_points(tab) == []
}

test "hundreds of stretches are all printed, under one point, in about two pages" {
  tab = open_job(drawn("10 8 ".repeat(500)))
  tab.click("Review sheet")
  tab.resize(700, 1000)
  tab.set_printing(true)
  expect stretches(tab) == List.filled_by(500, at => "{at * 100 + 50} to {at * 100 + 100} mm")
  expect tab.count(css(".points > li:has(.stretches)")) == 1
  expect tab.bounding_box(css(".stretches")).height < 2400.0
  expect not tab.overflows_horizontally(css("html"))
}
