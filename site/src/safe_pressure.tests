// Each group's safe pressure and verdict, as the page gives them. Column 8 is at 400 to 450 mm.
import test_tabs { BrowserTab, css, open_blank_tab }
import ./driving { enter, open_file, open_job, rows_of }
import ./rules/drawn_jobs { drawn, one_bowl }
import ./rules/job { Company, Job }
import ./rules/pipe { Pipe }

with test_tabs

fn settings(tab: BrowserTab) -> List<Text> {
  ["Yield strength", "Operating pressure", "Safety factor"].map(field => tab.value(field))
}

// A 24 in pipe with a yield of 52,000 psi, that runs at 1,000 psi.
fn inch_job() -> Job {
  sound = "0.375 ".repeat(9) + "\n"
  var job = drawn("{sound}{sound}0.375 0.375 0.375 0.3c 0.2c 0.25c 0.375 0.375 0.375\n{sound}")
  job.pipe = Pipe { unit: :inches, diameter: 24_000, wall: 375, pitch: 2000 }
  job.company = Company.starting(:inches)
  (job.yield_strength, job.operating_pressure) = (52_000_000, 1_000_000)
  job
}

test "each setting is taken up to its limits, and refused past them" {
  (is_inch, field, taken, refused) = each(
    (false, "Yield strength", "160 490", "159.999 490.001 52000"),
    (true, "Yield strength", "23000 71000", "22999 71,001 359"),
    (false, "Operating pressure", "0.001 999", "0 -1"),
    (true, "Operating pressure", "1 1440", "0 -1"),
    (false, "Safety factor", "1 5", "0.72 0.999 5.001"),
    (true, "Safety factor", "1 5", "0.72"),
  )
  tab = open_job(if is_inch { inch_job() } else { one_bowl() })
  before = settings(tab)
  for typed in refused.words() {
    enter(tab, field, typed)
    expect tab.screen().contains("{field}: “{typed}” wasn't used.") and settings(tab) == before
    tab.click("Dismiss")
  }

  for typed in taken.words() {
    enter(tab, field, typed)
    expect tab.value(field) == typed
  }
}

test "the yield and the pressure can be cleared, but the factor can't" {
  tab = open_job(one_bowl())
  for field in ["Yield strength", "Operating pressure", "Safety factor"] { enter(tab, field, "") }
  expect settings(tab) == ["", "", "1.39"]
}

test "a job is the same after a reload, or from its file" {
  tab = open_job(one_bowl())
  tab.click("Save job")
  saved = tab.downloads()[0].text()
  tab.reload()
  for opened in [tab, open_file(saved)] { expect settings(opened) == ["359", "10", "1.39"] }
}

// This is what the page wrote before it gave safe pressures.
fn earlier_save() -> Text {
  readings = "{"10000,".repeat(88)}8500,6000,5000,6000,8500{",10000".repeat(67)}"
  cells = List.filled_by(5, step => "\{\"column\":{8 + step},\"row\":2}").join(",")
  `{"details":{"title":"","reference":"","author":"","notes":""},`
    + `"pipe":{"unit":"millimeters","diameter":400000,"wall":10000,"pitch":50000,"origin":0},`
    + "\"grid\":\{\"rows\":4,\"columns\":40,\"readings\":[{readings}]},"
    + "\"marks\":\{\"corrosion\":[{cells}],\"selected\":[{cells}],"
    + `"weld":[],"long_seam":[],"doubtful":[]},`
    + `"company":{"threshold":10,"spacing":{"along":{"walls":6000},"around":{"walls":6000}},`
    + `"sleeves":{"margin":50000,"clearance":50000,"stock":[300000,750000]}}}`
}

test "a job that was saved earlier opens with both blank, and its group and sleeve as they were" {
  kept = open_blank_tab()
  kept.store(:local, "job", earlier_save())
  kept.visit("/")
  for tab in [kept, open_file(earlier_save())] {
    expect settings(tab) == ["", "", "1.39"]
    expect rows_of(tab, ".groups")
      == ["G1 | 400 to 650 mm | 250 mm | 6:00 to 9:00 | 1 | 5 mm | 50% | S1"]
    expect rows_of(tab, ".sleeves")
      == ["S1 | 750 mm | 150 to 900 mm | G1 | 250 / 250 mm | None painted"]
  }
}

test "a new dig keeps only the factor, and new readings for the same dig keep all three" {
  tab = open_job(one_bowl())
  enter(tab, "Safety factor", "1.25")
  tab.paste(css(".surface"), "{"10 ".repeat(40)}\n".repeat(4))
  is_same_dig = each(false, true)
  if is_same_dig { tab.click("It's the same dig, so keep the paint") }
  tab.click("Use these readings")
  expect settings(tab) == if is_same_dig { ["359", "10", "1.25"] } else { ["", "", "1.25"] }
}
