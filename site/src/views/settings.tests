import test_tabs { css, role }
import ../driving { assessed, drag_over, enter, open_job }
import ../reading { figures, pressure_settings, ratings, rows_of, totals }
import ../rules/drawn_jobs {
  bowl_depths, bowl_thicknesses, drawn, inch_job, one_bowl, three_groups,
}

with test_tabs

test "a distance that just spans the gap merges two groups" {
  tab = open_job(three_groups())
  enter(tab, "Along", "249.9")
  expect tab.count(css(".frame")) == 3
  enter(tab, "Along", "25t")
  enter(tab, "Around", "80")
  expect tab.texts(css(".hint")) == ["250 mm, 5 columns", "80 mm, 1 row"]
  expect tab.count(css(".frame")) == 2
  expect rows_of(tab, ".sleeves") == ["S1 | 900 mm | 1050 to 1950 mm | G1 | 100 / 250 mm | 200 mm"]
  enter(tab, "Outside diameter", "200")
  expect tab.is_visible("80 mm, 0 rows")
}

test "the sleeves follow the margin, the clearance and the stock" {
  tab = open_job(three_groups())
  enter(tab, "Margin", "75")
  enter(tab, "Weld clearance", "25")
  enter(tab, "Stock lengths", "700 699 800")
  expect tab.value("Stock lengths") == "699, 700, 800"
  expect rows_of(tab, ".sleeves") == ["S1 | 700 mm | 1075 to 1775 mm | G1, G2 | 75 / 75 mm | 25 mm"]
}

test "the groups follow the pipe's dimensions, and a reading that's taken again" {
  tab = open_job(three_groups())
  enter(tab, "Nominal wall", "8")
  enter(tab, "Column length", "20")
  enter(tab, "Grid starts at", "-100")
  drag_over(tab, [(4, 3)])

  // Clicking another cell ends the entry, which still belongs to the first.
  tab.type("-20 to 0 mm at 9:00", "2")
  drag_over(tab, [(0, 0)])
  expect tab.value("-100 to -80 mm at 12:00") == "10"
  expect rows_of(tab, ".groups")[0]
    .starts_with("G1 | -40 to 40 mm | 80 mm | 9:00 to 3:00 | 2 | 2 mm | 75% |")
}

test "an entry that can't be read changes nothing, and says so" {
  tab = open_job(three_groups())
  enter(tab, "Weld clearance", "0")
  expect tab.is_visible(
    "Weld clearance: “0” wasn't used. Enter a number above 0, with up to three digits after a decimal point."
  )
  expect tab.value("Weld clearance") == "50" and tab.is_disabled("Undo")
}

test "a correction that's refused says so, though a click on the next cell ended it" {
  tab = open_job(three_groups())
  drag_over(tab, [(0, 0)])
  tab.type("1000 to 1050 mm at 12:00", "2.1mm")
  drag_over(tab, [(1, 0)])
  expect tab.screen().contains("“2.1mm” wasn't used")
}

type Ending = enter | next_field | next_cell | sheet | printing

test "every field's refusal can be read, however the entry is ended" {
  set_time_limit(120s)
  tab = open_job(three_groups())
  for ending in Ending.all {
    drag_over(tab, [(0, 0)])
    for at, field in tab.texts(css(".settings label")) {
      tab.type(field, "{at} {ending.name}")
      match ending {
        :enter => tab.press("enter")
        :next_field => tab.press("tab")
        :next_cell => drag_over(tab, [(1, 0)])
        :sheet => tab.click(role(:tab, "Review sheet"))
        :printing => tab.press("ctrl+p")
      }

      expect tab.has_text(css("body"), "“{at} {ending.name}” wasn't used")
      tab.click("Dismiss")
      if ending is :sheet | :printing { tab.click(role(:tab, "Map")) }
      if ending == :next_cell { drag_over(tab, [(0, 0)]) }
    }
  }
}

test "a length that's refused for its decimals says so" {
  tab = open_job(three_groups())
  typed = each("0.3125", "0,375")
  for field in tab.texts(css(".settings label")).filter(label => not label.ends_with("%")) {
    enter(tab, field, typed)
    expect tab.has_text(css("body"), "up to three digits after a decimal point")
    tab.click("Dismiss")
  }
}

test "the threshold decides what auto-paint takes" {
  tab = open_job(drawn("10 10 10 8 7 6"))
  enter(tab, "Loss that counts as thin, %", "30")
  tab.click("Auto-paint")
  expect tab.is_visible("Painted as corrosion: 2 thin and 0 missing.")
}

test "each setting is taken up to its limits, and refused past them" {
  (is_inch, field, taken, refused) = each(
    (false, "Yield strength", "160 490", "159.999 490.001 52000"),
    (true, "Yield strength", "23000 71000", "22999 71,001 359"),
    (false, "Operating pressure", "0.001 999", "0 -1"),
    (true, "Operating pressure", "1 1440", "0 -1"),
    (false, "Safety factor", "1 5", "0.72 0.999 5.001"),
    (true, "Safety factor", "1 5", "0.72"),
  )
  tab = open_job(if is_inch { inch_job() } else { one_bowl() })
  before = pressure_settings(tab)
  for typed in refused.words() {
    enter(tab, field, typed)
    expect tab.screen().contains("{field}: “{typed}” wasn't used.")
      and pressure_settings(tab) == before
    tab.click("Dismiss")
  }

  for typed in taken.words() {
    enter(tab, field, typed)
    expect tab.value(field) == typed
  }
}

test "the yield and the pressure can be cleared, but the factor can't" {
  tab = open_job(one_bowl())
  for field in ["Yield strength", "Operating pressure", "Safety factor"] { enter(tab, field, "") }
  expect pressure_settings(tab) == ["", "", "1.39"]
}

test "clearing a setting takes away every figure and verdict, and Undo brings them back" {
  tab = open_job(one_bowl())
  notice = "Safe pressures aren't assessed until both the yield strength and the operating pressure are entered."
  expect not tab.is_visible(notice)
  enter(tab, each("Operating pressure", "Yield strength"), "")
  for screen in ["Review sheet", "Map"] {
    tab.click(role(:tab, screen))
    expect tab.is_visible(notice) and tab.count(css(".verdict, .weakest-run, .lowest")) == 0
    expect not tab.screen().contains("10.98")
  }

  expect tab.is_disabled("Tick all that don't pass")
  tab.click("Undo")
  expect ratings(tab) == ["10.98 MPa Passes"] and totals(tab) == ["10.98 MPa", "10.98 MPa"]
}

test "the wall left moves with the nominal wall, in one Undo step" {
  tab = assessed(bowl_depths())
  enter(tab, "Nominal wall", "8")
  expect figures(tab) == ["3 mm | 63% | 7.39 MPa | Fails"]
  tab.click("Undo")
  expect figures(tab) == ["5 mm | 50% | 10.98 MPa | Passes"] and tab.value("Nominal wall") == "10"
}

test "in a job of wall thickness, the readings stay as the nominal wall changes" {
  tab = assessed(bowl_thicknesses(), "Wall thickness")
  enter(tab, "Nominal wall", "8")
  expect figures(tab) == ["5 mm | 38% | 9.99 MPa | Fails"]
}

test "the nominal wall can come down to the deepest pit, and no further" {
  tab = assessed(bowl_depths())
  before = tab.stored(:local, "job")
  enter(tab, "Nominal wall", "4.9")
  expect tab.is_visible(
    "Nominal wall: “4.9” wasn't used. Enter at least 5 mm, the depth of the deepest pit."
  )
  expect tab.value("Nominal wall") == "10" and tab.stored(:local, "job") == before
  enter(tab, "Nominal wall", "5")
  expect figures(tab) == ["0 mm | 100% | No figure | Fails"]
}

test "a correction is the wall left, and its depth is kept from then on" {
  set_time_limit(120s)
  tab = assessed(bowl_depths())
  tab.click("Inspect")
  drag_over(tab, [(10, 2)])
  expect tab.is_visible("Enter the wall left, and not the depth.")
  enter(tab, "500 to 550 mm at 6:00", "4")
  expect figures(tab)[0].starts_with("4 mm | 60% |")
  enter(tab, "Nominal wall", "12")
  expect figures(tab) == ["6 mm | 50% | 14.07 MPa | Passes"]
}
