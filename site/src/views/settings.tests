import test_tabs { css, role }
import ../driving { drag_over, enter, open_job }
import ../reading { rows_of }
import ../rules/drawn_jobs { drawn, three_groups }

with test_tabs

test "a distance that just spans the gap merges two groups" {
  tab = open_job(three_groups())
  enter(tab, "Along", "249.9")
  expect tab.count(css(".frame")) == 3
  enter(tab, "Along", "25t")
  enter(tab, "Around", "80")
  expect tab.texts(css(".hint")) == ["250 mm, 5 columns", "80 mm, 1 row"]
  expect tab.count(css(".frame")) == 2
  expect rows_of(tab, ".sleeves") == ["S1 | 900 mm | 1050 to 1950 mm | G1 | 100 / 250 mm | 200 mm"]
  enter(tab, "Outside diameter", "200")
  expect tab.is_visible("80 mm, 0 rows")
}

test "the sleeves follow the margin, the clearance and the stock" {
  tab = open_job(three_groups())
  enter(tab, "Margin", "75")
  enter(tab, "Weld clearance", "25")
  enter(tab, "Stock lengths", "700 699 800")
  expect tab.value("Stock lengths") == "699, 700, 800"
  expect rows_of(tab, ".sleeves") == ["S1 | 700 mm | 1075 to 1775 mm | G1, G2 | 75 / 75 mm | 25 mm"]
}

test "the groups follow the pipe's dimensions, and a reading that's taken again" {
  tab = open_job(three_groups())
  enter(tab, "Nominal wall", "8")
  enter(tab, "Column length", "20")
  enter(tab, "Grid starts at", "-100")
  drag_over(tab, [(4, 3)])

  // Clicking another cell ends the entry, which still belongs to the first.
  tab.type("-20 to 0 mm at 9:00", "2")
  drag_over(tab, [(0, 0)])
  expect tab.value("-100 to -80 mm at 12:00") == "10"
  expect rows_of(tab, ".groups")[0]
    .starts_with("G1 | -40 to 40 mm | 80 mm | 9:00 to 3:00 | 2 | 2 mm | 75% |")
}

test "an entry that can't be read changes nothing, and says so" {
  tab = open_job(three_groups())
  enter(tab, "Weld clearance", "0")
  expect tab.is_visible(
    "Weld clearance: “0” wasn't used. Enter a number above 0, with up to three digits after a decimal point."
  )
  expect tab.value("Weld clearance") == "50" and tab.is_disabled("Undo")
}

test "a correction that's refused says so, though a click on the next cell ended it" {
  tab = open_job(three_groups())
  drag_over(tab, [(0, 0)])
  tab.type("1000 to 1050 mm at 12:00", "2.1mm")
  drag_over(tab, [(1, 0)])
  expect tab.screen().contains("“2.1mm” wasn't used")
}

type Ending = enter | next_field | next_cell | sheet | printing

test "every field's refusal can be read, however the entry is ended" {
  set_time_limit(120s)
  tab = open_job(three_groups())
  for ending in Ending.all {
    drag_over(tab, [(0, 0)])
    for at, field in tab.texts(css(".settings label")) {
      tab.type(field, "{at} {ending.name}")
      match ending {
        :enter => tab.press("enter")
        :next_field => tab.press("tab")
        :next_cell => drag_over(tab, [(1, 0)])
        :sheet => tab.click(role(:tab, "Review sheet"))
        :printing => tab.press("ctrl+p")
      }

      expect tab.has_text(css("body"), "“{at} {ending.name}” wasn't used")
      tab.click("Dismiss")
      if ending is :sheet | :printing { tab.click(role(:tab, "Map")) }
      if ending == :next_cell { drag_over(tab, [(0, 0)]) }
    }
  }
}

test "a length that's refused for its decimals says so" {
  tab = open_job(three_groups())
  typed = each("0.3125", "0,375")
  for field in tab.texts(css(".settings label")).filter(label => not label.ends_with("%")) {
    enter(tab, field, typed)
    expect tab.has_text(css("body"), "up to three digits after a decimal point")
    tab.click("Dismiss")
  }
}

test "the threshold decides what auto-paint takes" {
  tab = open_job(drawn("10 10 10 8 7 6"))
  enter(tab, "Loss that counts as thin, %", "30")
  tab.click("Auto-paint")
  expect tab.is_visible("Painted as corrosion: 2 thin and 0 missing.")
}
