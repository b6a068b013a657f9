import test_tabs { css, open_tab, role }
import ./driving { drag_over, enter, open_job }
import ./reading { totals }
import ./rules/drawn_jobs { three_groups }

with test_tabs

test "the first visit shows the example's groups and sleeves" {
  tab = open_tab("/")
  expect tab.texts(css(".tag")) == ["G1 fails", "G1 cont.", "G2 fails", "G3 unproven", "G4"]
  expect tab.texts(css(".sleeve")) == ["S1 · 450", "S2 · 600", "S3 · 450"]
}

test "both screens fit a phone" {
  tab = open_tab("/")
  tab.resize(390, 800)
  expect not tab.overflows_horizontally(css("html"))
  tab.click("Review sheet")
  expect not tab.overflows_horizontally(css("html"))
}

test "every column of the groups' table is in view on a small laptop" {
  tab = open_tab("/")
  tab.resize(1200, 800)
  expect not tab.overflows_horizontally(css(".groups"))
  tab.click("Review sheet")
  expect not tab.overflows_horizontally(css(".groups"))
}

test "what's typed in any field is kept when the page is left" {
  set_time_limit(120s)
  var tab = open_job(three_groups())
  is_closed = each(false, true)
  for screen in ["Map", "Review sheet"] {
    tab.click(role(:tab, screen))
    for field in tab.texts(css("aside label")) {
      typed = match field {
        "Yield strength" => "277"
        "Safety factor" => "1.77"
        else => "77"
      }

      tab.type(field, typed)
      if is_closed {
        tab.close()
        tab = open_tab("/")
      } else {
        tab.reload()
      }

      tab.click(role(:tab, screen))
      expect tab.value(field) == typed
    }
  }
}

test "clicking and typing at random breaks nothing" {
  set_time_limit(120s)
  open_job(three_groups()).run_random_steps(80)
}

// 400 columns and 100 rows, with 200 pits of 4 by 4 cells.
fn largest_grid() -> Text {
  rows = List.filled_by(100, row => {
    List.filled_by(400, column => if column % 20 is 8..=11 and row % 10 < 4 {
      "5.5"
    } else {
      "9.4"
    })
  })

  rows.map(row => row.join("\t")).join("\n")
}

test "the largest grid goes from a paste to a sheet" {
  set_time_limit(120s)
  tab = open_tab("/")
  tab.paste(css(".surface"), largest_grid())
  tab.click("Use these readings")
  tab.click("Auto-paint")
  enter(tab, "Yield strength", "359")
  enter(tab, "Operating pressure", "10")
  tab.click("Sleeve G1")
  drag_over(tab, [(9, 1), (10, 2)])
  tab.click("Review sheet")
  expect tab.texts(css(".totals dd")) == ["200", "1 of 1", "1", "5.5 mm"]
  expect tab.count(css(".verdict")) == 200
}

test "the largest grid can be pasted as depths, and given another wall" {
  set_time_limit(120s)
  tab = open_tab("/")
  tab.paste(css(".surface"), largest_grid().replace("5.5", "4").replace("9.4", "0"))
  tab.click("Pit depth")
  tab.click("Use these readings")
  tab.click("Auto-paint")
  enter(tab, "Nominal wall", "9")
  tab.click("Review sheet")
  expect tab.texts(css(".totals dd")) == ["200", "0 of 0", "0", "5 mm"]
}

test "a group that's 1,000 columns long is assessed, and can be painted on" {
  set_time_limit(120s)
  sound = "9.5 ".repeat(1000) + "\n"
  tab = open_tab("/")
  tab.paste(css(".surface"), sound.repeat(3) + "6 ".repeat(1000) + "\n" + sound.repeat(4))
  tab.click("Use these readings")
  enter(tab, "Yield strength", "359")
  enter(tab, "Operating pressure", "10")
  tab.click("Auto-paint")
  drag_over(tab, [(500, 4)])
  expect totals(tab) == ["≤ 11.40 MPa", "≤ 11.40 MPa"]
  expect tab.has_text(css("figcaption"), "set by 0 to 25000 mm")
}
