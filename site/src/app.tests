import test_tabs { css, open_tab, role }
import ./driving { drag_over, enter, open_job, use_and_assess }
import ./reading { points, preview, rows_of, totals }
import ./rules/drawn_jobs { three_groups }

with test_tabs

test "the first visit shows the example's groups and sleeves" {
  tab = open_tab("/")
  expect tab.texts(css(".tag")) == ["G1 fails", "G1 cont.", "G2 fails", "G3 unproven", "G4"]
  expect tab.texts(css(".sleeve")) == ["S1 · 450", "S2 · 600", "S3 · 450"]
}

// README.md walks a newcomer through these same steps.
test "a first dig goes from its pasted readings to a sheet" {
  tab = open_tab("/")
  tab.click("Paste readings")
  tab.type(
    "Readings",
    """
      10 10 10 10 10 10 10 10 10 10 10 10
      10 10 10 10 10 10 10 10 10 10 10 10
      10 10 10 8.5 6 5 6 8.5 10 10 10 10
      10 10 10 10 10 10 10 10 10 10 10 10
      """,
  )
  tab.type("Outside diameter", "400")
  tab.type("Nominal wall", "10")
  tab.type("Column length", "50")
  expect preview(tab) == ["12 along × 4 around, 0 missing"]
  use_and_assess(tab, yield_strength: "359", operating_pressure: "12")
  tab.click("Tick all that don't pass")
  for screen in ["Map", "Review sheet"] {
    tab.click(role(:tab, screen))
    expect rows_of(tab, ".groups")
      == ["G1 | 150 to 400 mm | 250 mm | 6:00 to 9:00 | 1 | 5 mm | 50% | 10.98 MPa | Fails | S1"]
    expect rows_of(tab, ".sleeves")
      == ["S1 | 450 mm | 50 to 500 mm | G1 | 100 / 100 mm | None painted"]
    expect totals(tab) == ["10.98 MPa", "None"]
    expect points(tab) == ["No welds are painted, so the sleeves avoid none."]
  }
}

test "both screens fit a phone" {
  tab = open_tab("/")
  tab.resize(390, 800)
  expect not tab.overflows_horizontally(css("html"))
  tab.click("Review sheet")
  expect not tab.overflows_horizontally(css("html"))
}

test "every column of the groups' table is in view on a small laptop" {
  tab = open_tab("/")
  tab.resize(1200, 800)
  expect not tab.overflows_horizontally(css(".groups"))
  tab.click("Review sheet")
  expect not tab.overflows_horizontally(css(".groups"))
}

test "what's typed in any field is kept when the page is left" {
  set_time_limit(120s)
  var tab = open_job(three_groups())
  is_closed = each(false, true)
  for screen in ["Map", "Review sheet"] {
    tab.click(role(:tab, screen))
    for field in tab.texts(css("aside label")) {
      typed = match field {
        "Yield strength" => "277"
        "Safety factor" => "1.77"
        else => "77"
      }

      tab.type(field, typed)
      if is_closed {
        tab.close()
        tab = open_tab("/")
      } else {
        tab.reload()
      }

      tab.click(role(:tab, screen))
      expect tab.value(field) == typed
    }
  }
}

test "clicking and typing at random breaks nothing" {
  set_time_limit(120s)
  open_job(three_groups()).run_random_steps(80)
}

// 400 columns and 100 rows, with 200 pits of 4 by 4 cells.
fn largest_grid() -> Text {
  rows = List.filled_by(100, row => {
    List.filled_by(400, column => if column % 20 is 8..=11 and row % 10 < 4 {
      "5.5"
    } else {
      "9.4"
    })
  })

  rows.map(row => row.join("\t")).join("\n")
}

test "the largest grid goes from a paste to a sheet" {
  set_time_limit(120s)
  tab = open_tab("/")
  tab.paste(css(".surface"), largest_grid())
  tab.click("Use these readings")
  tab.click("Auto-paint")
  enter(tab, "Yield strength", "359")
  enter(tab, "Operating pressure", "10")
  tab.click("Sleeve G1")
  drag_over(tab, [(9, 1), (10, 2)])
  tab.click("Review sheet")
  expect tab.texts(css(".totals dd")) == ["200", "1 of 1", "1", "5.5 mm"]
  expect tab.count(css(".verdict")) == 200
}

test "the largest grid can be pasted as depths, and given another wall" {
  set_time_limit(120s)
  tab = open_tab("/")
  tab.paste(css(".surface"), largest_grid().replace("5.5", "4").replace("9.4", "0"))
  tab.click("Pit depth")
  tab.click("Use these readings")
  tab.click("Auto-paint")
  enter(tab, "Nominal wall", "9")
  tab.click("Review sheet")
  expect tab.texts(css(".totals dd")) == ["200", "0 of 0", "0", "5 mm"]
}

test "a group that's 1,000 columns long is assessed, and can be painted on" {
  set_time_limit(120s)
  sound = "9.5 ".repeat(1000) + "\n"
  tab = open_tab("/")
  tab.paste(css(".surface"), sound.repeat(3) + "6 ".repeat(1000) + "\n" + sound.repeat(4))
  tab.click("Use these readings")
  enter(tab, "Yield strength", "359")
  enter(tab, "Operating pressure", "10")
  tab.click("Auto-paint")
  drag_over(tab, [(500, 4)])
  expect totals(tab) == ["≤ 11.40 MPa", "≤ 11.40 MPa"]
  expect tab.has_text(css("figcaption"), "set by 0 to 25000 mm")
}
