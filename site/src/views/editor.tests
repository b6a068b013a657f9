import test_tabs { BrowserTab, css, open_tab, role }
import ../driving { drag_over, open_job, point_at_cell }
import ../reading { path_of }
import ../rules/drawn_jobs { drawn }

with test_tabs

fn open_small() -> BrowserTab {
  open_job(drawn("""
    10 10 10  10 10 10 10 10 10 10 10 10 10 10 10 10 10 10 10 10
    10 10 6.5 10 10 10 10 10 10 10 10 10 10 10 10 10 10 10 10 10
    10 10 10  10 10 10 10 -  10 10 10 10 10 10 10 10 10 10 10 10
    10 10 10  10 10 10 10 10 10 10 10 10 10 10 10 10 10 10 10 10
    """))
}

test "painting joins patches across the top seam, and each stroke is one step to undo" {
  tab = open_small()
  tab.click("Corrosion")
  tab.click("Fine brush")
  drag_over(tab, [(2, 0), (4, 0)])
  drag_over(tab, [(6, 3)])
  drag_over(tab, [(6, 3)])
  expect path_of(tab, ".frame") == "M2 3h5v2h-5zM2 -1h5v2h-5z"
  tab.click("Undo")
  expect path_of(tab, ".frame") == "M2 0h3v1h-3z"
  tab.click("Redo")
  tab.reload()
  expect tab.texts(css(".tag")) == ["G1", "G1 cont."]
}

test "the eraser takes only the kind of paint in hand" {
  tab = open_small()
  tab.press("w")
  drag_over(tab, [(3, 1)])
  tab.press("c")
  drag_over(tab, [(3, 1)])
  expect path_of(tab, ".frame") == "M2 0h3v3h-3z"
  tab.press("e")
  drag_over(tab, [(3, 1)])
  expect tab.count(css(".frame")) == 0
  expect path_of(tab, ".weld") == "M3 0h1v1h-1zM3 1h1v1h-1zM3 2h1v1h-1zM3 3h1v1h-1z"
}

test "a long seam is painted, erased, undone and kept, and shows on the sheet" {
  tab = open_small()
  tab.click("Long seam")
  drag_over(tab, [(2, 1), (3, 2), (4, 1)])
  painted = "M2 1.15h1m-1 .7h1M3 1.15h1m-1 .7h1M4 1.15h1m-1 .7h1"
  expect path_of(tab, ".long-seam") == painted and path_of(tab, ".weld") == ""
  expect tab.texts(css("output")) == ["10 mm, 0% loss · 200 to 250 mm at 3:00 · long seam"]
  for key in ["w", "l", "e"] { tab.press(key) }
  drag_over(tab, [(3, 1), (4, 1)])
  expect path_of(tab, ".long-seam") == "M2 1.15h1m-1 .7h1"
  tab.click("Undo")
  tab.reload()
  tab.click("Review sheet")
  expect path_of(tab, ".sheet .long-seam") == painted
  expect tab.texts(css(".sheet .legend span:has(.key-long-seam)")) == ["Long seam"]
}

test "a ticked group keeps its sleeve when the part that was painted first is erased" {
  tab = open_job(drawn("10 10 10 10cs 4 4 10 10 10 10"))
  tab.click("Auto-paint")
  for control in ["Corrosion", "Fine brush", "Erase"] { tab.click(control) }
  drag_over(tab, [(3, 0)])
  expect path_of(tab, ".frame") == "M4 0h2v1h-2z"
  expect tab.texts(css(".groups .badge")) == ["S1"]
}

test "a stroke that's interrupted paints nothing" {
  tab = open_small()
  tab.click("Corrosion")
  point_at_cell(tab, 2, 1)
  tab.pointer_down()
  expect tab.count(css(".stroke")) == 1
  tab.press(each("escape", "w", "ctrl+z"))
  point_at_cell(tab, 5, 1)
  tab.pointer_up()
  expect tab.count(css(".stroke")) == 0 and tab.is_disabled("Undo")
}

test "a second finger doesn't paint, and nor does a canceled touch" {
  tab = open_small()
  tab.click("Doubtful")
  tab.finger_down(css(".surface"), 5.5, 0.5)
  tab.cancel_touch()
  tab.finger_down(css(".surface"), 2.5, 1.5)
  tab.finger_down(css(".surface"), 9.5, 2.5, finger: 2)
  tab.finger_move(css(".surface"), 12.5, 2.5, finger: 2)
  tab.finger_up(finger: 2)
  tab.finger_up()
  expect path_of(tab, ".doubtful") == "M2.5 1l.5 .5l-.5 .5l-.5 -.5z"
}

test "the keys read cells out, and paint a box across the top seam" {
  tab = open_small()
  tab.click("Corrosion")
  tab.click("Box")
  tab.focus(css(".surface"))
  for key in ["right", "right", "down"] { tab.press(key) }
  expect tab.texts(css("output")) == ["6.5 mm, 35% loss · 100 to 150 mm at 3:00"]
  for key in ["space", "up", "up", "shift+right", "space", "up"] { tab.press(key) }
  expect path_of(tab, ".frame") == "M2 3h6v3h-6zM2 -1h6v3h-6z"
  expect tab.texts(css("output")) == ["No reading · 350 to 400 mm at 6:00"]
}

test "Space paints at the cursor after a look at the sheet" {
  tab = open_small()
  tab.click("Doubtful")
  tab.press_in(css(".surface"), "shift+right")
  tab.click("Review sheet")
  tab.click(role(:tab, "Map"))
  expect path_of(tab, ".cursor") == "M5 0h1v1h-1z"
  tab.press_in(css(".surface"), "space")
  expect path_of(tab, ".doubtful") == "M5.5 0l.5 .5l-.5 .5l-.5 -.5z"
}

type Move = cross_the_top_seam | drag_off_the_end | visit_the_sheet | paste_another_grid

fn make_move(tab: BrowserTab, move: Move) {
  match move {
    :cross_the_top_seam => for key in ["right", "up"] { tab.press_in(css(".surface"), key) }
    :drag_off_the_end => drag_over(tab, [(2, 1), (21, 2)])
    :visit_the_sheet => for screen in ["Review sheet", "Map"] { tab.click(role(:tab, screen)) }
    :paste_another_grid => {
      tab.paste(css(".surface"), "{"10 ".repeat(18)}\n".repeat(6))
      tab.click("Use these readings")
    }
  }
}

test "whatever came before, Space paints the cell where the cursor is drawn" {
  set_time_limit(120s)
  tab = open_small()
  drag_over(tab, [(3, 2)])
  for _ in 0..2 { make_move(tab, Move.all[each(0..Move.all.size)]) }
  tab.press_in(css(".surface"), "d")
  (column, row) = path_of(tab, ".cursor").cut('h').0.cut(' ')
  tab.press("space")
  expect path_of(tab, ".doubtful") == "{column}.5 {row else ""}l.5 .5l-.5 .5l-.5 -.5z"
}

test "auto-paint takes thin readings and missing ones" {
  tab = open_small()
  expect path_of(tab, "path.shade-3") == "M2 1h1v1h-1z"
    and path_of(tab, ".missing") == "M7 2h1v1h-1z"
  tab.click("Auto-paint")
  expect tab.is_visible("Painted as corrosion: 1 thin and 1 missing.")
  expect path_of(tab, ".corrosion") == "M2 1h1M2 2h1M2 1v1M3 1v1M7 2h1M7 3h1M7 2v1M8 2v1"
}

test "zooming keeps the middle in view, writes the readings in, and still paints the right cell" {
  tab = open_tab("/")
  expect tab.count(css(".figures")) == 0
  tab.click("Zoom in")
  expect tab.texts(css(".figures span:nth-child({10 * 96 + 61})")) == ["3.1"]
  tab.click("Doubtful")
  drag_over(tab, [(48, 18)])
  expect path_of(tab, ".doubtful").contains("M48.5 18l")
}
