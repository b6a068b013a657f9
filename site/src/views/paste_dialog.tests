import test_tabs { css }
import ../driving { open_job }
import ../reading { column_of, preview, rows_of }
import ../rules/drawn_jobs { drawn, in_service, three_groups }

with test_tabs

test "pasted readings start a new dig, which Undo takes back" {
  tab = open_job(three_groups())
  tab.click("Review sheet")
  tab.click("Paste readings")
  tab.type("Readings", "0.375\t0.375\t0.375\n0.375\t0.150\t")
  expect tab.is_visible("3 along × 2 around, 1 missing")
  expect tab.is_visible(
    "The median reading is 0.375 mm, but the nominal wall is 10 mm. Check the wall and the unit."
  )
  tab.type("Unit", "inches")
  expect tab.is_visible(
    "Enter an outside diameter above 0, with up to three digits after a decimal point."
  ) and tab.is_disabled("Use these readings")
  tab.type("Outside diameter", "12.75")
  tab.type("Nominal wall", "0.375")
  tab.type("Column length", "0.5")
  tab.type("Grid starts at", "20")
  tab.click("Use these readings")
  expect tab.is_visible("There are no groups yet. Paint some corrosion, or try Auto-paint.")
  expect tab.value("Stock lengths") == "12, 18, 24, 36"
  tab.click("Auto-paint")
  expect rows_of(tab, ".groups")
    == ["G1 | 20.5 to 21.5 in | 1 in | 6:00 to 12:00 | 1 | ≤ 0.15 in | ≥ 60% | Not selected"]
  tab.click("Undo")
  tab.click("Undo")
  expect tab.count(css(".frame")) == 3
}

test "a bad value is pointed out, and canceling changes nothing" {
  tab = open_job(three_groups())
  tab.paste(css(".surface"), "clock,A,B\n12:00,9,8")
  expect tab.is_visible("Line 1, value 1: “clock” isn't a thickness. Write - if it's missing.")
  tab.click("Skip a heading line")
  tab.click("Skip a label on each line")
  tab.click("My lines run around the pipe")
  expect tab.is_visible("1 along × 2 around, 0 missing")
  tab.click("Cancel")
  expect tab.count(css("dialog")) == 0 and tab.is_disabled("Undo")
}

test "a file of the same size can keep the paint, but one of another size can't" {
  tab = open_job(drawn("10 -c 10"))
  tab.click("Paste readings")
  tab.add_file("again.csv", "text/csv", "10,4,10".bytes)
  tab.drop_files(css(".drop-zone"), ["again.csv"])
  tab.click("It's the same dig, so keep the paint")
  is_resized = each(false, true)
  if is_resized { tab.type("Readings", "10") }
  tab.click("Use these readings")
  captions: List<Text> = if is_resized { [] } else { ["G1 Thinnest: 4 mm · Loss: 60%"] }
  expect tab.texts(css("figcaption")) == captions
}

// One column of 40 lines, with this on the first six, and a pit from the 17th.
fn one_column(unread: Str) -> Text {
  "{unread}\n".repeat(6) + "10\n".repeat(10) + "8.5\n6\n5\n6\n8.5\n" + "10\n".repeat(19)
}

test "blanks at the top of a single column are refused, whether it's pasted or from a file" {
  (heading, line) = each(("", 1), ("Wall\n", 2))
  text = "{heading}{one_column("")}"
  tab = open_job(in_service([]))
  if each(false, true) {
    tab.click("Paste readings")
    tab.add_file("column.csv", "text/csv", text.replace("\n", "\r\n").bytes)
    tab.drop_files(css(".drop-zone"), ["column.csv"])
  } else {
    tab.paste(css(".surface"), text)
  }

  tab.click("My lines run around the pipe")
  if heading != "" { tab.click("Skip a heading line") }
  expect preview(tab)
    == ["Line {line} is blank. Write - if it's a missing reading, or else delete the line."]
  expect tab.is_disabled("Use these readings")
}

test "dashes keep a single column's places, and blank lines after it are ignored" {
  tab = open_job(in_service([]))
  tab.paste(css(".surface"), "{one_column("-")}\n\n")
  tab.click("My lines run around the pipe")
  expect preview(tab) == ["40 along × 1 around, 6 missing"]
  tab.click("Use these readings")
  tab.click("Auto-paint")
  expect column_of(tab, ".groups", "Position") == ["0 to 300 mm", "800 to 1050 mm"]
}

test "blank lines around a wider table are ignored" {
  sound = "{"10\t".repeat(39)}10\n"
  pitted = "{"10\t".repeat(8)}8.5\t6\t5\t6\t8.5{"\t10".repeat(27)}\n"
  tab = open_job(in_service([]))
  tab.paste(css(".surface"), "\n\n{sound}{sound}{pitted}{sound}\n\n")
  expect preview(tab) == ["40 along × 4 around, 0 missing"]
}
