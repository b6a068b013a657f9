import test_tabs { css, role }
import ../driving { drag_over, open_job }
import ../reading { path_of }
import ../rules/drawn_jobs { drawn, three_groups }

with test_tabs

test "the profile plots each column's thinnest reading, for whichever group is picked" {
  tab = open_job(three_groups())
  expect tab.texts(css("figcaption")) == ["G1 Thinnest: ≤ 6 mm · Loss: ≥ 40%"]
  expect path_of(tab, ".exact") == "M0 0V-7000h1V0zM2 0V-10000h1V0zM3 0V-8000h1V0z"
  expect path_of(tab, ".at-most") == "M1 0V-6000h1V0z"
  expect tab.texts(css(".distance")) == ["1150", "1200", "1250", "1300", "1350"]

  // The cut has nothing for the missing reading, and three fifths of the wall from 12:00 to 3:00.
  expect tab.name_of(css(".cut")) == "The wall around the pipe at 1200 mm"
  expect tab.count(css(".cut path")) == 3
  expect path_of(tab, ".cut .shade-4").starts_with("M0.00 -65.00A65 65 0 0 1 45.96 -45.96")

  drag_over(tab, [(12, 2)])
  expect tab.texts(css("figcaption")) == ["G2 Thinnest: ≤ 5 mm · Loss: ≥ 50% · Doubtful: 3 mm"]
  expect path_of(tab, ".river-bottom") == "M0 -5000h1V-8000h1"
  expect tab.attribute(css(".suspect"), "style") == "left: 25%; bottom: 30%;"

  tab.click(role(:button, "G3"))
  expect tab.texts(css("figcaption")) == ["G3 Thinnest: Unknown · Loss: Unknown"]
}

test "the line breaks at a column with no reading" {
  tab = open_job(drawn("7c -c 6c 5c"))
  expect path_of(tab, ".river-bottom") == "M0 -7000h1M2 -6000h1V-5000h1"
  expect tab.attribute(css(".unknown"), "style") == "left: 25%; width: 25%;"
}

test "the section is cut at the deepest pit, even if that's doubtful" {
  tab = open_job(drawn("5c 8c 2cd"))
  expect tab.name_of(css(".cut")) == "The wall around the pipe at 100 mm"
}
