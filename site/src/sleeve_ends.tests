// Where a sleeve may end, and what the page says about it. Column 7 is at 350 to 400 mm.
import test_tabs { BrowserTab, css }
import ./driving { enter, open_job }
import ./rules/drawn_jobs { one_pit }

with test_tabs

fn positions(tab: BrowserTab) -> List<Text> { tab.texts(css(".sleeves tbody tr > :nth-child(3)")) }

test "on sound wall, a sleeve is centered on its pit" {
  expect positions(open_job(one_pit())) == ["385 to 665 mm"]
}

test "a sleeve slides clear of a thin reading that isn't painted" {
  tab = open_job(one_pit([(7, 0, "2")]))
  expect positions(tab) == ["450 to 730 mm"]
  expect tab.texts(css(".tag")) == ["G1"]
}

test "it slides clear of a reading that's only just thin, or is missing or doubtful" {
  tab = open_job(one_pit([(7, 0, each("9", "-", "10d"))]))
  expect positions(tab) == ["450 to 730 mm"]
}

test "a loss that only rounds up to the threshold isn't thin" {
  tab = open_job(one_pit([(7, 0, "9.05")]))
  expect positions(tab) == ["385 to 665 mm"]
  tab.click("Auto-paint")
  expect tab.is_visible("Every thin or missing reading is painted already.")
}

test "a sleeve may bridge an unsound cell, which joins no groups" {
  tab = open_job(one_pit([(9, 2, "2"), (8, 2, "-"), (7, 2, "5cs")]))
  enter(tab, "Stock lengths", "300")
  expect tab.texts(css(".tag")) == ["G1", "G2"]
  expect positions(tab) == ["300 to 600 mm"]
}
