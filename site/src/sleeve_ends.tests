// Where a sleeve may end, and what the page says about it. Column 7 is at 350 to 400 mm.
import test_tabs { BrowserTab, css }
import ./driving { open_job }
import ./rules/drawn_jobs { one_pit }

with test_tabs

fn positions(tab: BrowserTab) -> List<Text> { tab.texts(css(".sleeves tbody tr > :nth-child(3)")) }

test "on sound wall, a sleeve is centered on its pit" {
  expect positions(open_job(one_pit())) == ["385 to 665 mm"]
}

test "a sleeve slides clear of a thin reading that isn't painted" {
  tab = open_job(one_pit([(7, 0, "2")]))
  expect positions(tab) == ["450 to 730 mm"]
  expect tab.texts(css(".tag")) == ["G1"]
}
