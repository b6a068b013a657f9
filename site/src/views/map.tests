import test_tabs { css, role }
import ../driving { open_job }
import ../reading { path_of }
import ../rules/drawn_jobs { three_groups, three_verdicts }

with test_tabs

test "the axes and the labels line up with the grid" {
  tab = open_job(three_groups())
  expect tab.texts(css(".clock span")) == ["12:00", "3:00", "6:00", "9:00", "12:00"]
  expect tab.attribute(css(".ruler span", text: "1600"), "style") == "left: 50%;"
  expect tab.attribute(css(".tag", text: "G2"), "style") == "left: 50%; top: 25%;"
}

test "the map names and outlines the groups that don't pass, on the sheet too" {
  tab = open_job(three_verdicts())
  tab.click(role(:tab, each("Map", "Review sheet")))
  expect tab.texts(css(".tag")) == ["G1", "G2 fails", "G3 unproven"]
  expect path_of(tab, ".flagged:not(.unproven) .border") == "M10 2h12v1h-12z"
  expect path_of(tab, ".unproven .border") == "M32 2h3v1h-3z"
}
