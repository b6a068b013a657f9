import test_tabs { css }
import ../driving { enter, open_job }
import ../rules/drawn_jobs { drawn }

with test_tabs

test "a group that no stock sleeve covers says what it needs" {
  tab = open_job(drawn("10 10 5c 5c 10 10 10 10w"))
  expect tab.is_visible("The page found nothing to raise.")
  enter(tab, "Stock lengths", "150")
  tab.click("Cover G1 with a sleeve")
  reason = "No stock sleeve is long enough. It needs at least 200 mm, from 50 to 250 mm."
  expect tab.texts(css(".alert")) == [reason] and tab.texts(css(".tag")) == ["G1 not covered"]
  expect tab.texts(css(".points span")) == ["G1", "It isn't covered. {reason}"]
  enter(tab, "Stock lengths", "150 200")
  expect tab.count(css(".alert")) == 0 and tab.texts(css(".sleeve")) == ["S1 · 200"]
}
