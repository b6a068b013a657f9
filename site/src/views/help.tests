import test_tabs { css }
import ../driving { open_job }
import ../rules/drawn_jobs { in_service }

with test_tabs

test "the help opens from the menu, gives the limits of a pass, and closes" {
  tab = open_job(in_service([]))
  for control in ["More", "How it works"] { tab.click(control) }
  expect tab.has_text(css("dialog"), "its loss is 80% or more")
  expect tab.has_text(css("dialog"), "less than 8 times the wall")
  tab.click("Close")
  expect tab.count(css("dialog")) == 0
}
