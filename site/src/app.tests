import test_tabs { css, open_tab }
import ./driving { open_job, three_groups }

with test_tabs

test "the first visit shows the example's groups and sleeves" {
  tab = open_tab("/")
  expect tab.texts(css(".tag")) == ["G1", "G1 cont.", "G2", "G3", "G4"]
  expect tab.texts(css(".sleeve")) == ["S1 · 450", "S2 · 600", "S3 · 450"]
}

test "both screens fit a phone" {
  tab = open_tab("/")
  tab.resize(390, 800)
  expect not tab.overflows_horizontally(css("html"))
  tab.click("Review sheet")
  expect not tab.overflows_horizontally(css("html"))
}

test "clicking and typing at random breaks nothing" {
  set_time_limit(120s)
  open_job(three_groups()).run_random_steps(80)
}
