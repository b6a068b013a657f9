// What Undo keeps, and its keys wherever the cursor is. Only a real browser has its own history.
import json
import random
import test_tabs { BrowserTab, css, open_tab, role }
import ./driving { drag_over, enter, open_job }
import ./reading { rows_of }
import ./rules/drawn_jobs { drawn, in_service, one_bowl }
import ./rules/job { Job }
import ./rules/lengths

with test_tabs

test "Undo keeps the last 100 steps" {
  set_time_limit(120s)
  tab = open_job(in_service([]))
  for margin in 101..=201 { enter(tab, "Margin", "{margin}") }
  for _ in 0..100 { tab.click("Undo") }
  expect tab.value("Margin") == "101" and tab.is_disabled("Undo")
}

test "Undo can't erase what another tab has done" {
  tab = open_job(drawn("10 6.5 10\n10 10 -"))
  tab.click("Auto-paint")
  expect tab.is_enabled("Undo")
  other = open_tab("/")
  other.click("Weld")
  other.press_in(css(".surface"), "space")
  expect tab.count(css(".bead")) == 1 and tab.is_disabled("Undo")
}

test "Ctrl+Z in one setting leaves another as it was entered" {
  tab = open_job(one_bowl())
  enter(tab, "Operating pressure", "12")
  tab.click("Corrosion")
  tab.click("Fine brush")
  drag_over(tab, [(25, 0), (27, 0)])
  tab.click("Margin")
  tab.press("ctrl+z")
  expect tab.value("Operating pressure") == "12"
  tab.click(role(:tab, "Review sheet"))
  expect tab.texts(css(".basis dd"))[10] == "12 MPa"
  expect rows_of(tab, ".groups")[0].contains("| 10.98 MPa | Fails |")
}

const keys: List<Text> = ["ctrl+z", "ctrl+shift+z", "ctrl+y"]
const settings: List<Text> = ["Operating pressure", "Safety factor", "Margin", "Nominal wall"]

// Those settings, as they are in the job that the verdicts come from.
fn in_force(tab: BrowserTab) -> List<Text> {
  job = json.decode<Job>(tab.stored(:local, "job") else panic("the job is saved"))
  pressure = job.operating_pressure else panic("it's never cleared")
  amounts: List<Int> = [
    pressure,
    job.company.safety_factor,
    job.company.sleeves.margin,
    job.pipe.wall,
  ]
  amounts.map(amount => lengths.write(amount))
}

type Step = type | enter | click_field | paint | tick

test "after any steps and keys, each setting that isn't being typed in shows the value in force" {
  set_time_limit(120s)
  var rng = random.new(each(1, 2, 3)), typing: Text? = none
  tab = open_job(one_bowl())
  tab.click("Corrosion")
  for _ in 0..3 {
    var steps: List<Step> = Step.all
    rng.shuffle(edit steps)
    for step in steps {
      field = settings[rng.below(settings.size)]
      match step {
        // One of these is rewritten as it's entered, and one is refused.
        :type | :enter => tab.type(field, ["2", "4", "3.0", "x"][rng.below(4)])
        :click_field => tab.click(field)
        :paint => drag_over(tab, [(20 + rng.below(15), 0)])
        :tick => tab.click("Sleeve G1")
      }

      if step == :enter { tab.press("enter") }
      if tab.is_visible("Dismiss") { tab.click("Dismiss") }
      if step is :type | :enter {
        typing = if step == :type { field } else { none }
      }

      if typing is some(last) and not tab.is_focused(last) { typing = none }
      for key in ["ctrl+z", keys[rng.below(keys.size)]] {
        tab.press(key)
        for at, value in in_force(tab) {
          expect typing == settings[at] or tab.value(settings[at]) == value
        }
      }
    }
  }
}

test "on the sheet and in the paste dialog, the keys reach no entry in another field" {
  set_time_limit(120s)
  (opener, entered, others) = each(
    ("Review sheet", "Prepared by", ["Dig", "Notes for the reviewer"]),
    ("Paste readings", "Readings", ["Column length", "Skip a heading line"]),
  )
  tab = open_job(one_bowl())
  tab.click(opener)
  tab.type(entered, "7")
  for other in others {
    tab.click(other)
    for key in keys {
      tab.press(key)
      expect tab.value(entered) == "7" and tab.is_focused(other)
    }
  }
}
