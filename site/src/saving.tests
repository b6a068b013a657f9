// A job that's kept in the browser or in a file opens as it was, whichever page saved it.
import test_tabs { BrowserTab, open_tab }
import ./driving { assessed, enter, open_file, open_job, open_stored, starting_kinds }
import ./reading {
  figures, path_of, pressure_settings, ratings, rows_of, says_wall_is_unmeasured, serious_points,
  sleeve_positions,
}
import ./rules/drawn_jobs { bowl_depths, one_bowl, unread_long_seam }

with test_tabs

// Each is just as the page wrote it before it had that feature, so don't bring one up to date.
const before_long_seam: Str = embed "old_saves/before_long_seam.json"
const before_safe_pressures: Str = embed "old_saves/before_safe_pressures.json"
const before_pit_depths: Str = embed "old_saves/before_pit_depths.json"

// This tab after a reload, and another that has opened the file from Save job.
fn reopened(tab: BrowserTab) -> List<BrowserTab> {
  tab.click("Save job")
  saved = tab.downloads()[0].text()
  tab.reload()
  [tab, open_file(saved)]
}

fn opened_both_ways(saved: Str) -> List<BrowserTab> { [open_stored(saved), open_file(saved)] }

test "a job is the same after a reload, or from its file" {
  tab = open_job(one_bowl())
  for opened in reopened(tab) {
    expect pressure_settings(opened) == ["359", "10", "1.39"]
      and ratings(opened) == ["10.98 MPa Passes"]
  }
}

test "a job with a long seam is the same after a reload, or from its file" {
  tab = open_job(unread_long_seam())
  for opened in reopened(tab) {
    expect path_of(opened, ".long-seam")
      == List.filled_by(20, column => "M{column} 1.15h1m-1 .7h1").join("")
    expect sleeve_positions(opened) == ["385 to 665 mm"]
  }
}

test "a job of depths is still one after a reload, or from its file" {
  set_time_limit(120s)
  tab = assessed(bowl_depths())
  for opened in reopened(tab) {
    expect says_wall_is_unmeasured(opened) and starting_kinds(opened) == ["Pit depth"]
    enter(opened, "Nominal wall", "8")
    expect figures(opened) == ["3 mm | 63% | 7.39 MPa | Fails"]
  }
}

test "a saved job that can't be read is reported" {
  tab = open_tab("/")
  tab.store(:local, "job", "[]")
  tab.reload()
  expect tab.is_visible("The job that this browser saved can't be read, so this is the example.")
}

test "a job from before Long seam paint opens with none, and its sleeve moves to sound wall" {
  for tab in opened_both_ways(before_long_seam) {
    expect path_of(tab, ".long-seam") == "" and sleeve_positions(tab) == ["450 to 730 mm"]
    expect rows_of(tab, ".groups")
      == ["G1 | 500 to 550 mm | 50 mm | 6:00 to 9:00 | 1 | 5 mm | 50% | S1"]
    expect serious_points(tab) == [
      "A reading that isn't painted as corrosion shows 80% of the wall gone, at 350 to 400 mm in the 12:00 row.",
    ]
  }
}

test "a job from before safe pressures opens with them blank, and its group and sleeve the same" {
  for tab in opened_both_ways(before_safe_pressures) {
    expect pressure_settings(tab) == ["", "", "1.39"]
    expect rows_of(tab, ".groups")
      == ["G1 | 400 to 650 mm | 250 mm | 6:00 to 9:00 | 1 | 5 mm | 50% | S1"]
    expect rows_of(tab, ".sleeves")
      == ["S1 | 750 mm | 150 to 900 mm | G1 | 250 / 250 mm | None painted"]
  }
}

test "a job from before pit depths opens as wall thickness, with its answers as before" {
  for tab in opened_both_ways(before_pit_depths) {
    expect figures(tab) == ["5 mm | 50% | 10.98 MPa | Passes"]
      and starting_kinds(tab) == ["Wall thickness"]
    expect not says_wall_is_unmeasured(tab)
  }
}
