import json
import test_tabs { css }
import ../driving { enter, open_job }
import ../reading { rows_of }
import ../rules/drawn_jobs { drawn, inch_job, three_groups }
import ../rules/grid { Cell }

with test_tabs

test "a saved job opens as it was, and another file is refused" {
  tab = open_job(three_groups())
  before = rows_of(tab, ".groups")
  tab.click("Save job")
  tab.click("More")
  tab.click("Open the example")
  tab.click("Replace it")
  tab.add_file("other.json", "application/json", "[1]".bytes)
  tab.type(css("input[type=file]"), "other.json")
  expect tab.is_visible("That isn't a job that this page saved. For a grid, use Paste readings.")
  expect tab.count(css(".frame")) == 4
  tab.add_file("job.json", "application/json", tab.downloads()[0].body)
  tab.type(css("input[type=file]"), "job.json")
  expect rows_of(tab, ".groups") == before
}

test "one slip in the menu doesn't cost the dig" {
  tab = open_job(three_groups())
  before = rows_of(tab, ".groups")
  tab.click("More")
  tab.click("Open the example")
  tab.reload()
  expect rows_of(tab, ".groups") == before
}

type Source = example | file | readings

test "every way of replacing the job warns first, and keeps it unless that's accepted" {
  tab = open_job(three_groups())
  before = tab.stored(:local, "job")
  source = Source.all[each(0..Source.all.size)]
  match source {
    :example => for control in ["More", "Open the example"] { tab.click(control) }
    :file => {
      tab.add_file("job.json", "application/json", json.encode(drawn("9 5c")).bytes)
      tab.type(css("input[type=file]"), "job.json")
    }
    :readings => tab.paste(css(".surface"), "9 5")
  }

  expect tab.is_visible("This replaces the open job. To keep a copy of that, use Save job first.")
  is_accepted = each(false, true)
  accept = if source == :readings { "Use these readings" } else { "Replace it" }
  tab.click(if is_accepted { accept } else { "Cancel" })
  expect (tab.stored(:local, "job") != before) == is_accepted
}

test "the profiles download with no figure for an unknown wall" {
  tab = open_job(three_groups())
  tab.click("More")
  tab.click("Download profiles as CSV")
  expect tab.downloads()[0].text().lines() == [
    "group,from_mm,to_mm,thinnest_mm,certainty,doubtful_mm",
    "G1,1150,1200,7,measured,",
    "G1,1200,1250,6,at most,",
    "G1,1250,1300,10,measured,",
    "G1,1300,1350,8,measured,",
    "G2,1600,1650,5,at most,3",
    "G2,1650,1700,8,measured,",
    "G3,2050,2100,,unknown,",
  ]
}

test "the downloads are named for the dig, and an inch job's profiles are in inches" {
  var job = inch_job()
  job.marks.paint(:doubtful, [Cell { column: 4, row: 2 }])
  tab = open_job(job)
  tab.click("Save job")
  tab.click("Review sheet")
  enter(tab, "Dig", "Dig 9")
  for control in ["Save job", "More", "Download profiles as CSV"] { tab.click(control) }
  expect tab.downloads().map(file => file.name)
    == ["Untitled dig.json", "Dig 9.json", "Dig 9 profiles.csv"]
  expect tab.downloads()[2].text().lines() == [
    "group,from_in,to_in,thinnest_in,certainty,doubtful_in",
    "G1,6,8,0.3,measured,",
    "G1,8,10,,unknown,0.2",
    "G1,10,12,0.25,measured,",
  ]
}
