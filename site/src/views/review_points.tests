import test_tabs { css }
import ../driving { open_job }
import ../reading { check_the_pipe, points, serious_points, sleeve_positions, stretches }
import ../rules/drawn_jobs { in_service, one_pit, ring }

with test_tabs

test "the serious points come first, each kind by pipe, groups, sleeves and then grid" {
  var job = in_service(
    ring(11, "10w") + [
      (0, 0, "10l ".repeat(40)),
      (11, 0, "10lw"),
      (0, 2, "1c -c"),
      (9, 2, "7cs 4csd"),
      (24, 1, "1.5"),
      (29, 2, "-"),
      (34, 2, "13"),
    ]
  )
  job.pipe.diameter = 79_000
  job.company.sleeves.stock = [300_000]
  tab = open_job(job)
  subjects = tab.texts(css(".points .badge"))
  texts = points(tab)
  expect List.filled_by(texts.size, at => "{subjects[at]}: {texts[at]}") == [
    "Pipe: {check_the_pipe("79")}",
    "G1: It fails, and no sleeve covers it. Its loss is 80% or more, where the method stops. Its box has a missing or doubtful reading. It reaches an end of the grid. The outside diameter is less than 8 times the nominal wall.",
    "G1: A reading shows 90% of the wall gone.",
    "G1: It may run on past the grid, since it reaches the end. Measure more pipe.",
    "Grid: A reading that isn't painted as corrosion shows 85% of the wall gone, at 1200 to 1250 mm in the 3:00 row.",
    "Grid: 1 reading is thin but not painted as corrosion, down to 1.5 mm. It has no safe pressure until it's painted.",
    "G1: 1 reading is missing, so the wall may be thinner than shown.",
    "G2: Its thinnest reading, 4 mm, is doubtful. Measure it again.",
    "S1: It bridges the weld at 550 to 600 mm.",
    "S1: Its end at 350 mm crosses the long seam in the 12:00 row.",
    "S1: Its end at 650 mm crosses the long seam in the 12:00 row.",
    "Grid: 1 reading is missing or doubtful outside the painted corrosion. The wall there is unknown.",
    "Grid: 1 reading is over 125% of the nominal wall. Check for a typing slip.",
    "Grid: 2 stretches have unsound wall, where no sleeve may end: thin, missing or doubtful, and not painted as corrosion. Measure again at:",
  ]
  expect serious_points(tab) == texts[..6]
  expect stretches(tab) == ["1200 to 1250 mm", "1450 to 1500 mm"]
}

test "a point gives all of a group's reasons, even if it's ticked but can't be covered" {
  tab = open_job(in_service([(0, 2, "2cs -cl 10w 9")]))
  expect serious_points(tab)[0]
    == "It fails, and no sleeve covers it. Its loss is 80% or more, where the method stops. Its box has a missing or doubtful reading. Thin, missing or doubtful wall would merge with it if painted as corrosion. It reaches an end of the grid. It's on or beside a weld. It's on or beside the long seam."
  expect tab.texts(css(".tag")) == ["G1 fails, not covered"]
}

test "a group in the first or last column may run on, even if it isn't ticked" {
  tab = open_job(one_pit(pit_column: each(0, 19)))
  tab.click("Sleeve G1")
  expect sleeve_positions(tab) == []
  expect serious_points(tab)
    == ["It may run on past the grid, since it reaches the end. Measure more pipe."]
}
