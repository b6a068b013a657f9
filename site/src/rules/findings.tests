import ./drawn_jobs { drawn, in_service }

const unsound_wall = "unsound wall, where no sleeve may end: thin, missing or doubtful, and not painted as corrosion. Measure again at:"

fn remarks_for(job: Job) -> List<Text> {
  review(job, assessment.assess(job)).map(it => "{it.subject}: {it.text}")
}

fn remarks_on(picture: Str) -> List<Text> { remarks_for(drawn(picture)) }

expect remarks_on("10 10 5c 10 14w 10") == []

// With one row, a long seam goes all the way round.
expect remarks_on("10 10 5c 10 14l 10") == []

test "a gap in the readings is raised whether it's in a group, near one or far away" {
  expect remarks_on("10 10 5c -c 6cd 10 - - 10") == [
    "G1: 1 reading is missing, so the wall may be thinner than shown.",
    "G1: 1 reading is doubtful, so the wall may be thinner than shown.",
    "G1: 1 reading is missing or doubtful within the interaction distances, so the group may be larger than painted.",
    "Grid: 2 readings are missing or doubtful outside the painted corrosion. The wall there is unknown.",
    "Grid: 1 stretch has {unsound_wall}",
  ]
}

test "a missing reading just across the top seam from a group is raised" {
  expect remarks_on("10 5c 10\n10 10 10\n10 - 10\n10 10 10\n10 - 10")[0]
    .starts_with("G1: 1 reading is missing or doubtful within")
}

test "an uncovered group and a deep pit come first, even if the pit is doubtful" {
  expect remarks_on("2cd 10 10 10 5cs") == [
    "G1: A reading shows 80% of the wall gone.",
    "G1: It may run on past the grid, since it reaches the end. Measure more pipe.",
    "G2: It isn't covered. On one side, the grid has nowhere to end a sleeve clear of corrosion, welds, blank columns and its own end. Measure more pipe, or check the weld paint.",
    "G2: It may run on past the grid, since it reaches the end. Measure more pipe.",
    "G1: Its thinnest reading, 2 mm, is doubtful. Measure it again.",
  ]
}

test "the deepest unpainted pit is placed, even if it's doubtful or the threshold is above it" {
  var job = drawn("10 2 10 10 10\n10 10 0c 1.5d 10")
  job.company.threshold = each(10, 90)
  expect remarks_for(job)[1]
    == "Grid: A reading that isn't painted as corrosion shows 85% of the wall gone, at 150 to 200 mm in the 6:00 row. It's the deepest of 2 that show 80% or more."
}

test "a loss is serious from the same depth, whether or not it's painted" {
  (reading, count) = each(("0", 1), ("2.099", 1), ("2.1", 0))
  job = drawn("10 {reading}{each("", "c", "w")} 10")
  expect review(job, assessment.assess(job)).count(it => it.is_serious) == count
}

test "one thin reading with no sleeve is enough to make the point serious" {
  expect remarks_for(in_service([(8, 2, "7cs 8"), (30, 0, "9")]))[0]
    == "Grid: 2 readings are thin but not painted as corrosion, down to 8 mm. They have no safe pressure until they're painted."
  expect remarks_for(in_service([(30, 0, "9")]))[0]
    == "Grid: 1 reading is thin but not painted as corrosion, down to 9 mm. It has no safe pressure until it's painted."
}

test "what a sleeve bridges, and what's under its ends, are raised" {
  var job = drawn("- 10 5cs 10w 10 10 -c 10 10 8\n10 10 10 10w 10 10 10 10 10 10")

  // With no margin, an end can touch painted corrosion.
  job.company.sleeves.margin = 0
  job.company.sleeves.stock = [200_000]
  expect remarks_for(job) == [
    "G1: 1 reading is missing or doubtful within the interaction distances, so the group may be larger than painted.",
    "G2: 1 reading is missing, so the wall may be thinner than shown.",
    "S1: It bridges the weld at 150 to 200 mm.",
    "S1: 1 reading is thin or doubtful under its end at 100 mm. Check the wall before welding.",
    "S1: 1 reading is missing under its end at 300 mm. Check the wall before welding.",
    "Grid: 1 reading is thin but not painted as corrosion, down to 8 mm.",
    "Grid: 1 reading is missing or doubtful outside the painted corrosion. The wall there is unknown.",
    "Grid: 2 stretches have {unsound_wall}",
  ]
}

test "an end on the line between two columns crosses the long seam in either, as it lies there" {
  job = drawn("""
    10l 10l 10 10  10 10 10 10 10
    10  10  10 5cs 10 10 10 10 10
    10  10  10 10  10 10 10 10 10l
    10l 10  10 10  10 10 10l 10 10
    """)
  expect remarks_for(job)[..2] == [
    "S1: Its end at 50 mm crosses the long seam in the 9:00 to 12:00 rows.",
    "S1: Its end at 350 mm crosses the long seam in the 9:00 row.",
  ]
}

test "likely slips are raised" {
  expect remarks_on("10 10 5cs 10 95 10 10 10") == [
    "Grid: 1 reading is over 125% of the nominal wall. Check for a typing slip.",
    "Grid: No welds are painted, so the sleeves avoid none.",
  ]
}

fn first_remark_with(stock: lengths.PositiveLength, picture: Str) -> Text {
  var job = drawn(picture)
  job.company.sleeves.stock = [stock]
  review(job, assessment.assess(job))[0].text
}

test "a sleeve that's hemmed in by welds is told apart from one that's crowded by another" {
  expect first_remark_with(300_000, "10w 10 10 5cs 10 10 10w")
    == "It isn't covered. Each stock sleeve would end too near a weld, corrosion, a blank column or an end of the grid. It needs at least 150 mm, from 100 to 250 mm."
  expect first_remark_with(150_000, "10 10 5cs 10 10 5cs 10 10")
    == "It isn't covered. A stock sleeve would fit it alone, but not beside the others. Try a longer one that they can share."
}
