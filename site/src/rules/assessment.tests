import ./drawn_jobs { drawn }
import ./findings
import ./profiles { Wall }
import ./wording

test "groups are numbered from upstream, and only the selected ones ask for a sleeve" {
  var job = drawn("""
    10  10 10 10 10 7cs 10 10w 10w 10 10 10 10 8c 10
    5cs 10 10 10 10 10  10 10w 10  10 10 10 10 10 10
    10  10 10 10 10 10  10 10w 10  10 10 10 10 10 10
    10  10 10 6c 4  10  10 10w 10  10 10 10 10 10 10
    """)
  job.pipe.origin = 1_000_000
  found = assess(job)
  expect found.features.map(it => it.repair) == [:unmet(:past_grid), :sleeve(0), :not_selected]
  expect found.features.map(it => it.patches) == [1, 2, 1]
  expect found.welds == [Span { start: 1_350_000, end: 1_450_000 }]

  // The unpainted 4 lies between the two patches, so it counts.
  expect found.features[1].measure.wall == :exactly(4000)
  expect found.features[1].span == Span { start: 1_150_000, end: 1_300_000 }

  // It can only start at 1100, between two margins, and from there 300 mm would end on the weld.
  expect found.sleeves == [Span { start: 1_100_000, end: 1_550_000 }]
}

test "a group that joins up across the top seam takes in the wall there" {
  (reading, expected) = each(("-", Wall.at_most(5000)), ("2", Wall.exactly(2000)))
  var job = drawn("{reading}\n5c\n6c\n7c")
  job.company.spacing.around = :fixed(80_000)
  expect assess(job).features.map(it => it.measure.wall) == [expected]
}

test "a narrow group keeps its clock position, however great the distance around" {
  var job = drawn("9\n5c\n6c\n9")
  job.company.spacing.around = :fixed(9_999_000)
  expect wording.clock_range(assess(job).features[0].footprint.arc) == "3:00 to 9:00"
}

test "blank columns give a sleeve no more room than the end of the grid does" {
  job = drawn(each("10 10 10 5cs", "10 10 10 5cs - - -"))
  expect assess(job).features[0].repair == :unmet(:past_grid)
}

test "a sleeve moves clear of a blank column, or bridges it" {
  expect assess(drawn("10 10 10 10 10 5cs 10 10 - 10")).sleeves
    == [Span { start: 50_000, end: 350_000 }]
  expect assess(drawn("10 10 10 5cs - 10 10 10")).sleeves == [Span { start: 50_000, end: 350_000 }]
}

expect assess(drawn("10")) == Assessment { features: [], sleeves: [], welds: [], unsound: [] }

// The claims say nothing of a call that panics, and the random jobs have only small lengths.
test "the least and the greatest settings are assessed and reviewed" {
  var job = drawn("9 5cs 9 -c 9w\n" + "9 9 9 9 9\n".repeat(grid.max_rows - 1))
  most = lengths.longest
  job.pipe.diameter = each(1, most)
  job.pipe.wall = each(1, most)
  job.pipe.pitch = each(1, most)
  job.pipe.origin = each(-most, most)
  distance: spacing.Distance = each(:fixed(0), :walls(most))
  job.company.spacing = spacing.Spacing { along: distance, around: distance }
  spare = each(0, most)
  job.company.sleeves = sleeves.SleeveRules {
    margin: spare,
    clearance: max(spare, 1),
    stock: [1, most],
  }

  (job.yield_strength, job.operating_pressure) = (490_000, 1)
  found = assess(job)
  expect found.features[0].measure.worst() == 5000
  expect findings.review(job, found).count(it => it.text.starts_with("1 reading is missing, so"))
    == 1
}
