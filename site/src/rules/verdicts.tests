import random
import ./assessment { Feature, assess }
import ./drawn_jobs { in_service, one_bowl, ring }
import ./findings { review }
import ./grid { Cell }
import ./random_jobs { partly_painted, random_job }

fn doubts_of(job: Job) -> List<List<Doubt>> {
  assess(job).features.map(it => it.rating?.doubts else panic("the job has both settings"))
}

// G1 is at 6:00 from 400 to 650 mm, and reaches across one column and no rows.
test "a cell that would merge is a doubt, and one that's just out of reach isn't" {
  word = each("9", "-", "10d", "-w", "-l")
  expect doubts_of(one_bowl([(14, 3, word)])) == [[:could_grow]]
  expect doubts_of(one_bowl([(15, 3, word), (10, 0, word)])) == [[]]
}

test "a cell would merge with a group through another that it joins first" {
  word = each("9", "-", "10d", "-l")
  beside = (8, 0, "9c ".repeat(12))
  expect doubts_of(one_bowl([beside])) == [[], []]
  expect doubts_of(one_bowl([beside, (21, 1, word)])) == [[:could_grow], [:could_grow]]
}

test "unsound cells that reach a group only together are a doubt, but unread seam cells aren't" {
  (word, is_doubted) = each(("-", true), ("10d", true), ("9", true), ("-l", false))
  job = one_bowl([(14, 0, word), (15, 1, word)])
  expect doubts_of(job)[0].has(:could_grow) == is_doubted
}

test "an unread seam cell is tried on top of the unsound cells" {
  (thin, seam) = each(((14, 0), (15, 1)), ((15, 1), (14, 0)))
  job = one_bowl([(thin.0, thin.1, Text("9")), (seam.0, seam.1, Text("-l"))])
  expect doubts_of(job) == [[:could_grow]]
}

test "a group that's clear of an unread seam and an unread weld has no doubt" {
  expect doubts_of(one_bowl([(0, 0, "-l ".repeat(40))] + ring(30, "-w"))) == [[]]
}

test "a group touches a weld or a seam at a corner, and across the top seam" {
  (word, doubt) = each(("10w", Doubt.at_weld), ("10l", Doubt.at_long_seam))
  expect doubts_of(in_service([(5, 0, "8c"), (6, 3, word)])) == [[doubt]]
  expect doubts_of(in_service([(5, 0, "8c"), (7, 3, word)])) == [[]]
}

test "a doubtful loss of 80% leaves a group unproven, and an unpainted one in its box fails it" {
  expect assess(one_bowl([(10, 2, "1cd")])).features[0].rating?.verdict() == :unproven
  expect assess(one_bowl([(10, 2, "1")])).features[0].rating?.failure == :too_deep
}

fn summary(feature: Feature) -> (Set<Cell>, Limit?, Failure?) {
  (Set.of(feature.cells), feature.rating?.limit, feature.rating?.failure)
}

fn passing(job: Job) -> List<(Set<Cell>, Limit?, Failure?)> {
  assess(job).features.filter(it => it.rating?.verdict() == :passed).map(summary)
}

// On an unread long seam, just one reading is taken.
test "a group that passes has the same figure, whatever the unknown wall turns out to be" (
  seed: u32,
) {
  job = random_job(seed)
  passed = assess(job).features.filter(it => it.rating?.verdict() == :passed)
  var rng = random.new(seed)
  for _ in 0..8 {
    var measured = copy job
    on_seam = job.marks.long_seam.keys().get(rng.below(job.marks.long_seam.size + 1))
    for cell in job.grid.cells() {
      is_missing =
        job.grid.reading(cell) is none and (cell == on_seam or not job.marks.long_seam.has(cell))
      if not is_missing and not job.marks.doubtful.has(cell) { continue }
      measured.set_reading(cell, rng.below(12))
      if measured.is_thin(cell) { measured.marks.paint(:corrosion, [cell]) }
    }

    measured.marks.doubtful = Set()
    after = assess(measured).features.map(summary)
    expect passed.all(it => after.has(summary(it)))
  }
}

test "a group that passes still does after Auto-paint, with the same cells and figure" (seed: u32) {
  var job = if each(false, true) { random_job(seed) } else { partly_painted(seed) }
  before = passing(job)
  job.marks.paint(:corrosion, job.cells_to_auto_paint())
  after = passing(job)
  expect before.all(it => after.has(it))
}

test "no group passes on a diameter of under 8 walls, and just then one point says to check it" (
  seed: u32,
  diameter: u8,
) {
  var job = partly_painted(seed)
  job.pipe.diameter = (1 + Int(diameter) % 160) * 1000
  is_narrow = job.pipe.diameter < 80_000
  if each(false, true) { job.operating_pressure = none }
  raised = review(job, assess(job)).filter(it => it.text.ends_with("Check both, and their unit."))
  expect not is_narrow or passing(job) == []
  expect raised.map(it => it.is_serious) == if is_narrow { [true] } else { List<Bool>() }
}

test "the three settings change nothing but the ratings, and a blank leaves none" (seed: u32) {
  job = random_job(seed)
  var blank = copy job
  if each(false, true) { blank.yield_strength = none } else { blank.operating_pressure = none }
  blank.company.safety_factor = 1390
  var unrated = assess(job)
  for edit feature in unrated.features { feature.rating = none }
  expect assess(blank) == unrated
}

test "ticking by verdict adds just the groups that don't pass, and changes no rating" (seed: u32) {
  var job = random_job(seed)
  before = assess(job)
  job.marks.select(before.cells_to_tick(), true)
  expect assess(job).features.map(it => (it.is_selected, it.rating))
    == before.features.map(it => (it.is_selected or it.rating?.verdict() != :passed, it.rating))
}
