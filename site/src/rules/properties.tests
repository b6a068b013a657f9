// What has to hold on any job, and needs no model. Most of these change a random job in some way,
// and compare the code's answers before and after.
import random
import ./assessment { Feature, assess }
import ./effective_area { Limit }
import ./findings { review }
import ./grid { Cell, Grid }
import ./job { Job }
import ./lengths
import ./pasting
import ./random_jobs { partly_painted, places, random_job }
import ./verdicts { Failure }

test "the order of painting changes nothing" (seed: u32) {
  job = random_job(seed)
  var repainted = copy job
  repainted.marks.corrosion = Set.of(job.marks.corrosion.keys().reversed())
  repainted.marks.weld = Set.of(job.marks.weld.keys().reversed())
  (one, other) = (assess(job), assess(repainted))
  expect one.sleeves == other.sleeves
  expect one.features.map(it => (it.footprint, it.repair))
    == other.features.map(it => (it.footprint, it.repair))
}

fn turned(cells: [Cell], steps: Int, job: Job) -> List<Cell> {
  cells.map(cell => Cell { ..cell, row: (cell.row + steps) % job.grid.rows })
}

test "a group's profile is the same wherever the top seam is" (seed: u32) {
  job = random_job(seed)
  before = assess(job).features
  for steps in 1..job.grid.rows {
    var other = copy job
    (readings, top) = (job.grid.readings, (job.grid.rows - steps) * job.grid.columns)
    other.grid = Frozen.of(Grid { ..job.grid.value, readings: readings[top..] + readings[..top] })
    other.marks.corrosion = Set.of(turned(job.marks.corrosion.keys(), steps, job))
    other.marks.doubtful = Set.of(turned(job.marks.doubtful.keys(), steps, job))
    expect Map.of(assess(other).features, it => (places(it.cells), it.profile))
      == Map.of(before, it => (places(turned(it.cells, steps, job)), it.profile))
  }
}

test "long seam paint changes no group and no figure" (seed: u32) {
  job = random_job(seed)
  var bare = copy job
  bare.marks.long_seam = Set()
  expect assess(job).features.map(it => (it.cells, it.measure, it.profile))
    == assess(bare).features.map(it => (it.cells, it.measure, it.profile))
}

test "depths give the answers of the wall readings that they stand for, and one more point" (
  seed: u32,
) {
  var by_wall = random_job(seed)

  // No depth stands for a reading that's over the nominal wall.
  by_wall.pipe.wall =
    max(by_wall.pipe.wall, by_wall.grid.readings.filter_map(it => it).max() else return)
  depths = by_wall.grid.readings.map(
    reading => reading.map(it => lengths.write(by_wall.pipe.wall - it)) else "-"
  )
  text = depths.chunks(by_wall.grid.columns).list().map(line => line.join(" ")).join("\n")
  grid = pasting.read(text, meaning: :depth(by_wall.pipe.wall))
  by_depth = Job { ..by_wall, grid: Frozen.of(grid), kind: :pit_depth }
  expect assess(by_depth) == assess(by_wall)

  points = review(by_depth, assess(by_depth))
  added = points.filter(it => it.text.contains("wasn't measured"))
  expect added.map(it => it.is_serious) == [false]
  expect points.filter(it => not added.has(it)) == review(by_wall, assess(by_wall))
}

test "the three settings change nothing but the ratings, and a blank leaves none" (seed: u32) {
  job = random_job(seed)
  var blank = copy job
  if each(false, true) { blank.yield_strength = none } else { blank.operating_pressure = none }
  blank.company.safety_factor = 1390
  var unrated = assess(job)
  for edit feature in unrated.features { feature.rating = none }
  expect assess(blank) == unrated
}

test "ticking by verdict adds just the groups that don't pass, and changes no rating" (seed: u32) {
  var job = random_job(seed)
  before = assess(job)
  job.marks.select(before.cells_to_tick(), true)
  expect assess(job).features.map(it => (it.is_selected, it.rating))
    == before.features.map(it => (it.is_selected or it.rating?.verdict() != :passed, it.rating))
}

fn summary(feature: Feature) -> (Set<Cell>, Limit?, Failure?) {
  (Set.of(feature.cells), feature.rating?.limit, feature.rating?.failure)
}

fn passing(job: Job) -> List<(Set<Cell>, Limit?, Failure?)> {
  assess(job).features.filter(it => it.rating?.verdict() == :passed).map(summary)
}

// On an unread long seam, just one reading is taken.
test "a group that passes has the same figure, whatever the unknown wall turns out to be" (
  seed: u32,
) {
  job = random_job(seed)
  passed = assess(job).features.filter(it => it.rating?.verdict() == :passed)
  var rng = random.new(seed)
  for _ in 0..8 {
    var measured = copy job
    on_long_seam = job.marks.long_seam.keys().get(rng.below(job.marks.long_seam.size + 1))
    for cell in job.grid.cells() {
      is_missing = job.grid.reading(cell) is none
        and (cell == on_long_seam or not job.marks.long_seam.has(cell))
      if not is_missing and not job.marks.doubtful.has(cell) { continue }
      measured.set_reading(cell, rng.below(12))
      if measured.is_thin(cell) { measured.marks.paint(:corrosion, [cell]) }
    }

    measured.marks.doubtful = Set()
    after = assess(measured).features.map(summary)
    expect passed.all(it => after.has(summary(it)))
  }
}

test "a group that passes still does after Auto-paint, with the same cells and figure" (seed: u32) {
  var job = if each(false, true) { random_job(seed) } else { partly_painted(seed) }
  before = passing(job)
  job.marks.paint(:corrosion, job.cells_to_auto_paint())
  after = passing(job)
  expect before.all(it => after.has(it))
}

test "no group passes on a diameter of under 8 walls, and just then one point says to check it" (
  seed: u32,
  diameter: u8,
) {
  var job = partly_painted(seed)
  job.pipe.diameter = (1 + Int(diameter) % 160) * 1000
  is_narrow = job.pipe.diameter < 80_000
  if each(false, true) { job.operating_pressure = none }
  raised = review(job, assess(job)).filter(it => it.text.ends_with("Check both, and their unit."))
  expect not is_narrow or passing(job) == []
  expect raised.map(it => it.is_serious) == if is_narrow { [true] } else { List<Bool>() }
}
