import random
import ./assessment { assess }
import ./drawn_jobs { drawn }
import ./random_jobs { random_job }

test "thin and missing readings are auto-painted, unless a weld or a long seam explains the gap" {
  expect drawn("9 9.001 - -w 5w 5c 11 -l 5l").cells_to_auto_paint().map(cell => cell.column)
    == [0, 2, 4, 8]
}

test "erasing corrosion leaves welds, long seams and doubts, and drops the selection" {
  var job = drawn("5cwlds")
  job.erase(:corrosion, job.grid.cells())
  expect job == drawn("5wld")
}

test "both halves of a ticked group stay ticked, though it's cut where it had grown" {
  var job = drawn("5cs 9 5c 9 5c")
  job.erase(:corrosion, [Cell { column: 2, row: 0 }])
  expect assess(job).features.map(it => it.is_selected) == [true, true]
}

fn cells_of_ticked_groups(job: Job) -> List<Cell> {
  assess(job).features.filter(it => it.is_selected).flat_map(it => it.cells)
}

test "whatever is erased, what's left of each group is ticked just if the group was" (seed: u32) {
  var job = random_job(seed), rng = random.new(seed)
  layer = each(Layer.corrosion, Layer.weld, Layer.long_seam, Layer.doubtful)
  erased = job.grid.cells().filter(_ => rng.below(2) == 0)
  ticked = cells_of_ticked_groups(job)
  job.erase(layer, erased)
  expect Set.of(cells_of_ticked_groups(job))
    == Set.of(ticked.filter(cell => job.marks.corrosion.has(cell)))
}

test "the next dig keeps the company's rules only in the same unit" {
  var job = drawn("5c 9")
  job.company.sleeves.margin = 75_000
  expect job.next(job.pipe, job.grid.value, job.kind).company == job.company
  expect job.next(job.pipe, job.grid.value, job.kind).marks == Marks {}
  expect job.next(
    Pipe { ..job.pipe, unit: :inches },
    job.grid.value,
    job.kind,
  ).company.sleeves.margin == 2000
}

test "one reading can be corrected" {
  var job = drawn("9 9 9\n9 - 9")
  job.set_reading(Cell { column: 1, row: 1 }, 4000)
  expect job == drawn("9 9 9\n9 4 9")
}

test "a saved job reads back, unless its paint is off the grid" {
  job = drawn("9l -d {each("5cs", "5l")}")
  expect json.try_decode<Job>(json.encode(job)) == job
  expect json.try_decode<Job>(json.encode(job).replace(`"column":2`, `"column":3`)) is none
}

test "a saved job doesn't read back with a yield that's meant for the other unit" {
  saved = json.encode(drawn_jobs.one_bowl())
  expect json.try_decode<Job>(saved) == drawn_jobs.one_bowl()
  expect json.try_decode<Job>(saved.replace("millimeters", "inches")) is none
}

fn of_depths(take job: Job) -> Job { Job { ..job, kind: :pit_depth } }

test "a new wall keeps each depth, and the deepest limits it even if it's unpainted or doubtful" {
  var job = of_depths(drawn("10 7c - 4{each("", "d", "w")} 11"))
  expect job.set_wall(5999) fails WallRefusal.under_deepest_pit(6000)
  job.set_wall(6000)
  expect job.grid.readings == [6000, 3000, none, 0, 7000]
}

test "a new wall is refused if a corrected reading would outgrow the longest length" {
  var job = of_depths(drawn("10 1000000"))
  expect job.set_wall(10_001) fails WallRefusal.too_large
}

test "a slip in the wall is put right by entering the wall again" (
  seed: u32,
  wall: PositiveLength,
) {
  before = Job { ..random_job(seed), kind: each(ReadingKind.wall_thickness, ReadingKind.pit_depth) }
  var job = copy before
  job.set_wall(wall) catch _ { expect job == before }
  job.set_wall(before.pipe.wall)
  expect job == before
}
