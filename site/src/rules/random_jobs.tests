// Small jobs for tests, made from a seed. Their lengths are only a few thousandths, so a gap often
// equals its limit exactly, and a model can try a sleeve at every position.
import random
import ./assessment { assess }
import ./doubts { Doubt }
import ./drawn_jobs { in_service }
import ./grid { Cell, Grid }
import ./job { Company, Job, Marks }
import ./lengths { Length, PositiveLength }
import ./model
import ./pipe { Pipe }
import ./sleeves { SleeveRules }
import ./spacing { Distance, Spacing }

pub fn random_job(seed: u32) -> Job {
  var rng = random.new(seed)
  (rows, columns) = (1 + rng.below(8), 1 + rng.below(30))
  wall = 8 + rng.below(3)

  // A sleeve can hardly end anywhere on a rough grid, so the others have only a few odd readings.
  is_rough = rng.below(3) == 0
  var readings: List<Length?> = List.filled_by(rows * columns, _ => {
    if is_rough or rng.below(8 * rows) == 0 { random_reading(edit rng) } else { wall }
  })

  long_seam = random_long_seam(edit rng, rows, columns)
  for cell in long_seam {
    if rng.below(2) == 0 { readings[cell.row * columns + cell.column] = none }
  }

  readings_grid = Grid { rows, columns, readings }

  // No group passes on a tiny pipe, but only there is a gap around it often just at its limit.
  is_tiny = seed % 5 == 0
  pipe = Pipe {
    unit: :inches,
    diameter: if is_tiny { 1 + rng.below(16) } else { 8 * wall - 1 + rng.below(16) },
    wall,
    pitch: 1 + rng.below(4),
    origin: rng.below(200) - 100,
  }

  corrosion = random_cells(edit rng, 12, readings_grid)
  marks = Marks {
    corrosion: Set.of(corrosion),
    weld: Set.of(random_cells(edit rng, 3, readings_grid)),
    long_seam: Set.of(long_seam),
    doubtful: Set.of(random_cells(edit rng, if is_rough { 16 } else { 2 }, readings_grid)),
    selected: Set.of(corrosion[..corrosion.size - rng.below(corrosion.size / 2 + 1)]),
  }

  spacing = Spacing {
    along: random_distance(edit rng, 1),
    around: random_distance(edit rng, if is_tiny { 1 } else { 10 }),
  }

  sleeves = SleeveRules {
    margin: rng.below(4),
    clearance: 1 + rng.below(4),
    stock: List.filled_by(1 + rng.below(3), _ => PositiveLength(2 + rng.below(12 * pipe.pitch))),
  }

  var job = Job {
    pipe,
    grid: Frozen.of(readings_grid),
    marks,
    company: Company { threshold: [10, 10, 25, 90][rng.below(4)], spacing, sleeves },
  }

  // It runs at between a third of what sound pipe would allow and all of that.
  (strength, factor) = (23_000_000 + rng.below(48_000_001), 1000 + rng.below(4001))
  sound = 2000 * wall * (strength + 10_000_000) / (pipe.diameter * factor)
  job.company.safety_factor = factor
  job.yield_strength = strength
  job.operating_pressure = min(sound - rng.below(sound * 2 / 3), lengths.longest)
  job
}

fn random_reading(edit rng: random.Rng) -> Length? {
  if rng.below(8) == 0 { none } else { rng.below(12) }
}

// A few boxes, some of them long and thin, and some of them all the way round.
fn random_long_seam(edit rng: random.Rng, rows: Int, columns: Int) -> List<Cell> {
  var cells = List<Cell>()
  for _ in 0..rng.below(3) {
    (left, top, height) = (rng.below(columns), rng.below(rows), 1 + rng.below(rows))
    for column in left..min(left + 1 + rng.below(30 / height), columns) {
      for row in top..top + height { cells.push(Cell { column, row: row % rows }) }
    }
  }

  cells
}

fn random_cells(edit rng: random.Rng, most: Int, grid: Grid) -> List<Cell> {
  List.filled_by(rng.below(most + 1), _ => Cell {
    column: rng.below(grid.columns),
    row: rng.below(grid.rows),
  })
}

fn random_distance(edit rng: random.Rng, scale: Int) -> Distance {
  if rng.below(2) == 0 { :fixed(rng.below(9) * scale) } else { :walls(rng.below(900) * scale) }
}

// A pipe of real size, with three painted pits among unpainted bars that run along it or around it.
pub fn partly_painted(seed: u32) -> Job {
  var rng = random.new(seed), lines = List<(Int, Int, Text)>()
  for word in ["7c", "7c", "7c", "3", "3", "3", "3", "-", "10d", "-l"] {
    (column, row, is_along) = (10 + rng.below(8), rng.below(12), rng.below(2) == 0)
    for step in 0..=rng.below(if word == "7c" { 1 } else { 6 }) {
      lines.push(
        if is_along { (column + step, row, word) } else { (column, (row + step) % 12, word) }
      )
    }
  }

  in_service(lines, rows: 12)
}

// Cells as columns and rows, in an order that doesn't depend on how they were found.
pub fn places(cells: [Cell]) -> List<(Int, Int)> {
  cells.map(cell => (Int(cell.column), Int(cell.row))).sorted()
}

// Without this, a change to `random_job` could leave the tests that use it with nothing to try.
test "the random jobs reach every outcome" {
  features = List.filled_by(200, seed => assess(random_job(u32(seed)))).flat_map(it => it.features)
  expect features.any(it => it.repair == :sleeve(2))
  expect features.any(it => it.repair is :sleeve(_) and not it.is_selected)
  expect features.any(it => it.repair == :not_selected)
  expect features.any(it => it.repair == :unmet(:past_grid))
  expect features.any(it => it.repair == :unmet(:crowded))
  expect features.any(it => it.repair is :unmet(:too_long(_)))
  expect features.any(it => it.repair is :unmet(:no_fit(_)))
  expect features.any(it => it.footprint.arc.crosses_top_seam() and it.patches > 2)
  expect features.any(it => it.measure.wall == :unknown)
  expect features.any(
    it => it.measure.wall is :at_most(_) and it.measure.thinner_doubtful is not none
  )
  ratings = features.filter_map(it => it.rating)
  expect ratings.count(it => it.verdict() == :passed) >= 50
  expect ratings.any(it => it.failure == :too_weak) and ratings.any(it => it.failure == :too_deep)
  expect Doubt.all.all(doubt => ratings.any(it => it.doubts == [doubt]))
  expect ratings.any(it => it.limit is some(limit) and limit.last > limit.first + 2)
}

test "they have sleeves that end on an unread long seam, and long seams that go all the way round" {
  jobs = List.filled_by(200, seed => random_job(u32(seed)))
  expect jobs.any(job => model.welded(job).size > job.marks.weld.size and job.grid.rows > 2)
  expect jobs.any(job => {
    unread = model.unread_long_seam(job).map(cell => model.stretch([cell], job))
    assess(job).sleeves.any(sleeve => unread.any(column => column.start < sleeve.end < column.end))
  })
}
