// A made-up dig for the first visit. It has a group across the top seam, a long one with missing
// readings, one beside a girth weld, one that isn't selected, and a patch that's left to paint.
import ./grid { Cell, Grid }
import ./job { Company, Details, Job }
import ./lengths { Length }
import ./pipe { Pipe }

const rows = 36
const columns = 96
const weld_column = 54

// A bowl in the wall. `along` and `around` are its radii in cells, and `depth` is in tenths of a
// mm.
data Pit { column: Int, row: Int, along: Int, around: Int, depth: Int }

const pits: List<Pit> = [
  Pit { column: 9, row: 3, along: 3, around: 3, depth: 38 },
  Pit { column: 14, row: 32, along: 4, around: 3, depth: 46 },
  Pit { column: 29, row: 17, along: 4, around: 4, depth: 44 },
  Pit { column: 37, row: 21, along: 4, around: 4, depth: 63 },
  Pit { column: 34, row: 25, along: 3, around: 2, depth: 24 },
  Pit { column: 41, row: 12, along: 2, around: 2, depth: 30 },
  Pit { column: 59, row: 11, along: 3, around: 4, depth: 41 },
  Pit { column: 62, row: 14, along: 3, around: 3, depth: 28 },
  Pit { column: 75, row: 27, along: 4, around: 3, depth: 18 },
  Pit { column: 86, row: 16, along: 4, around: 3, depth: 33 },
]

fn Pit.loss_at(self, column: Int, row: Int) -> Int {
  apart = (row - @row).abs()
  x = (column - @column) * 100 / @along
  y = min(apart, rows - apart) * 100 / @around
  @depth * max(10_000 - x * x - y * y, 0) / 10_000
}

fn reading_at(column: Int, row: Int) -> Length? {
  if column == weld_column { return none }
  if column is 30..=31 and row is 18..=19 { return none }
  scatter = (column * column * 7 + row * row * 13 + column * row * 5) % 11 / 4
  (96 - scatter - pits.sum(pit => pit.loss_at(column, row))) * 100
}

pub fn dig() -> Job {
  readings = List.filled_by(rows * columns, at => reading_at(at % columns, at / columns))
  var job = Job {
    details: Details { title: "Example: Line 7, dig 42", reference: "Stake at km 18.250" },
    pipe: Pipe { unit: :millimeters, diameter: 323_900, wall: 9500, pitch: 25_000 },
    grid: Frozen.of(Grid { rows, columns, readings }),
    company: Company.starting(:millimeters),
    yield_strength: 359_000,
    operating_pressure: 13_500,
  }

  stray = Cell { column: 60, row: 10 }
  job.set_reading(stray, 3100)
  job.marks.paint(:doubtful, [stray])
  job.marks.paint(:weld, job.grid.cells().filter(cell => cell.column == weld_column))
  corroded = job.cells_to_auto_paint().filter(cell => cell.column < 80)
  job.marks.paint(:corrosion, corroded)
  job.marks.select(corroded.filter(cell => cell.column < 70), true)
  job
}
