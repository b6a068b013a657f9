// The readings, unrolled. Columns run downstream. Rows run clockwise from the top of the pipe and
// go all the way round, so the last row lies next to the first.
import json { Json }
import ./lengths { Length }

// These keep a job within what a browser can save and redraw.
pub const max_rows = 360
pub const max_columns = 1000
pub const max_cells = 40_000

pub type RowCount = Int where 1 <= it <= max_rows
pub type ColumnCount = Int where 1 <= it <= max_columns
pub type Row = Int where 0 <= it < max_rows
pub type Column = Int where 0 <= it < max_columns

pub data Cell is Json { column: Column, row: Row }

// The whole columns that lie between two cells, going downstream from the first.
pub spec fn columns_between(from: Cell, to: Cell) -> Int { max(to.column - from.column - 1, 0) }

// The whole rows that lie between two cells, either directly or across the top seam.
pub spec fn rows_between(a: Cell, b: Cell, rows: RowCount) -> Int {
  (upper, lower) = (min(a.row, b.row), max(a.row, b.row))
  max(min(lower - upper - 1, upper + (rows - 1 - lower)), 0)
}

pub spec fn steps_clockwise(from: Row, to: Row, rows: RowCount) -> Int {
  if from <= to { to - from } else { to + rows - from }
}

// Whether the shorter way from one cell to another is clockwise, and takes in this row.
pub spec fn is_on_the_way(row: Row, from: Cell, to: Cell, rows: RowCount) -> Bool {
  steps = steps_clockwise(from.row, to.row, rows)
  row < rows and 2 * steps <= rows and steps_clockwise(from.row, row, rows) <= steps
}

// `readings` goes row by row, and has none where a reading is missing.
pub data Grid is Json { rows: RowCount, columns: ColumnCount, readings: List<Length?> }
  where readings.size == rows * columns and readings.size <= max_cells

pub fn Grid.has(self, cell: Cell) -> Bool { cell.row < @rows and cell.column < @columns }

// Whether the columns from `first` to `last` take in either end of the grid.
pub fn Grid.is_at_an_end(self, first: Column, last: Column) -> Bool {
  first == 0 or last == @columns - 1
}

pub fn Grid.reading(self, cell: Cell) -> Length? {
  require @has(cell)

  @readings[cell.row * @columns + cell.column]
}

// Whether a column of the grid has no reading anywhere around the pipe.
pub spec fn is_unread(column: Column, grid: Grid) -> Bool {
  column < grid.columns
    and (every row in 0..grid.rows { grid.reading(Cell { column, row }) is none })
}

pub fn Grid.unread_columns(self) -> List<Column> {
  claim every column: Column { result.has(column) == is_unread(column, self) }

  var unread = List<Column>()
  for column in 0..@columns {
    ring = List.filled_by(@rows, row => @reading(Cell { column, row }))
    if ring.all(reading => reading is none) { unread.push(column) }
  }

  unread
}

// The cells all the way round one column.
pub fn Grid.ring(self, column: Column) -> List<Cell> {
  claim every cell: Cell {
    result.has(cell) == (cell.column == column and cell.row < @rows)
  }

  List.filled_by(@rows, row => Cell { column, row })
}

// Every cell, column by column from the upstream end.
pub fn Grid.cells(self) -> List<Cell> {
  claim every cell: Cell {
    result.has(cell) == (cell.row < @rows and cell.column < @columns)
  }

  var cells = List<Cell>()
  for column in 0..@columns {
    for row in 0..@rows { cells.push(Cell { column, row }) }
  }

  cells
}

pub fn Grid.missing_count(self) -> Int { @readings.count(reading => reading is none) }

pub fn Grid.thinnest(self) -> Length? { @readings.filter_map(reading => reading).min() }

pub fn Grid.median(self) -> Length? {
  taken = @readings.filter_map(reading => reading).sorted()
  taken.get(taken.size / 2)
}
