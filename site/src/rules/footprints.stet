// The box that a group takes up on the pipe, including the metal between its patches.
import ./grid { Cell, Column, Row, RowCount }
import ./groups { Group }

part proofs/footprints

// `count` rows, clockwise from `top`, on a pipe that has `rows` in all.
pub data Arc { top: Row, count: Int, rows: RowCount } where top < rows and 1 <= count <= rows

pub fn Arc.has(self, row: Row) -> Bool { (row - @top).floor_mod(@rows) < @count }
pub fn Arc.is_ring(self) -> Bool { @count == @rows }
pub fn Arc.crosses_seam(self) -> Bool { @top + @count > @rows }

// The shortest arc that has all of these rows.
pub fn Arc.around(taken: [Row], rows: RowCount) -> Arc {
  require not taken.is_empty()
  proved require every row in taken { row < rows }
  claim result.rows == rows and (every row in taken { result.has(row) })
  claim every other: Arc {
    if other.rows == rows and (every row in taken { other.has(row) }) {
      result.count <= other.count
    }
  }

  var shortest = Arc { top: 0, count: rows, rows }
  for at, top in taken {
    invariant every tried in taken[..at] { needs(tried, shortest.count, taken, rows) }

    var count = 1
    for row in taken { count = max(count, (row - top).floor_mod(rows) + 1) }
    if count < shortest.count { shortest = Arc { top, count, rows } }
  }

  proof no_arc_is_shorter(shortest.count, taken, rows)
  shortest
}

pub data Footprint { first: Column, last: Column, arc: Arc } where first <= last

pub fn Footprint.has(self, cell: Cell) -> Bool {
  @first <= cell.column <= @last and @arc.has(cell.row)
}

// Whether a cell is in this box, which may run on across the top seam.
pub spec fn is_inside(cell: Cell, box: Footprint) -> Bool {
  Arc { top, count, rows } = box.arc
  box.first <= cell.column <= box.last
    and cell.row < rows
    and (top <= cell.row < top + count or cell.row + rows < top + count)
}

// Whether this box holds all of these cells, and no shorter or narrower one would.
pub spec fn is_box_of(box: Footprint, cells: [Cell], rows: RowCount) -> Bool {
  box.arc.rows == rows
    and (every cell in cells { is_inside(cell, box) })
    and (every other: Footprint {
      if other.arc.rows == rows and (every cell in cells { is_inside(cell, other) }) {
        other.first <= box.first and box.last <= other.last and box.arc.count <= other.arc.count
      }
    })
}

pub fn Footprint.around(group: Group, rows: RowCount) -> Footprint {
  proved require every cell in group.cells { cell.row < rows }
  claim every cell in group.cells { result.has(cell) }
  claim result.first == group.first and result.last == group.last
  claim is_box_of(result, group.cells, rows)

  Footprint {
    first: group.first,
    last: group.last,
    arc: Arc.around(group.rows.keys().sorted(), rows),
  }
}

pub fn Footprint.cells_in(self, column: Column) -> List<Cell> {
  claim every row: Row {
    if row < @arc.rows and @arc.has(row) {
      result[(row - @arc.top).floor_mod(@arc.rows)] == Cell { column, row }
    }
  }

  claim every cell: Cell {
    result.has(cell) == is_inside(cell, Footprint { ..self, first: column, last: column })
  }

  List.filled_by(@arc.count, step => Cell { column, row: (@arc.top + step) % @arc.rows })
}

pub fn Footprint.cells(self) -> List<Cell> {
  claim every cell: Cell { result.has(cell) == is_inside(cell, self) }
  claim result.size == (@last - @first + 1) * @arc.count

  var cells = List<Cell>()
  for column in @first..=@last { cells.append(@cells_in(column)) }
  cells
}

// Adds cells on every side. It stops at the ends of a grid of `columns`, but not at the seam.
pub fn Footprint.widened(self, along: Int, around: Int, columns: grid.ColumnCount) -> Footprint {
  (rows, count) = (@arc.rows, @arc.count + 2 * around)
  arc = if count >= rows {
    Arc { top: 0, count: rows, rows }
  } else {
    Arc { top: (@arc.top - around).floor_mod(rows), count, rows }
  }

  Footprint { first: max(@first - along, 0), last: min(@last + along, columns - 1), arc }
}

// A patch is a set of cells that touch, at an edge or a corner.
pub fn count_patches(cells: [Cell], rows: RowCount) -> Int {
  var unvisited = Set.of(cells), count = 0
  for cell in cells {
    if not unvisited.swap_remove(cell) { continue }
    count += 1
    var frontier: List<Cell> = [cell]
    while frontier.pop() is some(next) {
      for neighbor in neighborhood(next, rows) {
        if unvisited.swap_remove(neighbor) { frontier.push(neighbor) }
      }
    }
  }

  count
}

fn neighborhood(cell: Cell, rows: RowCount) -> List<Cell> {
  spot = Footprint {
    first: cell.column,
    last: cell.column,
    arc: Arc { top: cell.row, count: 1, rows },
  }

  spot.widened(1, 1, grid.max_columns).cells()
}
