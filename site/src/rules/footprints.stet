// The box that a group takes up on the pipe, including the metal between its patches.
import ./grid { Cell, Column, Row, RowCount, is_on_the_way, rows_between, steps_clockwise }
import ./groups { Group }
import ./spacing { Reach }

part proofs/footprints

// `count` rows, clockwise from `top`, on a pipe that has `rows` in all.
pub data Arc { top: Row, count: Int, rows: RowCount } where top < rows and 1 <= count <= rows

fn Arc.ring(rows: RowCount) -> Arc { Arc { top: 0, count: rows, rows } }

pub fn Arc.has(self, row: Row) -> Bool { (row - @top).floor_mod(@rows) < @count }
pub fn Arc.is_ring(self) -> Bool { @count == @rows }
pub fn Arc.crosses_top_seam(self) -> Bool { @top + @count > @rows }

// Whether the gap that it leaves is within reach, and is the shorter way between its ends.
fn Arc.joins_up(self, reach: Reach) -> Bool { @rows - @count <= min(reach.around, @count - 2) }

// The shortest arc that has all of these rows.
pub fn Arc.around(taken: [Row], rows: RowCount) -> Arc {
  require not taken.is_empty()
  proved require every row in taken { row < rows }
  claim result.rows == rows and (every row in taken { result.has(row) })
  claim every other: Arc {
    if other.rows == rows and (every row in taken { other.has(row) }) {
      result.count <= other.count
    }
  }

  var shortest = Arc.ring(rows)
  for at, top in taken {
    invariant every tried in taken[..at] { needs(tried, shortest.count, taken, rows) }

    var count = 1
    for row in taken { count = max(count, (row - top).floor_mod(rows) + 1) }
    if count < shortest.count { shortest = Arc { top, count, rows } }
  }

  proof no_arc_is_shorter(shortest.count, taken, rows)
  shortest
}

pub data Footprint { first: Column, last: Column, arc: Arc } where first <= last

pub fn Footprint.has(self, cell: Cell) -> Bool {
  @first <= cell.column <= @last and @arc.has(cell.row)
}

// Whether a cell is in this box, which may run on across the top seam.
pub spec fn is_inside(cell: Cell, box: Footprint) -> Bool {
  Arc { top, count, rows } = box.arc
  box.first <= cell.column <= box.last
    and cell.row < rows
    and (top <= cell.row < top + count or cell.row + rows < top + count)
}

// Whether a box has these cells, and the rows between any two of them that are within reach.
pub spec fn holds(box: Footprint, cells: [Cell], reach: Reach) -> Bool {
  box.arc.rows == reach.rows
    and (every cell in cells { is_inside(cell, box) })
    and has_the_joins(box.arc, cells, reach)
}

pub spec fn has_the_joins(arc: Arc, cells: [Cell], reach: Reach) -> Bool {
  every p in cells {
    every q in cells {
      every row: Row {
        if rows_between(p, q, reach.rows) <= reach.around and is_on_the_way(row, p, q, reach.rows) {
          steps_clockwise(arc.top, row, arc.rows) < arc.count
        }
      }
    }
  }
}

// Whether this box holds these cells, and no shorter or narrower one would.
pub spec fn is_box_of(box: Footprint, cells: [Cell], reach: Reach) -> Bool {
  holds(box, cells, reach)
    and (every other: Footprint {
      if holds(other, cells, reach) {
        other.first <= box.first and box.last <= other.last and box.arc.count <= other.arc.count
      }
    })
}

pub fn Footprint.around(group: Group, reach: Reach) -> Footprint {
  proved require every cell in group.cells { cell.row < reach.rows }
  claim every cell in group.cells { result.has(cell) }
  claim result.first == group.first and result.last == group.last
  claim is_box_of(result, group.cells, reach)

  shortest = Arc.around(group.rows.keys().sorted(), reach.rows)
  prove every other: Footprint {
    if shortest.joins_up(reach) and holds(other, group.cells, reach) { other.arc.is_ring() }
  } by {
    only_a_ring_will_do(other.arc, shortest, group.cells, reach)
  }

  Footprint {
    first: group.first,
    last: group.last,
    arc: if shortest.joins_up(reach) { Arc.ring(reach.rows) } else { shortest },
  }
}

pub fn Footprint.cells_in(self, column: Column) -> List<Cell> {
  claim every row: Row {
    if row < @arc.rows and @arc.has(row) {
      result[(row - @arc.top).floor_mod(@arc.rows)] == Cell { column, row }
    }
  }

  claim every cell: Cell {
    result.has(cell) == is_inside(cell, Footprint { ..self, first: column, last: column })
  }

  List.filled_by(@arc.count, step => Cell { column, row: (@arc.top + step) % @arc.rows })
}

pub fn Footprint.cells(self) -> List<Cell> {
  claim every cell: Cell { result.has(cell) == is_inside(cell, self) }
  claim result.size == (@last - @first + 1) * @arc.count

  var cells = List<Cell>()
  for column in @first..=@last { cells.append(@cells_in(column)) }
  cells
}

// Adds cells on every side. It stops at the ends of a grid of `columns`, but not at the top seam.
pub fn Footprint.widened(self, along: Int, around: Int, columns: grid.ColumnCount) -> Footprint {
  (rows, count) = (@arc.rows, @arc.count + 2 * around)
  arc = if count >= rows {
    Arc.ring(rows)
  } else {
    Arc { top: (@arc.top - around).floor_mod(rows), count, rows }
  }

  Footprint { first: max(@first - along, 0), last: min(@last + along, columns - 1), arc }
}

// A patch is a set of cells that touch, at an edge or a corner.
pub fn count_patches(cells: [Cell], rows: RowCount) -> Int {
  var unvisited = Set.of(cells), count = 0
  for cell in cells {
    if not unvisited.swap_remove(cell) { continue }
    count += 1
    var frontier: List<Cell> = [cell]
    while frontier.pop() is some(next) {
      for neighbor in neighborhood(next, rows) {
        if unvisited.swap_remove(neighbor) { frontier.push(neighbor) }
      }
    }
  }

  count
}

// A cell, and those that touch it at an edge or a corner.
pub fn neighborhood(cell: Cell, rows: RowCount) -> List<Cell> {
  claim every other: Cell {
    apart = (other.row - cell.row).abs()
    result.has(other)
      == (other.row < rows
        and (other.column - cell.column).abs() <= 1
        and (apart <= 1 or apart == rows - 1))
  }

  spot = Footprint {
    first: cell.column,
    last: cell.column,
    arc: Arc { top: cell.row, count: 1, rows },
  }

  spot.widened(1, 1, grid.max_columns).cells()
}
