part of footprints

// Whether an arc from `top` needs at least `count` rows to have all that are taken.
spec fn needs(top: Row, count: Int, taken: [Row], rows: RowCount) -> Bool {
  any row in taken { count <= (row - top).floor_mod(rows) + 1 }
}

// Any arc can be trimmed to start at its first taken row, so only those starts have to be tried.
proof fn no_arc_is_shorter(count: Int, taken: [Row], rows: RowCount) {
  require taken.size > 0 and (every top in taken { top < rows and needs(top, count, taken, rows) })
  claim every other: Arc {
    if other.rows == rows and (every row in taken { other.has(row) }) { count <= other.count }
  } by {
    if taken.min_by(row => (row - other.top).floor_mod(rows)) is some(first) {
      prove needs(first, count, taken, rows)
    }
  }
}

// An arc that's short of a ring would leave a gap between its first and last cells. That's no wider
// than the shortest arc's gap, so it's a join too.
proof fn only_a_ring_will_do(arc: Arc, shortest: Arc, cells: [Cell], reach: Reach) {
  require cells.size > 0 and arc.rows == reach.rows and shortest.rows == reach.rows
  require every other: Arc {
    if other.rows == reach.rows and (every cell in cells { other.has(cell.row) }) {
      shortest.count <= other.count
    }
  }

  require shortest.joins_up(reach) and has_the_joins(arc, cells, reach)
  require every cell in cells { cell.row < reach.rows and arc.has(cell.row) }
  claim arc.is_ring()

  spec rows = reach.rows
  if cells.min_by(cell => steps_clockwise(arc.top, cell.row, rows)) is some(first)
      and cells.max_by(cell => steps_clockwise(arc.top, cell.row, rows)) is some(last) {
    spec trimmed = Arc {
      top: first.row,
      count: steps_clockwise(first.row, last.row, rows) + 1,
      rows,
    }

    prove every cell in cells { trimmed.has(cell.row) }
    prove shortest.count <= trimmed.count
    spec above: Row = if arc.top == 0 { rows - 1 } else { arc.top - 1 }
    prove rows_between(last, first, rows) <= reach.around
      and is_on_the_way(above, last, first, rows)
  }
}
