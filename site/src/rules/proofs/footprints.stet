part of footprints

// Whether an arc from `top` needs at least `count` rows to have all that are taken.
spec fn needs(top: Row, count: Int, taken: [Row], rows: RowCount) -> Bool {
  any row in taken { count <= (row - top).floor_mod(rows) + 1 }
}

// Any arc can be trimmed to start at its first taken row, so only those starts have to be tried.
proof fn no_arc_is_shorter(count: Int, taken: [Row], rows: RowCount) {
  require taken.size > 0 and (every top in taken { top < rows and needs(top, count, taken, rows) })
  claim every other: Arc {
    if other.rows == rows and (every row in taken { other.has(row) }) { count <= other.count }
  } by {
    if taken.min_by(row => (row - other.top).floor_mod(rows)) is some(first) {
      prove needs(first, count, taken, rows)
    }
  }
}
