part of groups

spec fn is_union(both: Group, a: Group, b: Group) -> Bool {
  every cell: Cell {
    both.cells.has(cell) == (a.cells.has(cell) or b.cells.has(cell))
  }
}

// Sets that are in reach still are once they've grown.
proof fn growing_keeps_reach(a: [Cell], b: [Cell], grown_a: [Cell], grown_b: [Cell], reach: Reach) {
  require are_in_reach(a, b, reach) and is_part_of(a, grown_a) and is_part_of(b, grown_b)
  claim are_in_reach(grown_a, grown_b, reach)
}

proof fn joining_is_forced(a: Group, b: Group, both: Group, reach: Reach) {
  require is_forced(a, reach) and is_forced(b, reach)
  require are_in_reach(a.cells, b.cells, reach) and is_union(both, a, b)
  claim is_forced(both, reach)

  prove every sets: List<List<Cell>> {
    if are_out_of_reach(sets, reach) and is_among(both.cells, sets) {
      any set in sets { is_part_of(both.cells, set) }
    }
  } by {
    prove is_among(a.cells, sets)
    prove is_among(b.cells, sets)
    if sets.find_where(set => is_part_of(a.cells, set)) is some(i)
        and sets.find_where(set => is_part_of(b.cells, set)) is some(j) {
      growing_keeps_reach(a.cells, b.cells, sets[i], sets[j], reach)
      prove is_part_of(both.cells, sets[i])
    }
  }
}

spec fn spans(cells: [Cell], first: Column, last: Column, rows: Set<Row>) -> Bool {
  every cell in cells { first <= cell.column <= last and rows.has(cell.row) }
}

// Whether these cells are out of reach of any that lie within those columns and rows.
spec fn misses(cells: [Cell], first: Column, last: Column, rows: Set<Row>, reach: Reach) -> Bool {
  (every cell in cells { first - cell.column - 1 > reach.along })
    or (every cell in cells { cell.column - last - 1 > reach.along })
    or (every cell in cells {
      every row in rows {
        rows_between(cell, Cell { column: 0, row }, reach.rows) > reach.around
      }
    })
}

proof fn a_miss_is_out_of_reach(
  cells: [Cell],
  others: [Cell],
  first: Column,
  last: Column,
  rows: Set<Row>,
  reach: Reach,
) {
  require misses(cells, first, last, rows, reach), spans(others, first, last, rows)
  claim not are_in_reach(cells, others, reach)
}

proof fn reaches_no_further(
  outer: Group,
  inner: Group,
  both: Group,
  others: [Group],
  reach: Reach,
) {
  require is_union(both, outer, inner), spans(inner.cells, outer.first, outer.last, outer.rows)
  require every other in others { not are_in_reach(other.cells, outer.cells, reach) }
  claim every other in others { not are_in_reach(other.cells, both.cells, reach) }

  prove spans(both.cells, outer.first, outer.last, outer.rows)
}
