part of groups

spec fn is_union(both: Group, a: Group, b: Group) -> Bool {
  every cell: Cell {
    both.cells.has(cell) == (a.cells.has(cell) or b.cells.has(cell))
  }
}

// Groups that interact still do once they've grown.
proof fn growing_keeps_interaction(
  a: Group,
  b: Group,
  grown_a: Group,
  grown_b: Group,
  reach: Reach,
) {
  require interact(a, b, reach) and is_part_of(a, grown_a) and is_part_of(b, grown_b)
  claim interact(grown_a, grown_b, reach)

  prove every row in a.rows { grown_a.rows.has(row) }
  prove every row in b.rows { grown_b.rows.has(row) }
}

proof fn joining_is_forced(a: Group, b: Group, both: Group, reach: Reach) {
  require is_forced(a, reach) and is_forced(b, reach)
  require interact(a, b, reach) and is_union(both, a, b)
  claim is_forced(both, reach)

  prove every others: List<Group> {
    if is_settled(others, reach) and (every cell in both.cells { is_grouped(cell, others) }) {
      any other in others { is_part_of(both, other) }
    }
  } by {
    prove every cell in a.cells { is_grouped(cell, others) }
    prove every cell in b.cells { is_grouped(cell, others) }
    if others.find_where(other => is_part_of(a, other)) is some(i)
        and others.find_where(other => is_part_of(b, other)) is some(j) {
      growing_keeps_interaction(a, b, others[i], others[j], reach)
      prove is_part_of(both, others[i])
    }
  }
}
