// Merges painted cells into groups.
//
// Two groups interact if they're within reach both along the pipe and around it. Each direction is
// measured between the groups as wholes, so a merged group can reach a patch that neither of its
// parts could. That's why merging has to repeat.
import ./grid { Cell, Column, Row, columns_between, rows_between }
import ./spacing { Reach }

part proofs/groups

pub type Group {
  pub readonly cells: List<Cell>,
  pub readonly first: Column,
  pub readonly last: Column,
  pub readonly rows: Set<Row>,
}
  // The first and last columns, and the rows, are exactly those of the cells.
  claim every cell in @cells { @first <= cell.column <= @last and @rows.has(cell.row) }
  claim any cell in @cells { cell.column == @first }
  claim any cell in @cells { cell.column == @last }
  claim every row in @rows {
    any cell in @cells { cell.row == row }
  }

fn Group.of(cell: Cell) -> Group {
  Group { cells: [cell], first: cell.column, last: cell.column, rows: Set.of([cell.row]) }
}

fn absorb(take group: Group, other: Group) -> Group {
  claim result.cells == (old group).cells + other.cells

  group.cells.extend(other.cells)
  group.first = min(group.first, other.first)
  group.last = max(group.last, other.last)
  for row in other.rows { group.rows.add(row) }
  group
}

// The larger group takes in the smaller, so that few cells are copied.
fn join(take a: Group, take b: Group) -> Group {
  claim is_union(result, a, b)

  if a.cells.size >= b.cells.size { absorb(a, b) } else { absorb(b, a) }
}

// The gap is taken the shorter way round, which may be across the top seam.
fn are_near(a: Row, b: Row, reach: Reach) -> Bool {
  apart = (a - b).abs()
  min(apart, reach.rows - apart) - 1 <= reach.around
}

// The rule, for any two sets of cells. Neither lies wholly out of reach downstream of the other,
// and some row of one is within reach of some row of the other, one way round or the other.
pub spec fn are_in_reach(a: [Cell], b: [Cell], reach: Reach) -> Bool {
  (any p in a {
    any q in b { columns_between(p, q) <= reach.along }
  })
    and (any p in a {
      any q in b { columns_between(q, p) <= reach.along }
    })
    and (any p in a {
      any q in b { rows_between(p, q, reach.rows) <= reach.around }
    })
}

pub fn interact(a: Group, b: Group, reach: Reach) -> Bool {
  claim result == are_in_reach(a.cells, b.cells, reach)

  a.reaches(b.first, b.last, b.rows, reach)
}

fn Group.reaches(self, first: Column, last: Column, rows: Set<Row>, reach: Reach) -> Bool {
  claim result or misses(@cells, first, last, rows, reach)

  first - @last - 1 <= reach.along
    and @first - last - 1 <= reach.along
    and @rows.any(mine => rows.any(theirs => are_near(mine, theirs, reach)))
}

fn Group.encloses(self, other: Group) -> Bool {
  claim if result { spans(other.cells, @first, @last, @rows) }

  @first <= other.first and other.last <= @last and other.rows.all(row => @rows.has(row))
}

pub spec fn is_settled(groups: [Group], reach: Reach) -> Bool {
  every i in 0..groups.size {
    every j in 0..groups.size {
      i == j or not are_in_reach(groups[i].cells, groups[j].cells, reach)
    }
  }
}

pub spec fn is_grouped(cell: Cell, groups: [Group]) -> Bool {
  any group in groups { group.cells.has(cell) }
}

// The rule leaves no choice: however these cells are shared out among sets that are out of each
// other's reach, one set has them all.
pub spec fn is_forced(group: Group, reach: Reach) -> Bool {
  every sets: List<List<Cell>> {
    if are_out_of_reach(sets, reach) and is_among(group.cells, sets) {
      any set in sets { is_part_of(group.cells, set) }
    }
  }
}

pub spec fn are_out_of_reach(sets: [List<Cell>], reach: Reach) -> Bool {
  every i in 0..sets.size {
    every j in 0..sets.size { i == j or not are_in_reach(sets[i], sets[j], reach) }
  }
}

pub spec fn is_among(cells: [Cell], sets: [List<Cell>]) -> Bool {
  every cell in cells {
    any set in sets { set.has(cell) }
  }
}

pub spec fn is_part_of(cells: [Cell], whole: [Cell]) -> Bool {
  every cell in cells { whole.has(cell) }
}

pub fn merge(painted: [Cell], reach: Reach) -> List<Group> {
  claim is_settled(result, reach)
  claim every cell: Cell { is_grouped(cell, result) == painted.has(cell) }
  claim every group in result { is_forced(group, reach) }

  var groups = List<Group>()
  for next in painted { add(edit groups, next, reach) }

  groups
}

pub fn add(edit groups: List<Group>, added: Cell, reach: Reach) {
  proved require is_settled(groups, reach)
  proved require every group in groups { is_forced(group, reach) }
  claim is_settled(groups, reach)
  claim every cell: Cell {
    is_grouped(cell, groups) == (cell == added or is_grouped(cell, old groups))
  }

  claim every group in groups { is_forced(group, reach) }

  var grown = Group.of(added)
  while groups.find_last_where(group => interact(group, grown, reach)) is some(at) {
    invariant is_settled(groups, reach)

    // No cell is lost or gained.
    invariant every cell: Cell {
      (grown.cells.has(cell) or is_grouped(cell, groups))
        == (cell == added or is_grouped(cell, old groups))
    }

    // Nothing has been joined that the rule leaves apart.
    invariant is_forced(grown, reach) and (every group in groups { is_forced(group, reach) })

    spec neighbor = groups[at]
    spec before = grown
    is_enclosed = groups[at].encloses(grown)
    grown = join(groups.remove(at), grown)
    proof joining_is_forced(neighbor, before, grown, reach)

    // A group that gains no column and no row reaches nothing new.
    if is_enclosed {
      proof reaches_no_further(neighbor, before, grown, groups, reach)
      break
    }
  }

  prove every group in groups { not are_in_reach(group.cells, grown.cells, reach) }
  prove every group in groups { not are_in_reach(grown.cells, group.cells, reach) }
  groups.push(grown)
}

// A cell, and the cells of the groups at these positions.
pub spec fn gathered(added: Cell, positions: Set<Size>, groups: [Group]) -> [Cell] {
  opaque

  claim every cell: Cell {
    result.has(cell)
      == (cell == added
        or (any at, group in groups { positions.has(at) and group.cells.has(cell) }))
  }

  [added] + range_list(0, groups.size)
    .flat_map(at => if positions.has(at) { groups[at].cells } else { [] })
}

// Whether these are in order from upstream, and none ends over `longest` columns after its first.
pub spec fn are_lined_up(groups: [Group], longest: Int) -> Bool {
  every j, group in groups {
    group.last - group.first <= longest and (every i in 0..j { groups[i].first <= group.first })
  }
}

// The positions of the groups that one more cell would merge with, directly or through others.
// Unlike `add`, this copies no cells and looks only at the groups nearby, so it can be asked of
// every cell on a grid.
pub fn drawn_in(groups: [Group], longest: Int, added: Cell, reach: Reach) -> Set<Size> {
  proved require are_lined_up(groups, longest)
  claim every at in result { at < groups.size }
  claim every at, group in groups {
    result.has(at) or not are_in_reach(group.cells, gathered(added, result, groups), reach)
  }

  var drawn = Set<Size>(), first = added.column, last = added.column, rows = Set.of([added.row])
  loop {
    invariant every at in drawn { at < groups.size }
    invariant spans([added], first, last, rows)
    invariant every at in drawn { spans(groups[at].cells, first, last, rows) }

    from = groups.partition_point(group => first - (group.first + longest) - 1 > reach.along)
    to = groups.partition_point(group => group.first - last - 1 <= reach.along)
    var has_grown = false
    for at in from..to {
      invariant every taken in drawn { taken < groups.size }
      invariant spans([added], first, last, rows)
      invariant every taken in drawn { spans(groups[taken].cells, first, last, rows) }
      invariant has_grown
        or (every other, group in groups {
          at <= other < to or drawn.has(other) or misses(group.cells, first, last, rows, reach)
        })

      group = groups[at]
      if not drawn.has(at) and group.reaches(first, last, rows, reach) {
        drawn.add(at)
        has_grown = true
        (first, last) = (min(first, group.first), max(last, group.last))
        rows.extend(group.rows.keys())
      }
    }

    if not has_grown {
      spec joined = gathered(added, drawn, groups)
      prove spans(joined, first, last, rows)
      prove every at, group in groups {
        if not drawn.has(at) { not are_in_reach(group.cells, joined, reach) }
      } by {
        a_miss_is_out_of_reach(group.cells, joined, first, last, rows, reach)
      }

      return drawn
    }
  }
}
