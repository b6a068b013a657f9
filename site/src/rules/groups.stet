// Merges painted cells into groups.
//
// Two groups interact if they're within reach both along the pipe and around it. Each direction is
// measured between the groups as wholes, so a merged group can reach a patch that neither of its
// parts could. That's why merging has to repeat.
import ./grid { Cell, Column, Row }
import ./spacing { Reach }

pub type Group {
  pub readonly cells: List<Cell>,
  pub readonly first: Column,
  pub readonly last: Column,
  pub readonly rows: Set<Row>,
}
  // The first and last columns, and the rows, are exactly those of the cells.
  claim every cell in @cells { @first <= cell.column <= @last and @rows.has(cell.row) }
  claim any cell in @cells { cell.column == @first }
  claim any cell in @cells { cell.column == @last }
  claim every row in @rows {
    any cell in @cells { cell.row == row }
  }

fn Group.of(cell: Cell) -> Group {
  Group { cells: [cell], first: cell.column, last: cell.column, rows: Set.of([cell.row]) }
}

fn Group.absorb(edit self, other: Group) {
  @cells.extend(other.cells)
  @first = min(@first, other.first)
  @last = max(@last, other.last)
  for row in other.rows { @rows.add(row) }
}

// The gap is taken the shorter way round, which may be across the top seam.
fn are_near(a: Row, b: Row, reach: Reach) -> Bool {
  apart = (a - b).abs()
  min(apart, reach.rows - apart) - 1 <= reach.around
}

pub fn interact(a: Group, b: Group, reach: Reach) -> Bool {
  b.first - a.last - 1 <= reach.along
    and a.first - b.last - 1 <= reach.along
    and a.rows.any(mine => b.rows.any(theirs => are_near(mine, theirs, reach)))
}

pub spec fn is_settled(groups: [Group], reach: Reach) -> Bool {
  every i in 0..groups.size {
    every j in 0..groups.size { i == j or not interact(groups[i], groups[j], reach) }
  }
}

pub spec fn is_grouped(cell: Cell, groups: [Group]) -> Bool {
  any group in groups { group.cells.has(cell) }
}

pub fn merge(painted: [Cell], reach: Reach) -> List<Group> {
  claim is_settled(result, reach)
  claim every cell: Cell { is_grouped(cell, result) == painted.has(cell) }

  var groups = List<Group>()
  for cell in painted { add(edit groups, cell, reach) }
  groups
}

fn add(edit groups: List<Group>, cell: Cell, reach: Reach) {
  var grown = Group.of(cell)
  while groups.find_last_where(group => interact(group, grown, reach)) is some(at) {
    var neighbor = groups.remove(at)
    neighbor.absorb(grown)
    grown = neighbor
  }

  groups.push(grown)
}
