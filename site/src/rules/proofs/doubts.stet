part of doubts

// The unsound cells have been merged in, and each unread long seam cell is waiting its turn.
spec fn is_allowed_for(cell: Cell, merged: [Group], singles: [Cell], job: Job) -> Bool {
  if is_unsound(cell, job) {
    groups.is_grouped(cell, merged)
  } else {
    not is_unsound_or_unread(cell, job) or singles.has(cell)
  }
}

// Whether these cells are still a group of their own once the unsound cells and this one are added.
spec fn cannot_grow_by(cells: [Cell], added: Cell, job: Job) -> Bool {
  opaque
  any grouping: Grouping {
    is_settled_with(added, grouping.sets, job) and grouping.sets.has(cells)
  }
}

spec fn has_the_painted_and_unsound(merged: [Group], job: Job) -> Bool {
  every cell: Cell {
    if job.marks.corrosion.has(cell) or is_unsound(cell, job) { groups.is_grouped(cell, merged) }
  }
}

proof fn a_set_cannot_grow(grouping: Grouping, at: Int, added: Cell, job: Job) {
  require groups.are_out_of_reach(grouping.sets, reach(job)), 0 <= at < grouping.sets.size
  require every cell: Cell {
    if job.marks.corrosion.has(cell) or is_unsound(cell, job) or cell == added {
      any set in grouping.sets { set.has(cell) }
    }
  }

  claim cannot_grow_by(grouping.sets[at], added, job)

  prove every i in 0..grouping.sets.size {
    every j in 0..grouping.sets.size {
      i == j or not qualify(grouping.sets[i], grouping.sets[j], job)
    }
  } by {
    // The sets are apart by a count of cells, and the rule is in lengths on the pipe.
    assessment.reach_is_the_distances(grouping.sets[i], grouping.sets[j], job)
  }
}

// The groups that the cell draws in are emptied into one new set, and the rest stay as they were.
proof fn the_others_cannot_grow(
  at: Size,
  added: Cell,
  taken: Set<Size>,
  merged: [Group],
  job: Job,
) {
  spec joined = groups.gathered(added, taken, merged)

  require groups.is_settled(merged, reach(job)), has_the_painted_and_unsound(merged, job)
  require every i, group in merged {
    taken.has(i) or not groups.are_in_reach(group.cells, joined, reach(job))
  }

  require at < merged.size, not taken.has(at)

  claim cannot_grow_by(merged[at].cells, added, job)

  spec sets = range_list(0, merged.size + 1).map(i => {
    if i == merged.size { joined } else if taken.has(i) { [] } else { merged[i].cells }
  })

  prove sets.size == merged.size + 1 and sets[merged.size] == joined
  prove every i in 0..merged.size {
    if taken.has(i) { sets[i].size == 0 } else { sets[i] == merged[i].cells }
  }

  prove groups.are_out_of_reach(sets, reach(job))
  a_set_cannot_grow(Grouping { sets }, at, added, job)
}

proof fn no_added_cell_reaches(at: Size, merged: [Group], singles: [Cell], job: Job) {
  require groups.is_settled(merged, reach(job)),
    has_the_painted_and_unsound(merged, job),
    at < merged.size
  require every cell: Cell { is_allowed_for(cell, merged, singles, job) }
  require every cell in singles { cannot_grow_by(merged[at].cells, cell, job) }
  claim cannot_grow(merged[at].cells, job)

  spec sets = merged.map(group => group.cells)
  prove every added: Cell {
    if is_unsound_or_unread(added, job) { cannot_grow_by(merged[at].cells, added, job) }
  } by {
    if is_unsound(added, job) { a_set_cannot_grow(Grouping { sets }, at, added, job) }
  }
}
