// Why a group's safe pressure may be lower than its figure.
import ./assessment { reach }
import ./footprints
import ./grid { Cell }
import ./groups { Group }
import ./job { Job }
import ./profiles { Wall }
import ./requirements {
  Grouping, are_its_doubts, cannot_grow, is_settled_with, is_unsound, is_unsound_or_unread,
  none_qualify, qualify, touch,
}

part proofs/doubts

pub type Doubt = untrusted_reading | could_grow | at_grid_end | at_weld | at_long_seam | narrow_pipe

// `wall` is the thinnest in the group's box.
pub fn about(group: Group, wall: Wall, could_grow: Bool, job: Job) -> List<Doubt> {
  proved require every cell in group.cells { job.grid.has(cell) }
  proved require could_grow or cannot_grow(group.cells, job)
  claim are_its_doubts(result, group.cells, wall, job)

  Doubt.all.filter(doubt => match doubt {
    :untrusted_reading => wall is not :exactly(_)
    :could_grow => could_grow
    :at_grid_end => job.grid.is_at_an_end(group.first, group.last)
    :at_weld => touches(group.cells, job.marks.weld, job)
    :at_long_seam => touches(group.cells, job.marks.long_seam, job)
    :narrow_pipe => job.pipe.is_too_narrow()
  })
}

fn touches(cells: [Cell], paint: Set<Cell>, job: Job) -> Bool {
  proved require every cell in cells { job.grid.has(cell) }
  proved require every cell in paint { job.grid.has(cell) }
  claim result == touch(cells, paint.keys(), job)

  not paint.is_empty()
    and cells.any(cell => footprints.neighborhood(cell, job.grid.rows).any(near => paint.has(near)))
}

// The cells of each group that no thin, missing or doubtful cell would merge with, if that were
// painted as corrosion.
//
// Some unsound cells may reach a group only together, so they're all added at once. Each cell on a
// long seam that couldn't be read is then tried in turn, since a whole seam and a girth weld would
// reach every group.
pub fn groups_that_cannot_grow(found: [Group], job: Job) -> Set<List<Cell>> {
  proved require groups.is_settled(found, reach(job))
  proved require every group in found { groups.is_forced(group, reach(job)) }
  proved require every cell in job.marks.corrosion { groups.is_grouped(cell, found) }
  claim every cells in result { cannot_grow(cells, job) }

  limits = reach(job)
  var merged: List<Group> = found, singles = List<Cell>()
  cells = job.grid.cells()
  for at, cell in cells {
    invariant every other in job.marks.corrosion { groups.is_grouped(other, merged) }
    invariant every other in cells[..at] { is_allowed_for(other, merged, singles, job) }

    if job.is_unsound(cell) {
      groups.add(edit merged, cell, limits)
    } else if job.grid.reading(cell) is none and not job.marks.corrosion.has(cell) {
      singles.push(cell)
    }
  }

  merged.sort_by(group => group.first)
  longest = merged.map(group => group.last - group.first).max() else 0
  groups_that_cannot_grow_by(merged, longest, singles, job)
}

// The cells of each of the `merged` groups that none of the `singles` would join.
fn groups_that_cannot_grow_by(
  merged: [Group],
  longest: Int,
  singles: [Cell],
  job: Job,
) -> Set<List<Cell>> {
  proved require groups.are_lined_up(merged, longest)
  proved require groups.is_settled(merged, reach(job))
  proved require every cell in job.marks.corrosion { groups.is_grouped(cell, merged) }
  proved require every cell: Cell { is_allowed_for(cell, merged, singles, job) }
  claim every cells in result { cannot_grow(cells, job) }

  limits = reach(job)
  var drawn = Set<Size>()
  for done, cell in singles {
    invariant every at in 0..merged.size {
      drawn.has(at)
        or (every other in singles[..done] { cannot_grow_by(merged[at].cells, other, job) })
    }

    taken = groups.drawn_in(merged, longest, cell, limits)
    prove every at in 0..merged.size {
      if not taken.has(at) { cannot_grow_by(merged[at].cells, cell, job) }
    } by {
      the_others_cannot_grow(at, cell, taken, merged, job)
    }

    drawn.extend(taken.keys())
  }

  var left = Set<List<Cell>>()
  for at, group in merged {
    if not drawn.has(at) {
      proof no_added_cell_reaches(at, merged, singles, job)
      left.add(group.cells)
    }
  }

  left
}
