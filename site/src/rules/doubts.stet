// Why a group's safe pressure may be lower than its figure.
import ./assessment { reach }
import ./footprints
import ./grid { Cell }
import ./groups { Group }
import ./job { Job }
import ./profiles { Wall }

pub type Doubt = unsure_reading | could_grow | at_grid_end | at_weld | at_long_seam

// `wall` is the thinnest in the group's box.
pub fn about(group: Group, wall: Wall, is_isolated: Bool, job: Job) -> List<Doubt> {
  Doubt.all.filter(doubt => match doubt {
    :unsure_reading => wall is not :exactly(_)
    :could_grow => not is_isolated
    :at_grid_end => group.first == 0 or group.last == job.grid.columns - 1
    :at_weld => touches(group.cells, job.marks.weld, job.grid.rows)
    :at_long_seam => touches(group.cells, job.marks.long_seam, job.grid.rows)
  })
}

fn touches(cells: [Cell], paint: Set<Cell>, rows: grid.RowCount) -> Bool {
  not paint.is_empty()
    and cells.any(cell => footprints.neighborhood(cell, rows).any(near => paint.has(near)))
}

// The cells of each group that no thin, missing or doubtful cell would merge with, if that were
// painted as corrosion.
//
// Unknown wall could all be corroded, and some of it may reach a group only together, so the
// missing and doubtful cells are added at once. Each thin cell is then tried in turn. So is each on
// a long seam that couldn't be read, since a whole seam and a girth weld would reach every group.
pub fn isolated(found: [Group], job: Job) -> Set<List<Cell>> {
  limits = reach(job)
  var merged: List<Group> = found, singles = List<Cell>()
  for cell in job.grid.cells() {
    if job.marks.corrosion.has(cell) { continue }
    if job.is_missing_off_seam(cell) or job.marks.doubtful.has(cell) {
      groups.add(edit merged, cell, limits)
    } else if job.is_thin(cell) or job.grid.reading(cell) is none {
      singles.push(cell)
    }
  }

  var untouched = Set.of(merged.map(group => group.cells)), drawn = Set<Size>()
  for cell in singles { drawn.extend(groups.drawn_in(merged, cell, limits).keys()) }
  for at in drawn { _ = untouched.swap_remove(merged[at].cells) }
  untouched
}
