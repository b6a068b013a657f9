// The rules as an engineer would check them, from a job's paint and settings alone. The claims of
// `assess` are written in these terms. No code calls them, so a slip there can't change them too.
import ./assessment { Feature }
import ./doubts { Doubt }
import ./effective_area { Basis, every_run_allows, is_set_by_its_run }
import ./footprints { Footprint, is_inside }
import ./grid { Cell, Row, columns_between, Column, is_on_the_way, is_unread, rows_between }
import ./job { Job }
import ./lengths { Span }
import ./profiles { Station, Wall, is_true_of }
import ./verdicts { Rating }
import ./groups

// Whether the gap from one cell downstream to another is within the company's distance.
pub spec fn is_near_along(from: Cell, to: Cell, job: Job) -> Bool {
  columns_between(from, to) * job.pipe.pitch <= job.company.spacing.along.length(job.pipe)
}

// The same around the pipe, where each row is an equal share of the circumference.
pub spec fn is_near_around(a: Cell, b: Cell, job: Job) -> Bool {
  rows_between(a, b, job.grid.rows) * job.pipe.circumference()
    <= job.company.spacing.around.length(job.pipe) * job.grid.rows
}

// Whether two groups have to merge. Each gap is between the groups as wholes.
pub spec fn qualify(a: [Cell], b: [Cell], job: Job) -> Bool {
  (any p in a {
    any q in b { is_near_along(p, q, job) }
  })
    and (any p in a {
      any q in b { is_near_along(q, p, job) }
    })
    and (any p in a {
      any q in b { is_near_around(p, q, job) }
    })
}

// Whether they share a cell, or meet at an edge or a corner. The last row lies beside the first.
pub spec fn touch(a: [Cell], b: [Cell], job: Job) -> Bool {
  any p in a {
    any q in b {
      (p.column - q.column).abs() <= 1
        and ((p.row - q.row).abs() <= 1 or (p.row - q.row).abs() == job.grid.rows - 1)
    }
  }
}

pub spec fn none_qualify(sets: [List<Cell>], job: Job) -> Bool {
  every i in 0..sets.size {
    every j in 0..sets.size { i == j or not qualify(sets[i], sets[j], job) }
  }
}

// Whether every grouping that leaves nothing to merge has these cells together.
pub spec fn belong_together(cells: [Cell], job: Job) -> Bool {
  every sets: List<List<Cell>> {
    if none_qualify(sets, job) and groups.is_among(cells, sets) {
      any set in sets { groups.is_part_of(cells, set) }
    }
  }
}

// Whether a box has all the wall between any two cells that are within the distance around the
// pipe.
pub spec fn spans_its_joins(box: Footprint, cells: [Cell], job: Job) -> Bool {
  every p in cells {
    every q in cells {
      every row: Row {
        if is_near_around(p, q, job) and is_on_the_way(row, p, q, job.grid.rows) {
          is_inside(Cell { column: p.column, row }, box)
        }
      }
    }
  }
}

// Whether a group's figure is true of its box, and each point of its profile of one column of that.
pub spec fn reports_the_readings(feature: Feature, job: Job) -> Bool {
  (box, readings, doubted) = (feature.footprint, job.grid.value, job.marks.doubtful)
  is_true_of(feature.measure, box, readings, doubted)
    and feature.profile.size == box.last - box.first + 1
    and (every step, station in feature.profile {
      station.column == box.first + step
        and is_true_of(
          station.measure,
          Footprint { ..box, first: station.column, last: station.column },
          readings,
          doubted,
        )
    })
}

// Corrosion that's unread or doubted never has an exact figure, for its group or for its column.
pub spec fn admits_its_gaps(feature: Feature, job: Job) -> Bool {
  every cell in feature.cells {
    if not profiles.is_trusted(cell, job.grid.value, job.marks.doubtful) {
      feature.measure.wall is not :exactly(_)
        and (every station in feature.profile {
          if station.column == cell.column { station.measure.wall is not :exactly(_) }
        })
    }
  }
}

// Whether a span runs from the upstream edge of these cells to their downstream edge.
pub spec fn is_stretch_of(span: Span, cells: [Cell], job: Job) -> Bool {
  (origin, pitch) = (job.pipe.origin, job.pipe.pitch)
  (every cell in cells {
    span.start <= origin + cell.column * pitch <= span.end - pitch
  })
    and (any cell in cells { span.start == origin + cell.column * pitch })
    and (any cell in cells { span.end == origin + cell.column * pitch + pitch })
}

pub spec fn is_ticked(cells: [Cell], job: Job) -> Bool {
  any cell in cells { job.marks.selected.has(cell) }
}

// Whether the sleeve runs on for the margin at both sides of this cell.
pub spec fn shelters(sleeve: Span, cell: Cell, job: Job) -> Bool {
  start = job.pipe.origin + cell.column * job.pipe.pitch
  margin = job.company.sleeves.margin
  sleeve.start + margin <= start and start + job.pipe.pitch + margin <= sleeve.end
}

// Whether this position is at least the weld clearance away from this cell.
pub spec fn clears(position: Int, cell: Cell, job: Job) -> Bool {
  start = job.pipe.origin + cell.column * job.pipe.pitch
  clearance = job.company.sleeves.clearance
  position + clearance <= start or start + job.pipe.pitch + clearance <= position
}

// Whether these cells are all at least the margin downstream of the sleeve, or all upstream of it.
pub spec fn avoids(sleeve: Span, cells: [Cell], job: Job) -> Bool {
  (origin, pitch, margin) = (job.pipe.origin, job.pipe.pitch, job.company.sleeves.margin)
  (every cell in cells { sleeve.end + margin <= origin + cell.column * pitch })
    or (every cell in cells { origin + (cell.column + 1) * pitch + margin <= sleeve.start })
}

pub spec fn covers(sleeve: Span, cells: [Cell], job: Job) -> Bool {
  every cell in cells { shelters(sleeve, cell, job) }
}

// Whether a cell is painted as weld, or is in a column that's painted as long seam all the way
// round.
pub spec fn is_welded(cell: Cell, job: Job) -> Bool {
  job.marks.weld.has(cell)
    or (job.grid.has(cell)
      and (every row in 0..job.grid.rows { job.marks.long_seam.has(Cell { ..cell, row }) }))
}

// Whether a cell isn't painted as corrosion, and yet is thin, doubtful, or missing off a long seam.
pub spec fn is_unsound(cell: Cell, job: Job) -> Bool {
  job.grid.has(cell)
    and not job.marks.corrosion.has(cell)
    and (job.marks.doubtful.has(cell) or match job.grid.reading(cell) {
      some(reading) => reading * 100 <= (100 - job.company.threshold) * job.pipe.wall
      none => not job.marks.long_seam.has(cell)
    })
}

pub spec fn has_unsound_cell(column: Column, job: Job) -> Bool {
  any row: Row { is_unsound(Cell { column, row }, job) }
}

pub spec fn is_within(position: Int, stretches: [Span]) -> Bool {
  any stretch in stretches { stretch.start <= position < stretch.end }
}

// Whether these stretches take in each column that has an unsound cell, and no other pipe.
pub spec fn are_the_unsound_stretches(stretches: [Span], job: Job) -> Bool {
  every position: Int {
    is_within(position, stretches) == (any column: Column {
      start = job.pipe.origin + column * job.pipe.pitch
      has_unsound_cell(column, job) and start <= position < start + job.pipe.pitch
    })
  }
}

// Whether all the wall that a welder's heat reaches from this position is known to be thick enough.
// That leaves out the painted corrosion, which has the margin instead, and a long seam that can't
// be read.
pub spec fn has_wall_to_weld_to(position: Int, job: Job) -> Bool {
  every cell: Cell {
    if job.grid.has(cell)
        and not clears(position, cell, job)
        and not job.marks.corrosion.has(cell) {
      not job.marks.doubtful.has(cell) and match job.grid.reading(cell) {
        some(reading) => (job.pipe.wall - reading) * 100 < job.company.threshold * job.pipe.wall
        none => job.marks.long_seam.has(cell)
      }
    }
  }
}

// Whether a crew could fit this sleeve, which has to be a stock length.
pub spec fn can_be_laid(sleeve: Span, features: [Feature], job: Job) -> Bool {
  (any length in job.company.sleeves.stock { sleeve.end - sleeve.start == length })
    and ends_safely(sleeve, features, job)
}

// Whether a sleeve's ends are clear of the grid's ends, the welds, the unread columns and the
// unsound cells. Each group, ticked or not, is either well under it or well away from it.
pub spec fn ends_safely(sleeve: Span, features: [Feature], job: Job) -> Bool {
  job.pipe.origin + job.company.sleeves.clearance <= sleeve.start
    and sleeve.end + job.company.sleeves.clearance
      <= job.pipe.origin + job.grid.columns * job.pipe.pitch
    and (every cell: Cell {
      if is_welded(cell, job) {
        clears(sleeve.start, cell, job) and clears(sleeve.end, cell, job)
      }
    })
    and (every column: Column {
      top = Cell { column, row: 0 }
      if is_unread(column, job.grid.value) {
        clears(sleeve.start, top, job) and clears(sleeve.end, top, job)
      }
    })
    and (every cell: Cell {
      if is_unsound(cell, job) {
        clears(sleeve.start, cell, job) and clears(sleeve.end, cell, job)
      }
    })
    and (every feature in features {
      covers(sleeve, feature.cells, job) or avoids(sleeve, feature.cells, job)
    })
}

// Whether a crew could fit all of these, in this order, with room to weld between them.
pub spec fn can_all_be_laid(sleeves: [Span], features: [Feature], job: Job) -> Bool {
  (every sleeve in sleeves { can_be_laid(sleeve, features, job) })
    and (every j in 0..sleeves.size {
      every i in 0..j {
        sleeves[i].end + job.company.sleeves.clearance <= sleeves[j].start
      }
    })
}

// How many of the ticked groups these sleeves would cover.
pub spec fn count_served(sleeves: [Span], features: [Feature], job: Job) -> Int {
  features.count(
    it => is_ticked(it.cells, job) and (any sleeve in sleeves { covers(sleeve, it.cells, job) })
  )
}

// A group that's called covered is. No sleeve comes near any other, and a ticked one says so.
pub spec fn reports_its_sleeve(feature: Feature, sleeves: [Span], job: Job) -> Bool {
  if feature.repair is :sleeve(at) {
    at < sleeves.size and covers(sleeves[at], feature.cells, job)
  } else {
    (feature.repair is :unmet(_)) == feature.is_selected
      and (every sleeve in sleeves { avoids(sleeve, feature.cells, job) })
  }
}

// A ticked group is said to be crowded out if a stock sleeve could cover it, and only then. So each
// of the other reasons, which send a crew to measure more pipe or cut a sleeve, means that none
// could.
pub spec fn gives_a_fair_reason(feature: Feature, features: [Feature], job: Job) -> Bool {
  if feature.repair is :unmet(reason) {
    (reason == :crowded) == (any sleeve: Span {
      can_be_laid(sleeve, features, job) and covers(sleeve, feature.cells, job)
    })
  }
}

// A length that a reason asks for would cover the group, and keep every rule but that of the stock.
pub spec fn asks_for_a_safe_sleeve(feature: Feature, features: [Feature], job: Job) -> Bool {
  if feature.repair is :unmet(:too_long(needed)) | :unmet(:no_fit(needed)) {
    ends_safely(needed, features, job) and covers(needed, feature.cells, job)
  }
}

// Whether a cell isn't painted as corrosion, and yet is thin, doubtful or missing, even on a long
// seam.
pub spec fn is_unsound_or_unread(cell: Cell, job: Job) -> Bool {
  is_unsound(cell, job)
    or (job.grid.has(cell) and not job.marks.corrosion.has(cell) and job.grid.reading(cell) is none)
}

pub spec data Grouping { sets: List<List<Cell>> }

// Whether a grouping leaves nothing to merge, once all the unsound cells and one more are added
// to the painted corrosion.
pub spec fn is_settled_with(added: Cell, sets: [List<Cell>], job: Job) -> Bool {
  none_qualify(sets, job)
    and (every cell: Cell {
      if job.marks.corrosion.has(cell) or is_unsound(cell, job) or cell == added {
        any set in sets { set.has(cell) }
      }
    })
}

// Whether these cells would then still be a group of their own, whichever such cell is added.
pub spec fn cannot_grow(cells: [Cell], job: Job) -> Bool {
  opaque
  every added: Cell {
    if is_unsound_or_unread(added, job) {
      any grouping: Grouping {
        is_settled_with(added, grouping.sets, job) and grouping.sets.has(cells)
      }
    }
  }
}

// Whether a group has each of its doubts. `wall` is the thinnest in its box.
pub spec fn are_its_doubts(found: [Doubt], cells: [Cell], wall: Wall, job: Job) -> Bool {
  found.has(:untrusted_reading) == (wall is not :exactly(_))
    and (found.has(:could_grow) or cannot_grow(cells, job))
    and found.has(:at_grid_end)
      == (any cell in cells { cell.column == 0 or cell.column == job.grid.columns - 1 })
    and found.has(:at_weld) == touch(cells, job.marks.weld.keys(), job)
    and found.has(:at_long_seam) == touch(cells, job.marks.long_seam.keys(), job)
    and found.has(:narrow_pipe) == (job.pipe.diameter < 8 * job.pipe.wall)
}

// Whether a rating has the method's figure for this profile, and the verdict that follows from it.
pub spec fn follows_the_method(rating: Rating, wall: Wall, profile: [Station], job: Job) -> Bool {
  strength = job.yield_strength else return false
  operating = job.operating_pressure else return false
  basis = Basis { pipe: job.pipe, yield_strength: strength, factor: job.company.safety_factor }

  // A loss is rounded up, so one of more than 79% shows as 80%.
  is_too_deep = wall.reading() is some(thinnest) and thinnest * 100 < 21 * job.pipe.wall
  has_no_run = every station in profile { station.measure.wall.reading() is none }
  is_weak = rating.limit is some(limit) and limit.pressure < operating
  (rating.limit is none) == (is_too_deep or has_no_run)
    and (if rating.limit is some(found) {
      every_run_allows(found.pressure, profile, basis) and is_set_by_its_run(found, profile, basis)
    })
    and (rating.verdict() == :failed) == (is_too_deep or is_weak)
    and (rating.verdict() == :passed)
      == (not is_too_deep and not is_weak and rating.doubts.size == 0)
}

pub spec fn is_rated_fairly(feature: Feature, job: Job) -> Bool {
  opaque
  if feature.rating is some(rating) {
    follows_the_method(rating, feature.measure.wall, feature.profile, job)
      and are_its_doubts(rating.doubts, feature.cells, feature.measure.wall, job)
  } else {
    job.yield_strength is none or job.operating_pressure is none
  }
}

// A group that passes has a figure that's enough for the line, and it rests on no wall that's
// unknown, either in its box or that could come to be. Nor is its pipe too narrow for its wall.
pub spec fn passes_only_if_justified(feature: Feature, job: Job) -> Bool {
  opaque
  if feature.rating is some(rating) and rating.verdict() == :passed {
    (every cell: Cell {
      if is_inside(cell, feature.footprint) {
        profiles.is_trusted(cell, job.grid.value, job.marks.doubtful)
      }
    })
      and cannot_grow(feature.cells, job)
      and job.pipe.diameter >= 8 * job.pipe.wall
      and rating.limit is some(limit)
      and job.operating_pressure is some(operating)
      and limit.pressure >= operating
  }
}
