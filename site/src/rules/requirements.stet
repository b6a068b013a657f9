// The rules as an engineer would check them, from a job's paint and settings alone. The claims of
// `assess` are written in these terms. No code calls them, so a slip there can't change them too.
import ./assessment { Feature }
import ./footprints { Footprint }
import ./grid { Cell, columns_between, rows_between }
import ./job { Job }
import ./lengths { Span }
import ./profiles { is_true_of }
import ./groups

// Whether the gap from one cell downstream to another is within the company's distance.
pub spec fn is_near_along(from: Cell, to: Cell, job: Job) -> Bool {
  columns_between(from, to) * job.pipe.pitch <= job.company.spacing.along.length(job.pipe)
}

// The same around the pipe, where each row is an equal share of the circumference.
pub spec fn is_near_around(a: Cell, b: Cell, job: Job) -> Bool {
  rows_between(a, b, job.grid.rows) * job.pipe.circumference()
    <= job.company.spacing.around.length(job.pipe) * job.grid.rows
}

// Whether two groups have to merge. Each gap is between the groups as wholes.
pub spec fn qualify(a: [Cell], b: [Cell], job: Job) -> Bool {
  (any p in a {
    any q in b { is_near_along(p, q, job) }
  })
    and (any p in a {
      any q in b { is_near_along(q, p, job) }
    })
    and (any p in a {
      any q in b { is_near_around(p, q, job) }
    })
}

// Whether they share a cell, or meet at an edge or a corner. The last row lies beside the first.
pub spec fn touch(a: [Cell], b: [Cell], job: Job) -> Bool {
  any p in a {
    any q in b {
      (p.column - q.column).abs() <= 1
        and ((p.row - q.row).abs() <= 1 or (p.row - q.row).abs() == job.grid.rows - 1)
    }
  }
}

pub spec fn none_qualify(sets: [List<Cell>], job: Job) -> Bool {
  every i in 0..sets.size {
    every j in 0..sets.size { i == j or not qualify(sets[i], sets[j], job) }
  }
}

// Whether every grouping that leaves nothing to merge has these cells together.
pub spec fn belong_together(cells: [Cell], job: Job) -> Bool {
  every sets: List<List<Cell>> {
    if none_qualify(sets, job) and groups.is_among(cells, sets) {
      any set in sets { groups.is_part_of(cells, set) }
    }
  }
}

// Whether a group's figure is true of its box, and each point of its profile of one column of that.
pub spec fn reports_the_readings(feature: Feature, job: Job) -> Bool {
  (box, readings, doubted) = (feature.footprint, job.grid.value, job.marks.doubtful)
  is_true_of(feature.measure, box, readings, doubted)
    and feature.profile.size == box.last - box.first + 1
    and (every step, station in feature.profile {
      station.column == box.first + step
        and is_true_of(
          station.measure,
          Footprint { ..box, first: station.column, last: station.column },
          readings,
          doubted,
        )
    })
}

// Whether the sleeve runs on for the margin at both sides of this cell.
pub spec fn shelters(sleeve: Span, cell: Cell, job: Job) -> Bool {
  start = job.pipe.origin + cell.column * job.pipe.pitch
  margin = job.company.sleeves.margin
  sleeve.start + margin <= start and start + job.pipe.pitch + margin <= sleeve.end
}

// Whether this position is at least the weld clearance away from this cell.
pub spec fn clears(position: Int, cell: Cell, job: Job) -> Bool {
  start = job.pipe.origin + cell.column * job.pipe.pitch
  clearance = job.company.sleeves.clearance
  position + clearance <= start or start + job.pipe.pitch + clearance <= position
}
