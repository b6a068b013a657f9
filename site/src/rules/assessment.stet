// Takes a job from its paint to its numbered groups and their sleeves.
import ./footprints { Footprint, is_box_of }
import ./grid { Cell }
import ./groups { Group }
import ./job { Job }
import ./lengths { Span }
import ./planner { Shortfall }
import ./profiles { Measure, Station }
import ./requirements { belong_together, clears, qualify, reports_the_readings, shelters, touch }
import ./sleeves { Layout, Site }
import ./spacing { Reach }

part proofs/assessment

// A group that isn't selected may still lie under a neighbor's sleeve.
pub type Repair = sleeve(Size) | unmet(Shortfall) | not_selected

// A group, with all that the page reports about it.
pub data Feature {
  key number: Int,
  cells: List<Cell>,
  patches: Int,
  footprint: Footprint,
  span: Span,
  measure: Measure,
  profile: List<Station>,
  is_selected: Bool,
  repair: Repair,
}

pub fn Feature.name(self) -> Text { "G{@number}" }
pub fn sleeve_name(position: Size) -> Text { "S{position + 1}" }

pub data Assessment { features: List<Feature>, sleeves: List<Span>, welds: List<Span> }

pub fn Assessment.features_under(self, sleeve: Size) -> List<Feature> {
  @features.filter(feature => feature.repair == :sleeve(sleeve))
}

pub fn reach(job: Job) -> Reach { job.company.spacing.reach(job.pipe, job.grid.rows) }

pub fn assess(job: Job) -> Assessment {
  // The groups have all of the painted corrosion, and nothing else.
  claim every cell in job.marks.corrosion {
    any feature in result.features { feature.cells.has(cell) }
  }

  claim every feature in result.features {
    feature.cells.size > 0 and (every cell in feature.cells { job.marks.corrosion.has(cell) })
  }

  // Merging has gone on until no two qualify, and no further.
  claim every i, a in result.features {
    every j, b in result.features { i == j or not qualify(a.cells, b.cells, job) }
  }

  claim every feature in result.features { belong_together(feature.cells, job) }

  // Whatever the distances, no cell is in two groups, and no patch is split, even by the top seam.
  claim every i, a in result.features {
    every j, b in result.features { i == j or not touch(a.cells, b.cells, job) }
  } by {
    touching_qualifies(a.cells, b.cells, job)
  }

  // A group's figures are those of all the metal in the smallest box that holds it.
  claim every feature in result.features {
    is_box_of(feature.footprint, feature.cells, job.grid.rows)
      and reports_the_readings(feature, job)
  }

  // Corrosion that's unread or doubted never has an exact figure, in its group or in its column.
  claim every feature in result.features {
    every cell in feature.cells {
      if job.grid.reading(cell) is none or job.marks.doubtful.has(cell) {
        feature.measure.wall is not :exactly(_)
          and feature.profile[cell.column - feature.footprint.first].measure.wall is not :exactly(_)
      }
    }
  }

  claim every feature in result.features {
    if feature.repair is :sleeve(at) {
      every cell in feature.cells { shelters(result.sleeves[at], cell, job) }
    }
  }

  claim every sleeve in result.sleeves {
    every cell in job.marks.weld {
      clears(sleeve.start, cell, job) and clears(sleeve.end, cell, job)
    }
  }

  found = find_groups(job)
  layout = lay_out(job, found)
  landings = layout.site.landings()
  features = List.filled_by(found.size, at => describe(found[at], at + 1, job, layout, landings))
  Assessment { features, sleeves: layout.sleeves, welds: joined(layout.site.welds) }
}

// They're in order from upstream, whatever order they were painted in.
fn find_groups(job: Job) -> List<Group> {
  claim every cell: Cell {
    groups.is_grouped(cell, result) == job.marks.corrosion.has(cell)
  }

  claim every i, a in result {
    every j, b in result { i == j or not qualify(a.cells, b.cells, job) }
  }

  claim every group in result { belong_together(group.cells, job) }

  var found = groups.merge(job.marks.corrosion.keys(), reach(job))
  found.sort_by(group => (group.first, group.rows.keys().min() else 0))
  proof merged_by_the_distances(found, job)
  found
}

fn is_selected(group: Group, job: Job) -> Bool {
  group.cells.any(cell => job.marks.selected.has(cell))
}

fn lay_out(job: Job, found: [Group]) -> Layout {
  claim result.site.rules == job.company.sleeves
  claim every sleeve in result.sleeves {
    every cell in job.marks.weld {
      clears(sleeve.start, cell, job) and clears(sleeve.end, cell, job)
    }
  }

  pipe = job.pipe
  site = Site {
    measured: pipe.span(0, job.grid.columns - 1),
    welds: welded_columns(job).map(column => pipe.span(column, column)),
    corrosion: found.map(group => pipe.span(group.first, group.last)),
    rules: job.company.sleeves,
  }

  selected = found.filter(group => is_selected(group, job))
  planner.plan(site, selected.map(group => pipe.span(group.first, group.last)), pipe.unit.tape_step)
}

fn welded_columns(job: Job) -> List<grid.Column> {
  claim every cell in job.marks.weld { result.has(cell.column) }

  Set.of(job.marks.weld.keys().map(cell => cell.column)).keys().sorted()
}

fn describe(group: Group, number: Int, job: Job, layout: Layout, landings: [Span]) -> Feature {
  proved require layout.site.rules == job.company.sleeves
  proved require every cell in group.cells { job.grid.has(cell) }
  claim result.cells == group.cells
  claim is_box_of(result.footprint, group.cells, job.grid.rows)
  claim reports_the_readings(result, job)
  claim if result.repair is :sleeve(at) {
    every cell in group.cells { shelters(layout.sleeves[at], cell, job) }
  }

  footprint = Footprint.around(group, job.grid.rows)
  span = job.pipe.span(group.first, group.last)
  is_wanted = is_selected(group, job)
  Feature {
    number,
    cells: group.cells,
    patches: footprints.count_patches(group.cells, job.grid.rows),
    footprint,
    span,
    measure: profiles.measure_box(footprint, job.grid.value, job.marks.doubtful),
    profile: profiles.profile(footprint, job.grid.value, job.marks.doubtful),
    is_selected: is_wanted,
    repair: match layout.sleeve_over(span) {
      some(at) => :sleeve(at)
      none if is_wanted => :unmet(planner.shortfall(layout.site, landings, span))
      none => :not_selected
    },
  }
}

// Welded columns that are side by side are shown as one weld.
fn joined(spans: [Span]) -> List<Span> {
  var runs = List<Span>()
  for span in spans {
    if runs.last()?.end == span.start {
      runs[runs.size - 1].end = span.end
    } else {
      runs.push(span)
    }
  }

  runs
}
