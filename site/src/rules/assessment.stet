// Takes a job from its paint to its numbered groups and their sleeves.
import ./doubts
import ./footprints { Footprint, is_box_of }
import ./grid { Cell }
import ./groups { Group }
import ./job { Job }
import ./lengths { Span }
import ./planner { Shortfall }
import ./profiles { Measure, Station }
import ./requirements {
  admits_its_gaps, are_the_unsound_stretches, asks_for_a_safe_sleeve, belong_together,
  can_all_be_laid, can_be_laid, cannot_grow, count_served, covers, ends_safely, gives_a_fair_reason,
  has_unsound_cell, has_wall_to_weld_to, is_rated_fairly, is_stretch_of, is_ticked, is_unsound,
  is_welded, is_within, passes_only_if_justified, qualify, reports_its_sleeve, reports_the_readings,
  spans_its_joins, touch,
}
import ./sleeves { Layout, Site, fit_together, fits, is_over }
import ./spacing { Reach }
import ./verdicts { Figure, Rating }

part proofs/assessment

// A group that isn't selected may still lie under a neighbor's sleeve.
pub type Repair = sleeve(Size) | unmet(Shortfall) | not_selected

// A group, with all that the page reports about it. It has no rating until the job has a yield
// strength and an operating pressure.
pub data Feature {
  key number: Int,
  cells: List<Cell>,
  patches: Int,
  footprint: Footprint,
  span: Span,
  measure: Measure,
  profile: List<Station>,
  is_selected: Bool,
  repair: Repair,
  rating: Rating?,
}

pub fn Feature.name(self) -> Text { "G{@number}" }
pub fn sleeve_name(position: Size) -> Text { "S{position + 1}" }

// `unsound` has each run of columns that have an unsound cell.
pub data Assessment {
  features: List<Feature>,
  sleeves: List<Span>,
  welds: List<Span>,
  unsound: List<Span>,
}

pub fn Assessment.features_under(self, sleeve: Size) -> List<Feature> {
  @features.filter(feature => feature.repair == :sleeve(sleeve))
}

// The cells of each group that doesn't pass, and isn't ticked yet.
pub fn Assessment.cells_to_tick(self) -> List<Cell> {
  claim every cell: Cell {
    result.has(cell) == (any feature in @features {
      feature.cells.has(cell)
        and not feature.is_selected
        and feature.rating is some(rating)
        and rating.verdict() != :passed
    })
  }

  @features
    .filter(it => not it.is_selected and it.rating is some(rating) and not rating.passes())
    .flat_map(it => it.cells)
}

pub fn Assessment.lowest_of_all(self) -> Figure? {
  verdicts.lowest(@features.filter_map(it => it.rating), not @unsound.is_empty())
}

pub fn Assessment.lowest_uncovered(self) -> Figure? {
  uncovered = @features.filter(it => it.repair is not :sleeve(_))
  verdicts.lowest(uncovered.filter_map(it => it.rating), not @unsound.is_empty())
}

// While any wall is unsound, neither total reads as all clear, or as exact.
pub proof fn the_totals_admit_unsound_wall(job: Job, cell: Cell) {
  require is_unsound(cell, job)
  claim if assess(job) returns found {
    found.lowest_of_all() is some(:unknown) | some(:at_most(_))
      and found.lowest_uncovered() is some(:unknown) | some(:at_most(_))
  }

  prove if assess(job) returns found {
    is_within(job.pipe.origin + cell.column * job.pipe.pitch, found.unsound)
  }
}

pub fn reach(job: Job) -> Reach { job.company.spacing.reach(job.pipe, job.grid.rows) }

pub fn assess(job: Job) -> Assessment {
  // The groups have all of the painted corrosion, and nothing else.
  claim every cell in job.marks.corrosion {
    any feature in result.features { feature.cells.has(cell) }
  }

  claim every feature in result.features {
    feature.cells.size > 0 and (every cell in feature.cells { job.marks.corrosion.has(cell) })
  }

  // Merging has gone on until no two qualify, and no further.
  claim every i, a in result.features {
    every j, b in result.features { i == j or not qualify(a.cells, b.cells, job) }
  }

  claim every feature in result.features { belong_together(feature.cells, job) }

  // Whatever the distances, no cell is in two groups, and no patch is split, even by the top seam.
  claim every i, a in result.features {
    every j, b in result.features { i == j or not touch(a.cells, b.cells, job) }
  } by {
    touching_qualifies(a.cells, b.cells, job)
  }

  // A group's figures are those of all the metal in the smallest box that holds it and its joins.
  claim every feature in result.features {
    is_box_of(feature.footprint, feature.cells, reach(job)) and reports_the_readings(feature, job)
  }

  // That box leaves out no wall between two cells that are close enough around the pipe to merge.
  claim every feature in result.features { spans_its_joins(feature.footprint, feature.cells, job) }

  // Corrosion that's missing or doubtful never has an exact figure.
  claim every feature in result.features { admits_its_gaps(feature, job) }

  // A group is placed where its cells are, and is selected just if one of them is ticked.
  claim every feature in result.features { is_stretch_of(feature.span, feature.cells, job) }
  claim every feature in result.features { feature.is_selected == is_ticked(feature.cells, job) }

  // A group that's called covered is, and a ticked one that isn't says so.
  claim every feature in result.features { reports_its_sleeve(feature, result.sleeves, job) }

  // It's called crowded out just if a stock sleeve could cover it, and a length that it asks for
  // would be safe.
  claim every feature in result.features { gives_a_fair_reason(feature, result.features, job) }
  claim every feature in result.features { asks_for_a_safe_sleeve(feature, result.features, job) }

  // The stretches to measure again are just the columns that have an unsound cell.
  claim are_the_unsound_stretches(result.unsound, job)

  // Each group has the method's figure and verdict, and none passes on wall that's unknown, or on
  // a pipe that's too narrow for its wall.
  claim every feature in result.features { is_rated_fairly(feature, job) }
  claim every feature in result.features { passes_only_if_justified(feature, job) }

  // The sleeves keep every rule, and no others that do would cover more of the ticked groups.
  claim can_all_be_laid(result.sleeves, result.features, job)
  claim every rival: List<Span> {
    if can_all_be_laid(rival, result.features, job) {
      count_served(rival, result.features, job)
        <= count_served(result.sleeves, result.features, job)
    }
  }

  // No crew is sent to weld to wall that they could burn through.
  claim every sleeve in result.sleeves {
    has_wall_to_weld_to(sleeve.start, job) and has_wall_to_weld_to(sleeve.end, job)
  }

  found = find_groups(job)
  layout = lay_out(job, found)
  landings = layout.site.landings()
  unable_to_grow = if job.can_be_rated() {
    doubts.groups_that_cannot_grow(found, job)
  } else {
    Set<List<Cell>>()
  }

  features = List.filled_by(found.size, at => {
    describe(found[at], at + 1, job, layout, landings, not unable_to_grow.has(found[at].cells))
  })

  proof reasons_are_fair(layout.site, job, found, features)
  proof lengths_are_safe(layout.site, job, found, features)
  proof no_rival_serves_more(layout, job, found, features)
  Assessment {
    features,
    sleeves: layout.sleeves,
    welds: joined(layout.site.welds),
    unsound: joined(layout.site.unsound),
  }
}

// They're in order from upstream, whatever order they were painted in.
fn find_groups(job: Job) -> List<Group> {
  claim every cell: Cell {
    groups.is_grouped(cell, result) == job.marks.corrosion.has(cell)
  }

  claim every i, a in result {
    every j, b in result { i == j or not qualify(a.cells, b.cells, job) }
  }

  claim every group in result { belong_together(group.cells, job) }
  claim groups.is_settled(result, reach(job))
  claim every group in result { groups.is_forced(group, reach(job)) }

  var found = groups.merge(job.marks.corrosion.keys(), reach(job))
  found.sort_by(group => (group.first, group.rows.keys().min() else 0))
  proof merged_by_the_distances(found, job)
  found
}

fn is_selected(group: Group, job: Job) -> Bool {
  group.cells.any(cell => job.marks.selected.has(cell))
}

fn lay_out(job: Job, found: [Group]) -> Layout {
  claim stands_for(result.site, job, found)
  claim planner.covers_the_most(result.sleeves, result.site, ticked_spans(found, job))

  targets = found.filter(group => is_selected(group, job)).map(group => span_of(group, job))
  planner.plan(site_of(job, found), targets, job.pipe.unit.tape_step)
}

fn span_of(group: Group, job: Job) -> Span { job.pipe.span(group.first, group.last) }

fn site_of(job: Job, found: [Group]) -> Site {
  claim stands_for(result, job, found)

  Site {
    measured: job.pipe.span(0, job.grid.columns - 1),
    unread: job.grid.unread_columns().map(column => job.pipe.column_span(column)),
    unsound: unsound_columns(job).map(column => job.pipe.column_span(column)),
    welds: welded_columns(job).map(column => job.pipe.column_span(column)),
    corrosion: found.map(group => span_of(group, job)),
    rules: job.company.sleeves,
  }
}

fn unsound_columns(job: Job) -> List<grid.Column> {
  claim every column: grid.Column { result.has(column) == has_unsound_cell(column, job) }

  var columns = List<grid.Column>()
  for column in 0..job.grid.columns {
    invariant every other: grid.Column {
      columns.has(other) == (other < column and has_unsound_cell(other, job))
    }

    if job.grid.ring(column).any(cell => job.is_unsound(cell)) { columns.push(column) }
  }

  columns
}

fn welded_columns(job: Job) -> List<grid.Column> {
  claim every cell: Cell {
    if is_welded(cell, job) { result.has(cell.column) }
  }

  claim every column in result {
    any cell: Cell { is_welded(cell, job) and cell.column == column }
  }

  Set.of(job.welded_cells().keys().map(cell => cell.column)).keys().sorted()
}

fn describe(
  group: Group,
  number: Int,
  job: Job,
  layout: Layout,
  landings: [Span],
  could_grow: Bool,
) -> Feature {
  proved require layout.site.rules == job.company.sleeves
  proved require sleeves.are_landings_of(landings, layout.site)
  proved require layout.site.corrosion.has(span_of(group, job))
  proved require every cell in group.cells { job.grid.has(cell) }
  proved require could_grow or cannot_grow(group.cells, job)
  claim result.cells == group.cells
  claim is_box_of(result.footprint, group.cells, reach(job))
  claim spans_its_joins(result.footprint, group.cells, job)
  claim reports_the_readings(result, job)
  claim admits_its_gaps(result, job)
  claim is_stretch_of(result.span, group.cells, job)
  claim result.is_selected == is_ticked(group.cells, job)
  claim reports_its_sleeve(result, layout.sleeves, job)
  claim is_rated_fairly(result, job)
  claim passes_only_if_justified(result, job)
  claim is_crowded_just_if_one_fits(result.repair, span_of(group, job), layout.site)
  claim asks_for_what_would_do(result.repair, span_of(group, job), layout.site)

  footprint = Footprint.around(group, reach(job))
  span = span_of(group, job)
  is_wanted = is_selected(group, job)
  measure = profiles.measure_box(footprint, job.grid.value, job.marks.doubtful)
  profile = profiles.profile(footprint, job.grid.value, job.marks.doubtful)
  proof an_exact_wall_has_a_run(footprint, measure, profile, job)
  Feature {
    number,
    cells: group.cells,
    patches: footprints.count_patches(group.cells, job.grid.rows),
    footprint,
    span,
    measure,
    profile,
    is_selected: is_wanted,
    repair: match layout.sleeve_over(span) {
      some(at) => :sleeve(at)
      none if is_wanted => :unmet(planner.shortfall(layout.site, landings, span))
      none => :not_selected
    },
    rating: verdicts.rate(group, measure.wall, profile, could_grow, job),
  }
}

// Columns that are side by side are shown as one stretch.
fn joined(spans: [Span]) -> List<Span> {
  proved require every span in spans { span.start < span.end }
  claim every position: Int { is_within(position, result) == is_within(position, spans) }

  var runs = List<Span>()
  for span in spans {
    invariant every run in runs { run.start < run.end }

    if runs.last()?.end == span.start {
      runs[runs.size - 1].end = span.end
    } else {
      runs.push(span)
    }
  }

  runs
}
