// A slow, plain account of a whole job. It calls none of the code that it's compared with.
import math
import ./assessment { Feature, Repair, assess }
import ./doubts { Doubt }
import ./findings { Finding, review }
import ./grid { Cell }
import ./job { Job }
import ./lengths { Span }
import ./planner { Shortfall }
import ./profiles { Measure }
import ./random_jobs { partly_painted, places, random_job }
import ./spacing { Distance }
import ./verdicts { Verdict }

fn stretch(cells: [Cell], job: Job) -> Span {
  edges = cells.map(cell => job.pipe.origin + cell.column * job.pipe.pitch).sorted()
  Span { start: edges[0], end: edges[edges.size - 1] + job.pipe.pitch }
}

fn limit(distance: Distance, job: Job) -> F64 {
  match distance {
    :fixed(length) => F64(length)
    :walls(count) => (F64(count * job.pipe.wall) / 1000.0).ceil()
  }
}

fn should_merge(a: [Cell], b: [Cell], job: Job) -> Bool {
  (one, other, rows) = (stretch(a, job), stretch(b, job), job.grid.rows)
  along = max(one.start - other.end, other.start - one.end)
  if F64(along) > limit(job.company.spacing.along, job) { return false }
  girth = (F64(job.pipe.diameter) * math.pi).floor()
  [-rows, 0, rows].any(lap => a.any(p => b.any(q => {
    F64((p.row + lap - q.row).abs() - 1) * girth / F64(rows)
      <= limit(job.company.spacing.around, job)
  })))
}

fn model_groups(job: Job) -> List<List<Cell>> {
  merge_all(job.marks.corrosion.keys().map(cell => [cell]), job)
}

fn merge_all(take sets: List<List<Cell>>, job: Job) -> List<List<Cell>> {
  while pair_to_merge(sets, job) is some((earlier, later)) {
    taken = sets.remove(later)
    sets[earlier].extend(taken)
  }

  sets
}

fn pair_to_merge(sets: [List<Cell>], job: Job) -> (Int, Int)? {
  for later, set in sets {
    if sets[..later].find_where(other => should_merge(other, set, job)) is some(earlier) {
      return (earlier, later)
    }
  }

  none
}

test "the groups are the model's, numbered from upstream" (seed: u32) {
  job = random_job(seed)
  features = assess(job).features
  expect features.map(it => places(it.cells)).sorted()
    == model_groups(job).map(it => places(it)).sorted()
  for at, feature in features {
    expect feature.number == at + 1
    expect features[..at].all(earlier => earlier.span.start <= feature.span.start)
  }
}

fn model_measure(cells: [Cell], job: Job) -> Measure {
  var trusted = List<lengths.Length>(), doubted = List<lengths.Length>()
  for cell in cells {
    reading = job.grid.readings[cell.row * job.grid.columns + cell.column] else continue
    if job.marks.doubtful.has(cell) { doubted.push(reading) } else { trusted.push(reading) }
  }

  Measure {
    wall: match trusted.min() {
      some(thinnest) if trusted.size == cells.size => :exactly(thinnest)
      some(thinnest) => :at_most(thinnest)
      none => :unknown
    },
    suspect: doubted.filter(reading => trusted.all(other => reading < other)).min(),
    missing: cells.size - trusted.size - doubted.size,
    doubtful: doubted.size,
  }
}

test "each group's figures and counts are the model's" (seed: u32) {
  job = random_job(seed)
  for feature in assess(job).features {
    arc = feature.footprint.arc
    columns = feature.profile.map(station => {
      List.filled_by(arc.count, step => Cell {
        column: station.column,
        row: (arc.top + step) % job.grid.rows,
      })
    })

    expect feature.profile.map(it => it.measure) == columns.map(cells => model_measure(cells, job))
    expect feature.measure == model_measure(columns.flat_map(cells => cells), job)
  }
}

fn thin_cells(job: Job) -> List<Cell> {
  thickest = job.pipe.wall * (100 - job.company.threshold) / 100
  cells_where(job, (_, reading) => reading is some(it) and it <= thickest)
}

fn model_unsound(job: Job) -> List<Cell> {
  missing =
    cells_where(job, (cell, reading) => reading is none and not job.marks.long_seam.has(cell))
  (thin_cells(job) + missing + job.marks.doubtful.keys()).filter(
    cell => not job.marks.corrosion.has(cell)
  )
}

fn model_welded(job: Job) -> List<Cell> {
  seam = job.marks.long_seam.keys()
  job.marks.weld.keys()
    + seam.filter(cell => seam.count(other => other.column == cell.column) == job.grid.rows)
}

// Every position at which a sleeve could end, from upstream.
fn safe_ends(job: Job) -> List<Int> {
  rules = job.company.sleeves
  unread = cells_where(job, (cell, _) => {
    job.grid.readings.chunks(job.grid.columns).list().all(line => line[cell.column] is none)
  })

  barred = model_welded(job) + unread + model_unsound(job)
  obstacles = model_groups(job).map(cells => (stretch(cells, job), Int(rules.margin)))
    + barred.map(cell => (stretch([cell], job), Int(rules.clearance)))
  length = job.grid.columns * job.pipe.pitch
  List
    .filled_by(length + 1, step => step)
    .filter(step => min(step, length - step) >= rules.clearance)
    .map(step => job.pipe.origin + step)
    .filter(end => not obstacles.any(((it, spare)) => it.start - spare < end < it.end + spare))
}

// Every place for a stock sleeve, in order of its start.
fn every_sleeve(job: Job) -> List<Span> {
  ends = safe_ends(job)
  ends
    .flat_map(start => job.company.sleeves.stock.map(length => Span { start, end: start + length }))
    .filter(sleeve => ends.has(sleeve.end))
}

fn is_over(sleeve: Span, group: Span) -> Bool {
  sleeve.start <= group.start and group.end <= sleeve.end
}

fn is_ticked(cells: [Cell], job: Job) -> Bool { cells.any(cell => job.marks.selected.has(cell)) }

// Lower is better: the most groups covered, then the least steel, then the fewest sleeves.
fn cost(sleeves: [Span], ticked: [Span]) -> (Int, Int, Int) {
  covered = ticked.count(group => sleeves.any(sleeve => is_over(sleeve, group)))
  (-covered, sleeves.sum(sleeve => sleeve.end - sleeve.start), sleeves.size)
}

// For each sleeve, works out the best layout that ends with it.
fn least_cost(job: Job, ticked: [Span]) -> (Int, Int, Int) {
  var endings = List<(Int, (Int, Int, Int))>(), least = (0, 0, 0)
  for sleeve in every_sleeve(job) {
    var before = (0, 0, 0)
    for (end, total) in endings {
      if end + job.company.sleeves.clearance <= sleeve.start and total < before { before = total }
    }

    own = cost([sleeve], ticked)
    total = (before.0 + own.0, before.1 + own.1, before.2 + own.2)
    endings.push((sleeve.end, total))
    if total < least { least = total }
  }

  least
}

test "the sleeves can all be laid, and none cover more ticked groups, or as many for less" (
  seed: u32,
) {
  job = random_job(seed)
  sleeves = assess(job).sleeves
  ticked =
    model_groups(job).filter(cells => is_ticked(cells, job)).map(cells => stretch(cells, job))
  expect sleeves.all(sleeve => every_sleeve(job).has(sleeve))
  expect cost(sleeves, ticked) == least_cost(job, ticked)
}

fn model_shortfall(group: Span, job: Job) -> Shortfall {
  if every_sleeve(job).any(sleeve => is_over(sleeve, group)) { return :crowded }
  ends = safe_ends(job)
  start = ends.filter(it => it <= group.start).max() else return :past_grid
  end = ends.filter(it => it >= group.end).min() else return :past_grid
  is_too_long = job.company.sleeves.stock.all(length => length < end - start)
  if is_too_long { :too_long(Span { start, end }) } else { :no_fit(Span { start, end }) }
}

test "each group is given its sleeve, or the true reason for having none" (seed: u32) {
  job = random_job(seed)
  found = assess(job)
  for feature in found.features {
    group = stretch(feature.cells, job)
    expected: Repair = match found.sleeves.find_where(sleeve => is_over(sleeve, group)) {
      some(at) => :sleeve(at)
      none if is_ticked(feature.cells, job) => :unmet(model_shortfall(group, job))
      none => :not_selected
    }

    expect feature.repair == expected
  }
}

fn model_welds(job: Job) -> List<Span> { runs_of(model_welded(job), job) }

fn runs_of(cells: [Cell], job: Job) -> List<Span> {
  columns = cells.map(cell => stretch([cell], job))
  starts = columns.map(it => it.start).filter(start => columns.all(it => it.end != start))
  ends = Set.of(columns.map(it => it.end).filter(end => columns.all(it => it.start != end)))
    .keys()
    .sorted()
  List.filled_by(ends.size, at => Span { start: Set.of(starts).keys().sorted()[at], end: ends[at] })
}

test "each run of welded columns is one weld, and a sleeve says which it bridges" (seed: u32) {
  job = random_job(seed)
  found = assess(job)
  expect found.welds == model_welds(job)
  for at, sleeve in found.sleeves {
    bridged = model_welds(job).filter(weld => is_over(sleeve, weld))
    expect remarks(review(job, found), "S{at + 1}", "bridges")
      == bridged.map(weld => "It bridges the weld at {job.pipe.unit.show_span(weld)}.")
  }
}

test "the unsound stretches are listed, and every reason names them if there are any" (seed: u32) {
  job = random_job(seed)
  points = review(job, assess(job))
  unsound = model_unsound(job)
  expect points.flat_map(it => it.stretches) == runs_of(unsound, job)
  for point in points.filter(it => it.text.starts_with("It isn't covered.")) {
    expect point.text.contains("Thin, missing or doubtful readings") == (unsound.size > 0)
  }
}

fn remarks(points: [Finding], subject: Str, words: Str) -> List<Text> {
  points.filter(it => it.subject == subject and it.text.contains(words)).map(it => it.text)
}

test "an unpainted loss that's shown as 80% or more is serious" (seed: u32) {
  job = random_job(seed)
  losses = cells_where(job, (cell, _) => not job.marks.corrosion.has(cell))
    .filter_map(cell => job.grid.readings[cell.row * job.grid.columns + cell.column])
    .map(reading => 100 - reading * 100 / job.pipe.wall)
  raised = remarks(review(job, assess(job)).filter(it => it.is_serious), "Grid", "wall gone")
  if losses.max() is some(deepest) and deepest >= 80 {
    expect raised.size == 1 and raised[0].contains("shows {deepest}% of")
  } else {
    expect raised == []
  }
}

test "a group may run on past the grid just if it has a cell in the first or last column" (
  seed: u32,
) {
  job = random_job(seed)
  found = assess(job)
  serious = review(job, found).filter(it => it.is_serious)
  for feature in found.features {
    is_at_an_end =
      feature.cells.any(cell => cell.column == 0 or cell.column + 1 == job.grid.columns)
    expect remarks(serious, feature.name(), "run on past").size == if is_at_an_end { 1 } else { 0 }
  }
}

test "an end is said to cross a long seam just if it touches a column that has one" (seed: u32) {
  job = random_job(seed)
  found = assess(job)
  points = review(job, found)
  seam = job.marks.long_seam.keys().map(cell => stretch([cell], job))
  for at, sleeve in found.sleeves {
    for end in [sleeve.start, sleeve.end] {
      said = remarks(points, "S{at + 1}", "Its end at {job.pipe.unit.show(end)} crosses")
      expect said.size == if seam.any(it => it.start <= end <= it.end) { 1 } else { 0 }
    }
  }
}

// The number of readings that such a remark begins with, or 0 if it isn't made.
fn count_raised(points: [Finding], subject: Str, words: Str) -> Int {
  remarks(points, subject, words).sum(text => text.cut(' ').0.to_int() else panic("no count"))
}

fn cells_where(job: Job, is_wanted: fn(Cell, lengths.Length?) -> Bool) -> List<Cell> {
  var cells = List<Cell>()
  for at, reading in job.grid.readings {
    cell = Cell { column: at % job.grid.columns, row: at / job.grid.columns }
    if is_wanted(cell, reading) { cells.push(cell) }
  }

  cells
}

test "each missing or doubtful reading is raised wherever it could matter" (seed: u32) {
  job = random_job(seed)
  found = assess(job)
  points = review(job, found)
  unsure = cells_where(job, (cell, reading) => reading is none or job.marks.doubtful.has(cell))
  expect count_raised(points, "Grid", "outside the painted")
    == unsure.count(cell => not job.marks.corrosion.has(cell))
  for feature in found.features {
    near = unsure.filter(cell => should_merge([cell], feature.cells, job))
    inside = feature.measure.missing + feature.measure.doubtful
    expect count_raised(points, feature.name(), "missing, so") == feature.measure.missing
    expect count_raised(points, feature.name(), "within the interaction") == near.size - inside
  }

  suspect = Set.of(unsure + thin_cells(job)).keys().map(cell => stretch([cell], job))
  for at, sleeve in found.sleeves {
    for end in [sleeve.start, sleeve.end] {
      expect count_raised(points, "S{at + 1}", "its end at {job.pipe.unit.show(end)}")
        == suspect.count(column => column.start <= end <= column.end)
    }
  }
}

// Each run's failure pressure over the factor, in psi, and then its length and its first column.
fn model_runs(feature: Feature, job: Job) -> List<(F64, Int, Int)> {
  (diameter, t) = (F64(job.pipe.diameter), F64(job.pipe.wall))
  stress = F64(job.yield_strength else panic("no yield")) / 1000.0 + 10_000.0
  var runs = List<(F64, Int, Int)>()
  for count in 1..=feature.profile.size {
    for start in 0..=feature.profile.size - count {
      readings = feature.profile[start..start + count].filter_map(it => it.measure.wall.reading())
      if readings.size < count { continue }
      d = F64(readings.sum(reading => max(job.pipe.wall - reading, 0))) / F64(count)
      z = F64(count * job.pipe.pitch).powi(2) / (diameter * t)
      m = if z > 50.0 { 0.032 * z + 3.3 } else { (1.0 + 0.6275 * z - 0.003375 * z.powi(2)).sqrt() }
      p = 2.0 * t * stress / diameter * (1.0 - d / t) / (1.0 - d / (t * m))
      runs.push(
        (p / (F64(job.company.safety_factor) / 1000.0), count, feature.profile[start].column)
      )
    }
  }

  runs
}

fn is_too_deep(feature: Feature, job: Job) -> Bool {
  feature.profile
    .filter_map(it => it.measure.wall.reading())
    .any(reading => 100 - reading * 100 / job.pipe.wall >= 80)
}

// The model's floats can be out by this many psi.
const slack = 1e-7

test "each safe pressure is the lowest of all the runs', and is set by the first such run" (
  seed: u32,
) {
  job = random_job(seed)
  for feature in assess(job).features {
    runs = model_runs(feature, job)
    expect (feature.rating?.limit is none) == (runs.is_empty() or is_too_deep(feature, job))
    limit = feature.rating?.limit else continue
    lowest = runs.map(run => run.0).min() else panic("no run")
    expect limit.pressure % 1000 == 0
    expect lowest - 1.0 - slack < F64(limit.pressure / 1000) <= lowest + slack
    (_, count, first) = runs.filter(run => run.0 <= lowest + slack)[0]
    expect (limit.first, limit.last) == (first, first + count - 1)
  }
}

// Paints all the unsound cells and merges from the start. Then it tries each unread seam cell on
// top.
fn model_growing(job: Job) -> List<Cell> {
  unread_seam =
    cells_where(job, (cell, reading) => reading is none and job.marks.long_seam.has(cell))
  var base = copy job
  base.marks.corrosion.extend(model_unsound(job))
  sets = model_groups(base)
  suspects = (model_unsound(job) + unread_seam).filter(cell => not job.marks.corrosion.has(cell))
  suspects.flat_map(cell => merge_all(sets + [[cell]], job).filter(set => set.has(cell))[0])
}

fn is_beside(cells: [Cell], paint: Set<Cell>, job: Job) -> Bool {
  cells.any(p => paint.any(q => {
    (p.column - q.column).abs() <= 1
      and [-job.grid.rows, 0, job.grid.rows].any(lap => (p.row + lap - q.row).abs() <= 1)
  }))
}

test "each group's doubts and verdict are the model's" (seed: u32) {
  job = if each(false, true) { random_job(seed) } else { partly_painted(seed) }
  growing = model_growing(job)
  for feature in assess(job).features {
    rating = feature.rating else panic("no rating")
    var expected = List<Doubt>()
    if feature.measure.missing + feature.measure.doubtful > 0 { expected.push(:unsure_reading) }
    if growing.has(feature.cells[0]) { expected.push(:could_grow) }
    if feature.cells.any(cell => cell.column == 0 or cell.column + 1 == job.grid.columns) {
      expected.push(:at_grid_end)
    }

    if is_beside(feature.cells, job.marks.weld, job) { expected.push(:at_weld) }
    if is_beside(feature.cells, job.marks.long_seam, job) { expected.push(:at_long_seam) }
    if job.pipe.diameter / job.pipe.wall < 8 { expected.push(:narrow_pipe) }
    expect rating.doubts == expected

    operating = job.operating_pressure else panic("no pressure")
    is_weak = rating.limit is some(limit) and limit.pressure < operating
    verdict: Verdict = if is_weak or is_too_deep(feature, job) {
      :failed
    } else if expected.size > 0 {
      :unproven
    } else {
      :passed
    }

    expect rating.verdict() == verdict
  }
}

test "a group has a point for its verdict just if it doesn't pass and has no sleeve" (seed: u32) {
  job = random_job(seed)
  found = assess(job)
  serious = review(job, found).filter(it => it.is_serious)
  for feature in found.features {
    rating = feature.rating else panic("no rating")
    is_covered = found.sleeves.any(sleeve => is_over(sleeve, stretch(feature.cells, job)))
    reasons = rating.doubts.size + if rating.failure is none { 0 } else { 1 }
    said = remarks(serious, feature.name(), "no sleeve covers it")
      .map(it => it.split_text(". ").list().size - 1)
    expect said == if is_covered or reasons == 0 { List<Int>() } else { [reasons] }
  }
}

test "a total is None just if it has no groups and all the wall is sound" (seed: u32) {
  job = random_job(seed)
  found = assess(job)
  groups = model_groups(job).map(cells => stretch(cells, job))
  bare = groups.filter(group => not found.sleeves.any(sleeve => is_over(sleeve, group)))
  for (counted, total) in [
    (groups.size, found.lowest_of_all()),
    (bare.size, found.lowest_uncovered()),
  ] {
    expect (total is none) == (counted == 0 and model_unsound(job).is_empty())
    if counted == 0 and total is some(figure) { expect figure == :unknown }
  }
}

test "unpainted thin wall is serious just if the job has its pressures and some has no sleeve" (
  seed: u32,
) {
  var job = random_job(seed)
  has_pressures = each(true, false)
  if not has_pressures { job.operating_pressure = none }
  found = assess(job)
  thin = thin_cells(job).filter(cell => not job.marks.corrosion.has(cell))
  is_bare = thin.any(cell => not found.sleeves.any(sleeve => is_over(sleeve, stretch([cell], job))))
  raised = review(job, found).filter(it => it.text.contains("thin but not painted"))
  expect raised.size == min(thin.size, 1)
  for point in raised {
    expect point.is_serious == (has_pressures and is_bare)
    expect point.text.contains("no safe pressure until") == point.is_serious
  }
}

test "they have sleeves that end on an unread seam, and seams that go all the way round" {
  jobs = List.filled_by(200, seed => random_job(u32(seed)))
  expect jobs.any(job => model_welded(job).size > job.marks.weld.size and job.grid.rows > 2)
  expect jobs.any(job => {
    unread = cells_where(job, (cell, reading) => reading is none and job.marks.long_seam.has(cell))
    assess(job).sleeves.any(
      sleeve => unread.any(
        cell => stretch([cell], job).start < sleeve.end < stretch([cell], job).end
      )
    )
  })
}
