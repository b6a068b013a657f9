// A slow, plain account of a job, which against_model.tests compares with the code. It takes only
// types from the code, and calls none of its functions, so that one slip can't change both.
//
// It finds the groups, the unsound cells and every place for a sleeve from the job alone. It
// doesn't find a group's box, and so it's handed the code's: `box_columns` takes that box, and
// `runs` and `is_too_deep` take the readings of the code's profile. `repair` is handed the code's
// sleeves, and `verdict` its figure.
import math
import ./assessment { Repair }
import ./doubts { Doubt }
import ./footprints { Footprint }
import ./grid { Cell }
import ./job { Job }
import ./lengths { Length, Span }
import ./planner { Shortfall }
import ./profiles { Measure }
import ./spacing { Distance }
import ./verdicts { Verdict }

// Cells.

fn reading_at(cell: Cell, job: Job) -> Length? {
  job.grid.readings[cell.row * job.grid.columns + cell.column]
}

fn cells_where(job: Job, is_wanted: fn(Cell, Length?) -> Bool) -> List<Cell> {
  var cells = List<Cell>()
  for at, reading in job.grid.readings {
    cell = Cell { column: at % job.grid.columns, row: at / job.grid.columns }
    if is_wanted(cell, reading) { cells.push(cell) }
  }

  cells
}

pub fn unpainted(cells: [Cell], job: Job) -> List<Cell> {
  cells.filter(cell => not job.marks.corrosion.has(cell))
}

pub fn thin(job: Job) -> List<Cell> {
  thickest = job.pipe.wall * (100 - job.company.threshold) / 100
  cells_where(job, (_, reading) => reading is some(it) and it <= thickest)
}

pub fn untrusted(job: Job) -> List<Cell> {
  cells_where(job, (cell, reading) => reading is none or job.marks.doubtful.has(cell))
}

pub fn unread_long_seam(job: Job) -> List<Cell> {
  cells_where(job, (cell, reading) => reading is none and job.marks.long_seam.has(cell))
}

pub fn unsound(job: Job) -> List<Cell> {
  missing =
    cells_where(job, (cell, reading) => reading is none and not job.marks.long_seam.has(cell))
  unpainted(thin(job) + missing + job.marks.doubtful.keys(), job)
}

pub fn welded(job: Job) -> List<Cell> {
  long_seam = job.marks.long_seam.keys()
  job.marks.weld.keys()
    + long_seam.filter(cell => long_seam.count(it => it.column == cell.column) == job.grid.rows)
}

// In percent, as it's shown.
fn loss(reading: Length, job: Job) -> Int { 100 - reading * 100 / job.pipe.wall }

pub fn deepest_unpainted_loss(job: Job) -> Int? {
  cells_where(job, (cell, _) => not job.marks.corrosion.has(cell))
    .filter_map(cell => reading_at(cell, job))
    .map(reading => loss(reading, job))
    .max()
}

// Places along the pipe.

pub fn stretch(cells: [Cell], job: Job) -> Span {
  edges = cells.map(cell => job.pipe.origin + cell.column * job.pipe.pitch).sorted()
  Span { start: edges[0], end: edges[edges.size - 1] + job.pipe.pitch }
}

// One stretch for each set of these cells' columns that are side by side.
pub fn stretches(cells: [Cell], job: Job) -> List<Span> {
  columns = cells.map(cell => stretch([cell], job))
  starts = columns.map(it => it.start).filter(start => columns.all(it => it.end != start))
  ends = Set.of(columns.map(it => it.end).filter(end => columns.all(it => it.start != end)))
    .keys()
    .sorted()
  List.filled_by(ends.size, at => Span { start: Set.of(starts).keys().sorted()[at], end: ends[at] })
}

pub fn is_at_an_end(cells: [Cell], job: Job) -> Bool {
  cells.any(cell => cell.column == 0 or cell.column + 1 == job.grid.columns)
}

// Merging.

fn limit(distance: Distance, job: Job) -> F64 {
  match distance {
    :fixed(length) => F64(length)
    :walls(count) => (F64(count * job.pipe.wall) / 1000.0).ceil()
  }
}

pub fn should_merge(a: [Cell], b: [Cell], job: Job) -> Bool {
  (one, other, rows) = (stretch(a, job), stretch(b, job), job.grid.rows)
  along = max(one.start - other.end, other.start - one.end)
  if F64(along) > limit(job.company.spacing.along, job) { return false }
  girth = (F64(job.pipe.diameter) * math.pi).floor()
  [-rows, 0, rows].any(lap => a.any(p => b.any(q => {
    F64((p.row + lap - q.row).abs() - 1) * girth / F64(rows)
      <= limit(job.company.spacing.around, job)
  })))
}

fn pair_to_merge(sets: [List<Cell>], job: Job) -> (Int, Int)? {
  for later, set in sets {
    if sets[..later].find_where(other => should_merge(other, set, job)) is some(earlier) {
      return (earlier, later)
    }
  }

  none
}

fn merge_all(take sets: List<List<Cell>>, job: Job) -> List<List<Cell>> {
  while pair_to_merge(sets, job) is some((earlier, later)) {
    taken = sets.remove(later)
    sets[earlier].extend(taken)
  }

  sets
}

pub fn groups(job: Job) -> List<List<Cell>> {
  merge_all(job.marks.corrosion.keys().map(cell => [cell]), job)
}

// Measuring.

// The cells in each column of a box.
pub fn box_columns(box: Footprint, job: Job) -> List<List<Cell>> {
  List.filled_by(box.last - box.first + 1, along => {
    List.filled_by(box.arc.count, around => Cell {
      column: box.first + along,
      row: (box.arc.top + around) % job.grid.rows,
    })
  })
}

pub fn measure(cells: [Cell], job: Job) -> Measure {
  var trusted = List<Length>(), doubted = List<Length>()
  for cell in cells {
    reading = reading_at(cell, job) else continue
    if job.marks.doubtful.has(cell) { doubted.push(reading) } else { trusted.push(reading) }
  }

  Measure {
    wall: match trusted.min() {
      some(thinnest) if trusted.size == cells.size => :exactly(thinnest)
      some(thinnest) => :at_most(thinnest)
      none => :unknown
    },
    thinner_doubtful: doubted.filter(reading => trusted.all(other => reading < other)).min(),
    missing: cells.size - trusted.size - doubted.size,
    doubtful: doubted.size,
  }
}

// Sleeves.

// Every position at which a sleeve could end, from upstream.
fn safe_ends(job: Job) -> List<Int> {
  rules = job.company.sleeves
  unread = cells_where(job, (cell, _) => {
    job.grid.readings.chunks(job.grid.columns).list().all(line => line[cell.column] is none)
  })

  barred = welded(job) + unread + unsound(job)
  obstacles = groups(job).map(cells => (stretch(cells, job), Int(rules.margin)))
    + barred.map(cell => (stretch([cell], job), Int(rules.clearance)))
  length = job.grid.columns * job.pipe.pitch
  List
    .filled_by(length + 1, step => step)
    .filter(step => min(step, length - step) >= rules.clearance)
    .map(step => job.pipe.origin + step)
    .filter(end => not obstacles.any(((it, spare)) => it.start - spare < end < it.end + spare))
}

// Every place for a stock sleeve, in order of its start.
pub fn every_sleeve(job: Job) -> List<Span> {
  ends = safe_ends(job)
  ends
    .flat_map(start => job.company.sleeves.stock.map(length => Span { start, end: start + length }))
    .filter(sleeve => ends.has(sleeve.end))
}

pub fn is_over(sleeve: Span, part: Span) -> Bool {
  sleeve.start <= part.start and part.end <= sleeve.end
}

pub fn is_covered(cells: [Cell], sleeves: [Span], job: Job) -> Bool {
  sleeves.any(sleeve => is_over(sleeve, stretch(cells, job)))
}

fn is_ticked(cells: [Cell], job: Job) -> Bool { cells.any(cell => job.marks.selected.has(cell)) }

pub fn ticked_stretches(job: Job) -> List<Span> {
  groups(job).filter(cells => is_ticked(cells, job)).map(cells => stretch(cells, job))
}

// Lower is better: the most groups covered, then the least steel, then the fewest sleeves.
pub fn cost(sleeves: [Span], ticked: [Span]) -> (Int, Int, Int) {
  covered = ticked.count(group => sleeves.any(sleeve => is_over(sleeve, group)))
  (-covered, sleeves.sum(sleeve => sleeve.end - sleeve.start), sleeves.size)
}

// For each sleeve, works out the best layout that ends with it.
pub fn least_cost(job: Job, ticked: [Span]) -> (Int, Int, Int) {
  var endings = List<(Int, (Int, Int, Int))>(), least = (0, 0, 0)
  for sleeve in every_sleeve(job) {
    var before = (0, 0, 0)
    for (end, total) in endings {
      if end + job.company.sleeves.clearance <= sleeve.start and total < before { before = total }
    }

    own = cost([sleeve], ticked)
    total = (before.0 + own.0, before.1 + own.1, before.2 + own.2)
    endings.push((sleeve.end, total))
    if total < least { least = total }
  }

  least
}

fn shortfall(group: Span, job: Job) -> Shortfall {
  if every_sleeve(job).any(sleeve => is_over(sleeve, group)) { return :crowded }
  ends = safe_ends(job)
  start = ends.filter(it => it <= group.start).max() else return :past_grid
  end = ends.filter(it => it >= group.end).min() else return :past_grid
  is_too_long = job.company.sleeves.stock.all(length => length < end - start)
  if is_too_long { :too_long(Span { start, end }) } else { :no_fit(Span { start, end }) }
}

pub fn repair(cells: [Cell], sleeves: [Span], job: Job) -> Repair {
  group = stretch(cells, job)
  match sleeves.find_where(sleeve => is_over(sleeve, group)) {
    some(at) => :sleeve(at)
    none if is_ticked(cells, job) => :unmet(shortfall(group, job))
    none => :not_selected
  }
}

// Safe pressures. A `profile` has each column's thinnest trusted reading, if there is one.

// `count` columns of a profile from `start`, and their failure pressure over the factor, in psi.
pub data Run { start: Int, count: Int, pressure: F64 }

// The shortest come first, and then those upstream.
pub fn runs(profile: [Length?], job: Job) -> List<Run> {
  (diameter, t) = (F64(job.pipe.diameter), F64(job.pipe.wall))
  stress = F64(job.yield_strength else panic("no yield")) / 1000.0 + 10_000.0
  var found = List<Run>()
  for count in 1..=profile.size {
    for start in 0..=profile.size - count {
      readings = profile[start..start + count].filter_map(it => it)
      if readings.size < count { continue }
      d = F64(readings.sum(reading => max(job.pipe.wall - reading, 0))) / F64(count)
      z = F64(count * job.pipe.pitch).powi(2) / (diameter * t)
      m = if z > 50.0 { 0.032 * z + 3.3 } else { (1.0 + 0.6275 * z - 0.003375 * z.powi(2)).sqrt() }
      p = 2.0 * t * stress / diameter * (1.0 - d / t) / (1.0 - d / (t * m))
      found.push(Run { start, count, pressure: p / (F64(job.company.safety_factor) / 1000.0) })
    }
  }

  found
}

pub fn is_too_deep(profile: [Length?], job: Job) -> Bool {
  profile.any(it => it is some(reading) and loss(reading, job) >= 80)
}

// Doubts and verdicts.

// The cells of each group that could grow. This paints all the unsound cells and merges from the
// start. Then it tries each unread long seam cell on top.
pub fn cells_that_could_grow(job: Job) -> List<Cell> {
  var base = copy job
  base.marks.corrosion.extend(unsound(job))
  sets = groups(base)
  unpainted(unsound(job) + unread_long_seam(job), job)
    .flat_map(cell => merge_all(sets + [[cell]], job).filter(set => set.has(cell))[0])
}

fn is_beside(cells: [Cell], paint: Set<Cell>, job: Job) -> Bool {
  cells.any(p => paint.any(q => {
    (p.column - q.column).abs() <= 1
      and [-job.grid.rows, 0, job.grid.rows].any(lap => (p.row + lap - q.row).abs() <= 1)
  }))
}

pub fn doubts(cells: [Cell], box: Footprint, could_grow: Bool, job: Job) -> List<Doubt> {
  inside = measure(box_columns(box, job).flat_map(column => column), job)
  var found = List<Doubt>()
  if inside.missing + inside.doubtful > 0 { found.push(:untrusted_reading) }
  if could_grow { found.push(:could_grow) }
  if is_at_an_end(cells, job) { found.push(:at_grid_end) }
  if is_beside(cells, job.marks.weld, job) { found.push(:at_weld) }
  if is_beside(cells, job.marks.long_seam, job) { found.push(:at_long_seam) }
  if job.pipe.diameter / job.pipe.wall < 8 { found.push(:narrow_pipe) }
  found
}

pub fn verdict(figure: Int?, profile: [Length?], found: [Doubt], job: Job) -> Verdict {
  operating = job.operating_pressure else panic("no pressure")
  is_weak = figure is some(pressure) and pressure < operating
  if is_weak or is_too_deep(profile, job) { return :failed }
  if found.size > 0 { :unproven } else { :passed }
}
