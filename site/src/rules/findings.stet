// What a reviewer should look at before relying on the groups and the sleeves.
//
// `Point` lists what can be raised, and `is_serious` says which of those are serious. The `about_`
// functions find them, `review` puts them in order, and `Point.text` puts them into words.
import ./assessment { Assessment, Feature, sleeve_name }
import ./grid { Cell, Row }
import ./job { Job }
import ./lengths { Length, Span }
import ./pipe { clock }
import ./planner { Shortfall }
import ./verdicts { Rating, is_severe, severe_loss }
import ./wording

// A reading that's more than this percentage of the nominal wall is likely to be a slip.
const implausible_thickness = 125

// Each subject's points are found in the order that they have here.
type Point =
  // About the pipe.
  | narrow_pipe
  // About a group.
  | no_pass_and_no_sleeve(Rating)
  | not_covered(Shortfall)
  | severe_reading(Length)
  | at_grid_end
  | missing_inside(count: Int)
  | thinnest_is_doubtful(Length)
  | doubtful_inside(count: Int)
  | untrusted_nearby(count: Int)
  // About a sleeve, and then about each of its ends in turn.
  | bridged_weld(Span)
  | end_on_long_seam(end: Int, rows: Set<Row>)
  | missing_under_end(end: Int, count: Int)
  | poor_under_end(end: Int, count: Int)
  // About the grid. The last can be long.
  | unpainted_pits(count: Int, deepest: Cell, reading: Length)
  | wall_not_measured
  | odd_median(Length)
  | thin_with_no_sleeve(count: Int, thinnest: Length)
  | thin_unpainted(count: Int, thinnest: Length)
  | untrusted_unpainted(count: Int)
  | too_thick(count: Int)
  | no_welds
  | unsound_stretches(List<Span>)

table is_serious(point: Point) -> Bool {
  :narrow_pipe               => true
  :no_pass_and_no_sleeve(_)  => true
  :not_covered(_)            => true
  :severe_reading(_)         => true
  :at_grid_end               => true
  :unpainted_pits(_, _, _)   => true
  :thin_with_no_sleeve(_, _) => true
  else                       => false
}

// A point as it's shown. The `stretches` are listed after the text.
pub data Finding { subject: Text, text: Text, is_serious: Bool, stretches: List<Span> }

// The serious points come first. Both they and the others go from the pipe to each group, each
// sleeve and then the grid.
pub fn review(job: Job, found: Assessment) -> List<Finding> {
  var findings = shown("Pipe", about_pipe(job), job, found)
  for feature in found.features {
    findings.append(shown(feature.name(), about_group(feature, job), job, found))
  }

  for at, sleeve in found.sleeves {
    findings.append(shown(sleeve_name(at), about_sleeve(sleeve, found.welds, job), job, found))
  }

  findings.append(shown("Grid", about_grid(job, found), job, found))
  findings.sorted_by(finding => not finding.is_serious)
}

fn shown(subject: Str, points: [Point], job: Job, found: Assessment) -> List<Finding> {
  points.map(point => Finding {
    subject,
    text: point.text(job, found),
    is_serious: is_serious(point),
    stretches: if point is :unsound_stretches(stretches) { stretches } else { [] },
  })
}

fn about_pipe(job: Job) -> List<Point> {
  if job.pipe.is_too_narrow() { [:narrow_pipe] } else { [] }
}

fn about_group(feature: Feature, job: Job) -> List<Point> {
  (measure, box) = (feature.measure, feature.footprint)
  var points = List<Point>()
  if feature.rating is some(rating) and not rating.passes() and feature.repair is not :sleeve(_) {
    points.push(:no_pass_and_no_sleeve(rating))
  }

  if feature.repair is :unmet(reason) { points.push(:not_covered(reason)) }
  if measure.worst() is some(worst) and is_severe(worst, job.pipe) {
    points.push(:severe_reading(worst))
  }

  if job.grid.is_at_an_end(box.first, box.last) { points.push(:at_grid_end) }
  if measure.missing > 0 { points.push(:missing_inside(measure.missing)) }
  if measure.thinner_doubtful is some(reading) {
    points.push(:thinnest_is_doubtful(reading))
  } else if measure.doubtful > 0 {
    points.push(:doubtful_inside(measure.doubtful))
  }

  nearby = count_untrusted_nearby(feature, job)
  if nearby > 0 { points.push(:untrusted_nearby(nearby)) }
  points
}

fn about_sleeve(sleeve: Span, welds: [Span], job: Job) -> List<Point> {
  bridged = welds.filter(weld => sleeve.contains(weld)).map(weld => Point.bridged_weld(weld))
  bridged + about_end(sleeve.start, job) + about_end(sleeve.end, job)
}

// An end can still touch a missing reading on a long seam, or painted corrosion if there's no
// margin.
fn about_end(end: Int, job: Job) -> List<Point> {
  under = cells_touching(end, job)
  long_seam = under.filter(cell => job.marks.long_seam.has(cell)).map(cell => cell.row)
  taken = under.filter(cell => job.grid.reading(cell) is not none)
  poor = taken.count(cell => job.is_thin(cell) or job.marks.doubtful.has(cell))
  var points = List<Point>()
  if not long_seam.is_empty() { points.push(:end_on_long_seam(end, Set.of(long_seam))) }
  if taken.size < under.size {
    points.push(:missing_under_end(end, under.size - taken.size))
  }

  if poor > 0 { points.push(:poor_under_end(end, poor)) }
  points
}

fn about_grid(job: Job, found: Assessment) -> List<Point> {
  (cells, welded) = (job.grid.cells(), job.welded_cells())
  var points = List<Point>()

  // This doesn't go by the threshold, which could be set higher.
  pits = cells.filter(cell => has_severe_loss(cell, job) and not job.marks.corrosion.has(cell))
  if thinnest_of(pits, job) is some((deepest, reading)) {
    points.push(:unpainted_pits(pits.size, deepest, reading))
  }

  if job.kind == :pit_depth { points.push(:wall_not_measured) }
  if job.pipe.odd_median(job.grid.value) is some(median) { points.push(:odd_median(median)) }

  // Thin wall that isn't painted is in no group, so no verdict would raise it.
  thin = cells.filter(cell => job.is_thin(cell) and not job.marks.corrosion.has(cell))
  if thinnest_of(thin, job) is some((_, thinnest)) {
    if job.can_be_rated() and thin.any(cell => not is_sleeved(cell, found.sleeves, job)) {
      points.push(:thin_with_no_sleeve(thin.size, thinnest))
    } else {
      points.push(:thin_unpainted(thin.size, thinnest))
    }
  }

  untrusted = cells.count(cell => is_untrusted(cell, job) and not job.marks.corrosion.has(cell))
  if untrusted > 0 { points.push(:untrusted_unpainted(untrusted)) }
  thick = cells.count(cell => is_implausible(cell, job) and not welded.has(cell))
  if thick > 0 { points.push(:too_thick(thick)) }
  if found.welds.is_empty() and not found.sleeves.is_empty() { points.push(:no_welds) }
  if not found.unsound.is_empty() { points.push(:unsound_stretches(found.unsound)) }
  points
}

fn is_untrusted(cell: Cell, job: Job) -> Bool {
  job.grid.reading(cell) is none or job.marks.doubtful.has(cell)
}

fn has_severe_loss(cell: Cell, job: Job) -> Bool {
  job.grid.reading(cell) is some(reading) and is_severe(reading, job.pipe)
}

fn is_implausible(cell: Cell, job: Job) -> Bool {
  reading = job.grid.reading(cell) else return false
  reading * 100 > job.pipe.wall * implausible_thickness
}

fn is_sleeved(cell: Cell, sleeves: [Span], job: Job) -> Bool {
  span = job.pipe.column_span(cell.column)
  sleeves.any(sleeve => sleeve.contains(span))
}

// The first of these cells that has the thinnest reading, and that reading.
fn thinnest_of(cells: [Cell], job: Job) -> (Cell, Length)? {
  cells.filter_map(cell => (cell, try job.grid.reading(cell))).min_by(it => it.1)
}

// Counts the untrusted cells that would join this group if they turned out to be corroded.
fn count_untrusted_nearby(feature: Feature, job: Job) -> Int {
  reach = assessment.reach(job)
  surroundings = feature.footprint.widened(reach.along + 1, reach.around + 1, job.grid.columns)
  surroundings.cells().count(cell => not feature.footprint.has(cell) and is_untrusted(cell, job))
}

// A position on the line between two columns touches both.
fn cells_touching(position: Int, job: Job) -> List<Cell> {
  var cells = List<Cell>()
  for column in 0..job.grid.columns {
    span = job.pipe.column_span(column)
    if span.start <= position <= span.end { cells.append(job.grid.ring(column)) }
  }

  cells
}

fn Point.text(self, job: Job, found: Assessment) -> Text {
  (pipe, unit) = (job.pipe, job.pipe.unit)
  match self {
    :narrow_pipe => wording.narrow_pipe(pipe)
    :no_pass_and_no_sleeve(rating) => {
      verdict = if rating.verdict() == :failed { "It fails" } else { "It's unproven" }
      "{verdict}, and no sleeve covers it. {wording.reasons(rating, job).join(" ")}"
    }
    :not_covered(reason) => "It isn't covered. {wording.shortfall(reason, found, unit)}"
    :severe_reading(reading) => "A reading shows {pipe.loss_percent(reading)}% of the wall gone."
    :at_grid_end => "It may run on past the grid, since it reaches the end. Measure more pipe."
    :missing_inside(count) => "{readings(count)} missing, so the wall may be thinner than shown."
    :thinnest_is_doubtful(reading) =>
      "Its thinnest reading, {unit.show(reading)}, is doubtful. Measure it again."
    :doubtful_inside(count) => "{readings(count)} doubtful, so the wall may be thinner than shown."
    :untrusted_nearby(count) => "{readings(count)} missing or doubtful within the interaction distances, so the group may be larger than painted."
    :bridged_weld(weld) => "It bridges the weld at {unit.show_span(weld)}."
    :end_on_long_seam(end, rows) => "Its end at {unit.show(end)} crosses the long seam in {wording.named_rows(rows, job.grid.rows)}."
    :missing_under_end(end, count) => under_end(count, "missing", unit.show(end))
    :poor_under_end(end, count) => under_end(count, "thin or doubtful", unit.show(end))
    :unpainted_pits(count, deepest, reading) => {
      place = unit.show_span(pipe.column_span(deepest.column))
      text = "A reading that isn't painted as corrosion shows {pipe.loss_percent(reading)}% of the wall gone, at {place} in the {clock(deepest.row, job.grid.rows)} row."
      if count == 1 { return text }
      "{text} It's the deepest of {count} that show {severe_loss}% or more."
    }
    :wall_not_measured => "The wall thickness wasn't measured, since the readings are pit depths. Check it at each sleeve's ends before welding."
    :odd_median(median) => wording.odd_median(median, pipe)
    :thin_with_no_sleeve(1, thinnest) =>
      "{thin_wall(1, unit.show(thinnest))} It has no safe pressure until it's painted."
    :thin_with_no_sleeve(count, thinnest) =>
      "{thin_wall(count, unit.show(thinnest))} They have no safe pressure until they're painted."
    :thin_unpainted(count, thinnest) => thin_wall(count, unit.show(thinnest))
    :untrusted_unpainted(count) => "{readings(count)} missing or doubtful outside the painted corrosion. The wall there is unknown."
    :too_thick(count) => "{readings(count)} over {implausible_thickness}% of the nominal wall. Check for a typing slip."
    :no_welds => "No welds are painted, so the sleeves avoid none."
    :unsound_stretches(stretches) => "{stretches.size.with_noun("stretch has", "stretches have")} unsound wall, where no sleeve may end: thin, missing or doubtful, and not painted as corrosion. Measure again at:"
  }
}

fn readings(count: Int) -> Text { count.with_noun("reading is", "readings are") }

fn under_end(count: Int, state: Str, place: Str) -> Text {
  "{readings(count)} {state} under its end at {place}. Check the wall before welding."
}

fn thin_wall(count: Int, thinnest: Str) -> Text {
  "{readings(count)} thin but not painted as corrosion, down to {thinnest}."
}
