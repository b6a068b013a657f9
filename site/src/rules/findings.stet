// What a reviewer should look at before relying on the groups and the sleeves.
import ./assessment { Assessment, Feature, sleeve_name }
import ./grid { Cell }
import ./job { Job }
import ./lengths { Span }
import ./pipe { clock }
import ./verdicts { is_severe, severe_loss }
import ./wording

// A reading that's more than this percentage of the nominal wall is likely to be a slip.
const implausible_thickness = 125

// The `stretches` are listed after the text.
pub data Finding { subject: Text, text: Text, is_serious: Bool = false, stretches: List<Span> = [] }

// The serious ones come first.
pub fn review(job: Job, found: Assessment) -> List<Finding> {
  var findings = List<Finding>()
  if job.pipe.is_too_narrow() {
    findings.append(seriously_about("Pipe", [wording.narrow_pipe(job.pipe)]))
  }

  for feature in found.features { findings.append(about_group(feature, found, job)) }
  for at, sleeve in found.sleeves {
    findings.append(about(sleeve_name(at), sleeve_remarks(sleeve, found.welds, job)))
  }

  if unpainted_pit(job) is some(text) { findings.append(seriously_about("Grid", [text])) }
  findings.append(about("Grid", basis_remarks(job)))
  if about_thin(job, found.sleeves) is some(finding) { findings.push(finding) }
  findings.append(about("Grid", grid_remarks(job, found)))

  // This one can be long, so it comes last.
  if not found.unsound.is_empty() { findings.push(about_unsound(found.unsound)) }
  findings.sorted_by(finding => not finding.is_serious)
}

fn about_unsound(stretches: [Span]) -> Finding {
  Finding {
    subject: "Grid",
    text: "{stretches.size.with_noun("stretch has", "stretches have")} unsound wall, where no sleeve may end: thin, missing or doubtful, and not painted as corrosion. Measure again at:",
    stretches,
  }
}

fn about(subject: Str, remarks: [Text]) -> List<Finding> {
  remarks.map(text => Finding { subject, text })
}

fn seriously_about(subject: Str, remarks: [Text]) -> List<Finding> {
  remarks.map(text => Finding { subject, text, is_serious: true })
}

fn readings(count: Int) -> Text { count.with_noun("reading is", "readings are") }

fn is_untrusted(cell: Cell, job: Job) -> Bool {
  job.grid.reading(cell) is none or job.marks.doubtful.has(cell)
}

fn about_group(feature: Feature, found: Assessment, job: Job) -> List<Finding> {
  var serious = List<Text>()
  if feature.rating is some(rating) and not rating.passes() and feature.repair is not :sleeve(_) {
    verdict = if rating.verdict() == :failed { "It fails" } else { "It's unproven" }
    serious.push("{verdict}, and no sleeve covers it. {wording.reasons(rating, job).join(" ")}")
  }

  if feature.repair is :unmet(reason) {
    serious.push("It isn't covered. {wording.shortfall(reason, found, job.pipe.unit)}")
  }

  if feature.measure.worst() is some(worst) and is_severe(worst, job.pipe) {
    serious.push("A reading shows {job.pipe.loss_percent(worst)}% of the wall gone.")
  }

  if job.grid.is_at_an_end(feature.footprint.first, feature.footprint.last) {
    serious.push("It may run on past the grid, since it reaches the end. Measure more pipe.")
  }

  seriously_about(feature.name(), serious) + about(feature.name(), group_remarks(feature, job))
}

fn group_remarks(feature: Feature, job: Job) -> List<Text> {
  measure = feature.measure
  var remarks = List<Text>()
  if measure.missing > 0 {
    remarks.push("{readings(measure.missing)} missing, so the wall may be thinner than shown.")
  }

  if measure.thinner_doubtful is some(reading) {
    remarks.push(
      "Its thinnest reading, {job.pipe.unit.show(reading)}, is doubtful. Measure it again."
    )
  } else if measure.doubtful > 0 {
    remarks.push("{readings(measure.doubtful)} doubtful, so the wall may be thinner than shown.")
  }

  nearby = untrusted_nearby(feature, job)
  if nearby > 0 {
    remarks.push(
      "{readings(nearby)} missing or doubtful within the interaction distances, so the group may be larger than painted."
    )
  }

  remarks
}

// Counts the untrusted cells that would join this group if they turned out to be corroded.
fn untrusted_nearby(feature: Feature, job: Job) -> Int {
  reach = assessment.reach(job)
  surroundings = feature.footprint.widened(reach.along + 1, reach.around + 1, job.grid.columns)
  surroundings.cells().count(cell => not feature.footprint.has(cell) and is_untrusted(cell, job))
}

fn sleeve_remarks(sleeve: Span, welds: [Span], job: Job) -> List<Text> {
  unit = job.pipe.unit
  var remarks = welds
    .filter(weld => sleeve.contains(weld))
    .map(weld => "It bridges the weld at {unit.show_span(weld)}.")
  for end in [sleeve.start, sleeve.end] { remarks.append(end_remarks(end, job)) }
  remarks
}

// An end can still touch a missing reading on a long seam, or painted corrosion if there's no
// margin.
fn end_remarks(end: Int, job: Job) -> List<Text> {
  (under, place) = (cells_touching(end, job), job.pipe.unit.show(end))
  long_seam = under.filter(cell => job.marks.long_seam.has(cell)).map(cell => cell.row)
  taken = under.filter(cell => job.grid.reading(cell) is not none)
  poor = taken.count(cell => job.is_thin(cell) or job.marks.doubtful.has(cell))
  var remarks = List<Text>()
  if not long_seam.is_empty() {
    remarks.push(
      "Its end at {place} crosses the long seam in {wording.named_rows(Set.of(long_seam), job.grid.rows)}."
    )
  }

  for (count, state) in [(under.size - taken.size, "missing"), (poor, "thin or doubtful")] {
    if count > 0 {
      remarks.push(
        "{readings(count)} {state} under its end at {place}. Check the wall before welding."
      )
    }
  }

  remarks
}

// A position on the line between two columns touches both.
fn cells_touching(position: Int, job: Job) -> List<Cell> {
  var cells = List<Cell>()
  for column in 0..job.grid.columns {
    span = job.pipe.column_span(column)
    if span.start <= position <= span.end { cells.append(job.grid.ring(column)) }
  }

  cells
}

// Tells of the deepest severe loss that isn't painted as corrosion, whatever the threshold is.
fn unpainted_pit(job: Job) -> Text? {
  pits = job.grid.cells().filter_map(cell => {
    reading = try job.grid.reading(cell)
    if is_severe(reading, job.pipe) and not job.marks.corrosion.has(cell) {
      (cell, reading)
    } else {
      none
    }
  })

  (deepest, thinnest) = try pits.min_by(pit => pit.1)
  place = job.pipe.unit.show_span(job.pipe.column_span(deepest.column))
  text = "A reading that isn't painted as corrosion shows {job.pipe.loss_percent(thinnest)}% of the wall gone, at {place} in the {clock(deepest.row, job.grid.rows)} row."
  if pits.size == 1 { return text }
  "{text} It's the deepest of {pits.size} that show {severe_loss}% or more."
}

fn basis_remarks(job: Job) -> List<Text> {
  var remarks = List<Text>()
  if job.kind == :pit_depth {
    remarks.push(
      "The wall thickness wasn't measured, since the readings are pit depths. Check it at each sleeve's ends before welding."
    )
  }

  if job.pipe.odd_median(job.grid.value) is some(median) {
    remarks.push(wording.odd_median(median, job.pipe))
  }

  remarks
}

// Thin wall that isn't painted is in no group, so no verdict would raise it.
fn about_thin(job: Job, sleeves: [Span]) -> Finding? {
  thin = job.grid.cells().filter(cell => job.is_thin(cell) and not job.marks.corrosion.has(cell))
  thinnest = try thin.filter_map(cell => job.grid.reading(cell)).min()
  text = "{readings(thin.size)} thin but not painted as corrosion, down to {job.pipe.unit.show(thinnest)}."
  if not job.can_be_rated() or thin.all(cell => is_sleeved(cell, sleeves, job)) {
    return Finding { subject: "Grid", text }
  }

  warning = if thin.size == 1 {
    "It has no safe pressure until it's painted."
  } else {
    "They have no safe pressure until they're painted."
  }

  Finding { subject: "Grid", text: "{text} {warning}", is_serious: true }
}

fn is_sleeved(cell: Cell, sleeves: [Span], job: Job) -> Bool {
  span = job.pipe.column_span(cell.column)
  sleeves.any(sleeve => sleeve.contains(span))
}

fn grid_remarks(job: Job, found: Assessment) -> List<Text> {
  cells = job.grid.cells()
  untrusted = cells.count(cell => is_untrusted(cell, job) and not job.marks.corrosion.has(cell))
  welded = job.welded_cells()
  thick = cells.count(cell => is_implausible(cell, job) and not welded.has(cell))
  var remarks = List<Text>()
  if untrusted > 0 {
    remarks.push(
      "{readings(untrusted)} missing or doubtful outside the painted corrosion. The wall there is unknown."
    )
  }

  if thick > 0 {
    remarks.push(
      "{readings(thick)} over {implausible_thickness}% of the nominal wall. Check for a typing slip."
    )
  }

  if found.welds.is_empty() and not found.sleeves.is_empty() {
    remarks.push("No welds are painted, so the sleeves avoid none.")
  }

  remarks
}

fn is_implausible(cell: Cell, job: Job) -> Bool {
  reading = job.grid.reading(cell) else return false
  reading * 100 > job.pipe.wall * implausible_thickness
}
