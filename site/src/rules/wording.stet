// How results are put into words, so that the screen and the sheet agree.
import ./assessment { Assessment, Feature, sleeve_name }
import ./doubts { Doubt }
import ./footprints { Arc }
import ./grid { Grid, Row, RowCount }
import ./job { Job }
import ./lengths { Length, Span, Unit }
import ./pipe { Pipe, clock, fewest_walls_across }
import ./planner { Shortfall }
import ./pressures
import ./profiles { Wall }
import ./verdicts { Figure, Rating, severe_loss }

pub fn thickness(wall: Wall, unit: Unit) -> Text {
  claim if wall is not :exactly(_) { result.starts_with("≤ ") or result == "Unknown" }
  claim if wall.reading() is some(reading) { result.ends_with(unit.show(reading)) }

  match wall {
    :exactly(reading) => unit.show(reading)
    :at_most(reading) => "≤ {unit.show(reading)}"
    :unknown => "Unknown"
  }
}

pub fn loss(wall: Wall, pipe: Pipe) -> Text {
  claim if wall is not :exactly(_) { result.starts_with("≥ ") or result == "Unknown" }
  claim if wall.reading() is some(reading) { result.ends_with("{pipe.loss_percent(reading)}%") }

  match wall {
    :exactly(reading) => "{pipe.loss_percent(reading)}%"
    :at_most(reading) => "≥ {pipe.loss_percent(reading)}%"
    :unknown => "Unknown"
  }
}

pub fn pressure(figure: Figure, unit: Unit) -> Text {
  claim if figure is :at_most(_) { result.starts_with("≤ ") }

  match figure {
    :exactly(amount) => pressures.show_rounded(amount, unit)
    :at_most(amount) => "≤ {pressures.show_rounded(amount, unit)}"
    :unknown => "Unknown"
  }
}

pub fn safe_pressure(rating: Rating, unit: Unit) -> Text {
  if rating.limit is none { "No figure" } else { pressure(rating.figure(), unit) }
}

table doubt_reason(doubt: Doubt) -> Text {
  :untrusted_reading => "Its box has a missing or doubtful reading."
  :could_grow        => "Thin, missing or doubtful wall would merge with it if painted as corrosion."
  :at_grid_end       => "It reaches an end of the grid."
  :at_weld           => "It's on or beside a weld."
  :at_long_seam      => "It's on or beside the long seam."
  :narrow_pipe       => "The outside diameter is less than {fewest_walls_across} times the nominal wall."
}

// The same doubts, as the help and the sheet list them.
pub const every_doubt = "a missing or doubtful reading in its box, unpainted wall that could merge with it, an end of the grid, a weld, a long seam, or an outside diameter of less than {fewest_walls_across} times the wall"

// Every reason that a group doesn't pass.
pub fn reasons(rating: Rating, job: Job) -> List<Text> {
  unit = job.pipe.unit
  operating = job.operating_pressure else panic("a rated job has an operating pressure")
  failure: List<Text> = match rating.failure {
    some(:too_deep) => ["Its loss is {severe_loss}% or more, where the method stops."]
    some(:too_weak) => [
      "Its safe pressure, {safe_pressure(rating, unit)}, is below the operating pressure of {pressures.show(operating, unit)}.",
    ]
    none => []
  }

  failure + rating.doubts.map(doubt_reason)
}

pub fn clock_range(arc: Arc) -> Text {
  if arc.is_ring() { return "All around" }
  "{clock(arc.top, arc.rows)} to {clock(arc.top + arc.count, arc.rows)}"
}

// Rows that are side by side are given as a range, across the top seam too.
pub fn named_rows(chosen: Set<Row>, rows: RowCount) -> Text {
  if chosen.size == rows { return "every row" }
  firsts = chosen.keys().filter(row => not chosen.has((row + rows - 1) % rows)).sorted()
  firsts
    .map(first => {
      var last = first
      while chosen.has((last + 1) % rows) { last = (last + 1) % rows }
      if last == first {
        "the {clock(first, rows)} row"
      } else {
        "the {clock(first, rows)} to {clock(last, rows)} rows"
      }
    })
    .join(" and ")
}

pub fn repair(feature: Feature) -> Text {
  match feature.repair {
    :sleeve(at) if feature.is_selected => sleeve_name(at)
    :sleeve(at) => "{sleeve_name(at)}, not selected"
    :unmet(_) => "Not covered"
    :not_selected => "Not selected"
  }
}

pub fn shortfall(reason: Shortfall, found: Assessment, unit: Unit) -> Text {
  if found.unsound.is_empty() { return explanation(reason, unit) }
  "{explanation(reason, unit)} Thin, missing or doubtful readings outside the painted corrosion may be a cause, since each end has to clear them too."
}

fn explanation(reason: Shortfall, unit: Unit) -> Text {
  match reason {
    :past_grid => "On one side, the grid has nowhere to end a sleeve clear of corrosion, welds, blank columns and its own end. Measure more pipe, or check the weld paint."
    :too_long(needed) => "No stock sleeve is long enough. {custom_sleeve(needed, unit)}"
    :no_fit(needed) => "Each stock sleeve would end too near a weld, corrosion, a blank column or an end of the grid. {custom_sleeve(needed, unit)}"
    :crowded => "A stock sleeve would fit it alone, but not beside the others. Try a longer one that they can share."
  }
}

fn custom_sleeve(needed: Span, unit: Unit) -> Text {
  "It needs at least {unit.show(needed.length())}, from {unit.show_span(needed)}."
}

pub fn grid_size(grid: Grid) -> Text {
  "{grid.columns} along × {grid.rows} around, {grid.missing_count()} missing"
}

pub fn deepest_pit(grid: Grid, pipe: Pipe) -> Text? {
  thinnest = try grid.thinnest()
  "The deepest pit is {pipe.unit.show(pipe.wall - thinnest)}, which leaves {pipe.unit.show(thinnest)} of wall."
}

pub fn odd_median(median: Length, pipe: Pipe) -> Text {
  "The median reading is {pipe.unit.show(median)}, but the nominal wall is {pipe.unit.show(pipe.wall)}. Check the wall and the unit."
}

pub fn narrow_pipe(pipe: Pipe) -> Text {
  "The outside diameter, {pipe.unit.show(pipe.diameter)}, is less than {fewest_walls_across} times the nominal wall, {pipe.unit.show(pipe.wall)}. Check both, and their unit."
}
