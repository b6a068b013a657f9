// The pipe that a grid is wrapped around, and where on it each cell lies.
import json { Json }
import ./grid { Column, Grid, RowCount }
import ./lengths { Offset, PositiveLength, Span, Unit }

// An outside diameter of fewer walls than this is likely to be a slip of unit.
pub const fewest_walls_across = 8

// `wall` is the nominal thickness, and `pitch` is the length of one column. `origin` is how far the
// grid's upstream edge is from the crew's reference point.
pub data Pipe is Json {
  unit: Unit,
  diameter: PositiveLength,
  wall: PositiveLength,
  pitch: PositiveLength,
  origin: Offset = 0,
}

pub fn Pipe.is_too_narrow(self) -> Bool { @diameter < fewest_walls_across * @wall }

// Most of a pipe is near its nominal wall, so a median reading that's far off suggests a slip.
pub fn Pipe.odd_median(self, grid: Grid) -> lengths.Length? {
  median = try grid.median()
  if (median - @wall).abs() * 8 > @wall { median } else { none }
}

// It's rounded down, so a borderline gap around the pipe merges.
pub fn Pipe.circumference(self) -> Int {
  // Pi lies between these two fractions, so this is short by less than two thousandths.
  claim result * 33_102 <= @diameter * 103_993
  claim (result + 2) * 33_215 > @diameter * 104_348

  @diameter * 3_141_592_653 / 1_000_000_000
}

// From the upstream edge of the first column to the downstream edge of the last.
pub fn Pipe.span(self, first: Column, last: Column) -> Span {
  Span { start: @origin + first * @pitch, end: @origin + (last + 1) * @pitch }
}

pub fn Pipe.column_span(self, column: Column) -> Span { @span(column, column) }

// The share of the nominal wall that's gone, rounded up to a whole percent.
pub fn Pipe.loss_percent(self, reading: lengths.Length) -> Int {
  claim 0 <= result <= 100
  claim result * @wall >= (@wall - reading) * 100
  claim result == 0 or (result - 1) * @wall < (@wall - reading) * 100

  (max(@wall - reading, 0) * 100).ceil_div(@wall)
}

// The clock position at which a row begins, looking downstream.
pub fn clock(row: Int, rows: RowCount) -> Text {
  minutes = (row * 720 + rows / 2) / rows % 720
  hour = if minutes < 60 { 12 } else { minutes / 60 }
  "{hour}:{(minutes % 60).zero_pad(2)}"
}
