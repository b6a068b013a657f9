// Reads a grid from the text that a spreadsheet or a thickness gauge gives.
import csv
import ./grid { Grid, RowCount, ColumnCount }
import ./lengths { Length, PositiveLength }

const missing_words: List<Text> = [
  "", "-", "--", "–", "—", "?", "x", "na", "n/a", "#n/a", "nan", "nr",
]

// Usually each line runs along the pipe. If the text `is_turned`, each line runs around it.
pub data Arrangement {
  has_heading: Bool = false,
  has_labels: Bool = false,
  is_turned: Bool = false,
}

// What the numbers in the text are. A depth is taken from the nominal wall.
pub type Meaning = thickness | depth(wall: PositiveLength)

// Lines and values count from 1, as they stand in the text.
pub type PasteError =
  | empty
  | too_large
  | bad_quotes(line: Int)
  | blank_line(line: Int)
  | wide_gap(line: Int)
  | uneven(line: Int, found: Int, expected: Int)
  | unreadable(line: Int, position: Int, value: Text)
  | not_a_depth(line: Int, position: Int, value: Text)
  | too_deep(line: Int, position: Int, value: Text)

pub fn PasteError.explain(self) -> Text {
  match self {
    :empty => "There are no readings here yet."
    :too_large => "A grid can have up to {grid.max_rows} readings around, {grid.max_columns.with_commas()} along and {grid.max_cells.with_commas()} in all."
    :bad_quotes(line) => "Line {line} has a stray quotation mark."
    :blank_line(line) =>
      "Line {line} is blank. Write - if it's a missing reading, or else delete the line."
    :wide_gap(line) =>
      "Line {line} has a gap that could be a blank. Write - for each missing reading."
    :uneven(line, found, expected) => "Line {line} has {found.with_noun("value", "values")}, but the first has {expected}. Write - for each missing reading."
    :unreadable(line, position, value) => "Line {line}, value {position}: “{value.first_bytes(24)}” isn't a thickness. Write - if it's missing."
    :not_a_depth(line, position, value) => "Line {line}, value {position}: “{value.first_bytes(24)}” isn't a depth of 0 or more. Write - if it's missing."
    :too_deep(line, position, value) =>
      "Line {line}, value {position}: “{value.first_bytes(24)}” is deeper than the nominal wall."
  }
}

// Whatever the numbers mean, the grid has the wall that's left.
pub fn read(
  text: Str,
  arrangement: Arrangement = Arrangement {},
  meaning: Meaning = :thickness,
) -> Grid fails PasteError {
  lines = read_lines(text.strip_prefix("\u{feff}") else text, arrangement, meaning)
  if lines.all(line => line.all(reading => reading is none)) { fail PasteError.empty }
  by_row = if arrangement.is_turned { turned(lines) } else { lines }
  rows = RowCount.of(by_row.size) else fail PasteError.too_large
  columns = ColumnCount.of(by_row[0].size) else fail PasteError.too_large
  if rows * columns > grid.max_cells { fail PasteError.too_large }
  Grid { rows, columns, readings: by_row.flat_map(row => row) }
}

// A short line is refused, and not padded, since there's no telling which reading it lacks.
fn read_lines(text: Str, arrangement: Arrangement, meaning: Meaning) -> List<List<Length?>>
    fails PasteError {
  with_line_feeds = text.replace("\r\n", "\n").replace("\r", "\n")
  lines = with_line_feeds.lines()

  // A line of nothing but tabs is a row of missing readings, so it isn't trimmed away.
  first = lines.find_where(line => has_values(line)) else fail PasteError.empty
  last = lines.find_last_where(line => has_values(line)) else fail PasteError.empty
  start = if arrangement.has_heading { first + 1 } else { first }
  separator = separator_of(text)

  // In a single column, nothing tells a blank cell from a line that's only there for spacing.
  if lines[..last].find_where(line => not has_values(line)) is some(at)
      and is_single_column(lines[start..last + 1], separator) {
    fail PasteError.blank_line(at + 1)
  }

  var found = List<List<Length?>>()
  for index in start..=last {
    values = split(lines[index], separator) else fail PasteError.bad_quotes(index + 1)
    readings = read_values(values, index + 1, arrangement.has_labels, meaning)
    if found.first() is some(top) and top.size != readings.size {
      fail PasteError.uneven(index + 1, readings.size, top.size)
    }

    found.push(readings)
  }

  if separator is none
      and find_wide_gap(lines[start..last + 1], arrangement.has_labels) is some(at) {
    fail PasteError.wide_gap(start + at + 1)
  }

  found
}

fn has_values(line: Str) -> Bool { line.has('\t') or not line.is_blank() }

fn is_single_column(lines: [Str], separator: csv.Separator?) -> Bool {
  lines.all(line => split(line, separator) is some(values) and values.size <= 1)
}

// The comma comes last, because beside either of the others it's a decimal mark.
fn separator_of(text: Str) -> csv.Separator? {
  if text.has('\t') {
    '\t'
  } else if text.has(';') {
    ';'
  } else if text.has(',') {
    ','
  } else {
    none
  }
}

fn split(line: Str, separator: csv.Separator?) -> List<Text>? {
  mark = separator else return line.words().list().map(word => "{word}")
  rows = csv.rows(line, mark) catch _ { return none }
  rows.flat_map(row => row)
}

// In a table that's lined up with spaces, a blank shows only as a gap that's wider than a column.
fn find_wide_gap(lines: [Str], has_labels: Bool) -> Size? {
  bare = lines.map(line => if has_labels { line.trim().cut(' ').1 else "" } else { line })
  gaps = bare.map(line => gaps_in(line))
  width = try column_width(gaps.flat_map(line => line))
  gaps.find_where(line => line.any(gap => gap.spaces > width))
}

// The spaces between two values, and how long those values are.
data Gap { before: Int, spaces: Int, after: Int }

fn gaps_in(line: Str) -> List<Gap> {
  var gaps = List<Gap>(), before = 0, spaces = 0
  for piece in line.trim().split(' ') {
    spaces += 1
    if piece.is_empty() { continue }
    if before > 0 { gaps.push(Gap { before, spaces, after: piece.size }) }
    (before, spaces) = (piece.size, 0)
  }

  gaps
}

// If the values start or end at regular steps, that's the width. Otherwise it's a generous guess.
fn column_width(gaps: [Gap]) -> Int? {
  longest = try gaps.map(gap => max(gap.before, gap.after)).max()
  var width = longest + (try gaps.map(gap => gap.spaces).min())
  for steps in [gaps.map(gap => gap.before + gap.spaces), gaps.map(gap => gap.spaces + gap.after)] {
    least = try steps.min()
    if least > longest and steps.all(step => step % least == 0) { width = min(width, least) }
  }

  width
}

fn read_values(values: [Text], line: Int, has_label: Bool, meaning: Meaning) -> List<Length?>
    fails PasteError {
  var readings = List<Length?>()
  for index, value in values {
    if has_label and index == 0 { continue }
    readings.push(match meaning {
      :thickness => read_thickness(value.trim(), line, index + 1)
      :depth(wall) => read_wall_left(value.trim(), line, index + 1, wall)
    })
  }

  readings
}

fn is_missing(value: Str) -> Bool { missing_words.has(value.lower_ascii()) }

fn read_thickness(value: Str, line: Int, position: Int) -> Length? fails PasteError {
  if lengths.read_rounding_down(value) is some(thickness) { return thickness }
  if is_missing(value) { none } else { fail PasteError.unreadable(line, position, value) }
}

// An empty cell may be a place with no pit, or one that nobody looked at. So only 0 is no loss.
fn read_wall_left(value: Str, line: Int, position: Int, wall: PositiveLength) -> Length?
    fails PasteError {
  spec written = lengths.read_rounding_up(value)
  claim succeeds == (is_missing(value) or (written is some(depth) and depth <= wall))
  claim if succeeds { (result is none) == is_missing(value) }
  claim if succeeds and result is some(left) { written is some(depth) and left + depth == wall }

  if is_missing(value) { return none }
  depth = lengths.read_rounding_up(value) else fail PasteError.not_a_depth(line, position, value)
  if depth > wall { fail PasteError.too_deep(line, position, value) }
  wall - depth
}

fn turned(lines: [List<Length?>]) -> List<List<Length?>> {
  List.filled_by(lines[0].size, index => lines.map(line => line[index]))
}
