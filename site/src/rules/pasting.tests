import ./random_jobs { random_job }

const small = Grid { rows: 2, columns: 3, readings: [9500, none, 7250, 9000, 8000, none] }

test "each usual separator gives the same grid" {
  text = each(
    "9.5\t\t7.25\n9\t8\t\n",
    "\u{feff}9.5,,7.25\r\n9,8,\r\n",
    "9,5;N/A;7,25\n9;8;?",
    "\"9,5\",x,\"7,25\"\n9,8,NaN",
    "\n  9.5  -  7.25\n  9    8  -\n\n",
  )
  expect read(text) == small
}

test "labels are skipped, and a grid can be turned" {
  labeled = Arrangement { has_heading: true, has_labels: true }
  expect read("\tA\tB\tC\n12:00\t9.5\t\t7.25\n6:00\t9\t8\t", labeled) == small
  expect read("9.5 9\n- 8\n7.25 -", Arrangement { is_turned: true }) == small
}

test "blank rows at the top and bottom stay, as missing readings" {
  expect read(each("\t\n9\t8\n\t\n", ",\n9,8\n,")).readings == [none, none, 9000, 8000, none, none]
}

// Nothing tells a lone column with decimal commas from two columns.
expect read("9,5\n8,4") == Grid { rows: 2, columns: 2, readings: [9000, 5000, 8000, 4000] }

// A zero may be a hole, so it's a reading.
expect read("0 9").readings == [0, 9000]

expect read(" \n") fails PasteError.empty
expect read("- -\n- -") fails PasteError.empty
expect read("A B", Arrangement { has_heading: true }) fails PasteError.empty
expect read("9 9 9\n9 9") fails PasteError.uneven(2, 2, 3)
expect read("9,9\n\n9,9") fails PasteError.uneven(2, 0, 2)
expect read("\n9 9\n9 -3") fails PasteError.unreadable(3, 2, "-3")
expect read("9,5 9,4") fails PasteError.unreadable(1, 2, "5 9")
expect read("9,\"9") fails PasteError.bad_quotes(1)
expect read("\n\"9,5\"\n8") fails PasteError.blank_line(1)

// A label makes the table wider, and would be there even if its reading were blank.
expect read("\nA,\nB,9", Arrangement { has_labels: true }).readings == [none, 9000]

test "a blank in a printed table doesn't pull the next reading into its place" {
  expect read("9.5 9.5     4.0 9.5\n9.5     9.5 4.1 9.5") fails PasteError.wide_gap(1)
}

test "a blank is seen among values of very different lengths" {
  expect read(each("9     9.5         8.125", "9     8.125       9")) fails PasteError.wide_gap(1)
}

expect read("top        9.5 - 7.25\nbottom     9   8 -", Arrangement { has_labels: true }) == small

test "a carriage return by itself ends a line" {
  expect read(each("9.5 - 7.25\r9 8 -", "9.5,,7.25\r9,8,\r")) == small
}

test "the largest grids are read, and larger ones are refused" {
  expect read("{"9 ".repeat(1000)}\n".repeat(40)).readings.size == 40_000
  expect read("{"9 ".repeat(1000)}\n".repeat(41)) fails PasteError.too_large
  expect read("9 ".repeat(1001)) fails PasteError.too_large
  expect read("9\n".repeat(361)) fails PasteError.too_large
}

test "every reading lands in its own cell, and a missing one stays missing" (
  pairs: List<(Length?, Length?)>,
) {
  lines = pairs.map(((a, b)) => [a, b].map(it => it.map(n => lengths.write(n)) else "").join("\t"))
  found = read("1\t1\n{lines.join("\n")}")
  for index, (a, b) in pairs {
    expect found.reading(grid.Cell { column: 0, row: index + 1 }) == a
    expect found.reading(grid.Cell { column: 1, row: index + 1 }) == b
  }
}

type Line = blank | spaces | dash | value(Length)

fn Line.written(self) -> Text {
  match self {
    :blank => ""
    :spaces => "  "
    :dash => "-"
    :value(length) => lengths.write(length)
  }
}

// A heading can bring a separator with it, and can itself be a blank cell.
test "a single column has each reading at its own line's place, or is refused for a blank" (
  above: List<Line>,
  last: Length,
) {
  heading: List<Text> = each([], ["Wall"], ["Wall, mm"], [""], ["", "Wall"])
  (ending, is_turned) = each(("\n", false), ("\r\n", true), ("\r", true))
  cells = above + [Line.value(last)]
  lines = heading + cells.map(cell => cell.written())
  text = lines.join(ending) + ending.repeat(each(0, 3))
  arrangement = Arrangement { has_heading: not heading.is_empty(), is_turned }
  found = read(text, arrangement) catch error {
    if lines.find_where(line => line.is_blank()) is some(blank) {
      expect error.explain().starts_with("Line {blank + 1} is blank.")
    } else {
      expect error == :too_large and cells.size > if is_turned { 1000 } else { 360 }
    }

    return
  }

  expect (if is_turned { found.rows } else { found.columns }) == 1
  expect found.readings == cells.map(cell => if cell is :value(length) { length } else { none })
  expect not lines.any(line => line.is_blank())
}

test "a printed table is read cell for cell, or refused if it has blanks" (seed: u32) {
  grid = random_job(seed).grid.value
  (missing, ending) = (each("-", ""), each("\n", "\r\n", "\r"))
  (width, is_flush_left) = (each(6, 11), each(true, false))

  // Spaces can only show a blank between two values, in a line where two others are side by side.
  rows = grid.readings.chunks(grid.columns).list().map(row => {
    var padded: List<Length?> = [9000, 9500]
    padded.extend(row)
    padded.push(8125)
    padded
  })

  lines = rows.map(row => {
    words = row.map(reading => reading.map(it => lengths.write(it)) else "{missing}")
    words.map(it => if is_flush_left { it.pad_end(width) } else { it.pad_start(width) }).join("")
  })

  if missing == "" and grid.missing_count() > 0 {
    expect read(lines.join(ending)) fails _
  } else {
    expect read(lines.join(ending))
      == Grid { rows: grid.rows, columns: grid.columns + 3, readings: rows.flat_map(row => row) }
  }
}

fn read_depths(text: Str, arrangement: Arrangement = Arrangement {}) -> Grid fails PasteError {
  read(text, arrangement, meaning: :depth(10_000))
}

expect read_depths("0 1.5 10").readings == [10_000, 8500, 0]
expect read_depths("0 0\n0 10.1") fails PasteError.too_deep(2, 2, "10.1")
expect read_depths("10.0001") fails PasteError.too_deep(1, 1, "10.0001")
expect read_depths("0 -0.5") fails PasteError.not_a_depth(1, 2, "-0.5")
expect read_depths("-0.0001") fails PasteError.not_a_depth(1, 1, "-0.0001")
expect read_depths("0 pit") fails PasteError.not_a_depth(1, 2, "pit")

test "an empty cell among depths is a missing reading, and not sound wall" {
  expect read_depths(each("0.5\t\t2.75\n1\t2\t", "0,5;N/A;2,75\n1;2;?", "0.5 - 2.75\n1 2 -"))
    == small
}

test "a refused depth is placed as it stands in the text, however that's arranged" {
  arrangement = Arrangement { has_heading: true, has_labels: true, is_turned: true }
  expect read_depths("\nx A B\n12 0 0\n24 11 0", arrangement) fails PasteError.too_deep(4, 2, "11")
}

// A length in hundred-thousandths, which is finer than the page keeps.
fn finely(length: Int) -> Text { "{length / 100_000}.{(length % 100_000).zero_pad(5)}" }

test "depths give the grid of the wall readings that they stand for, however fine they are" (
  wall: PositiveLength,
  pits: List<u32?>,
) {
  depths = [some(Int(0))] + pits.map(pit => pit.map(it => Int(it) % (wall * 100 + 1)))
  as_depths = depths.map(depth => depth.map(it => finely(it)) else "")
  as_walls = depths.map(depth => depth.map(it => finely(wall * 100 - it)) else "")
  expect read(as_depths.join("\t"), meaning: :depth(wall)) == read(as_walls.join("\t"))
}
