// A company's interaction distances, and what they come to in cells.
import json { Json }
import ./grid { RowCount }
import ./lengths { Length }
import ./pipe { Pipe }

// A multiple of the nominal wall is in thousandths, as a length is, so 6t is `:walls(6000)`.
pub type Distance = fixed(Length) | walls(Length)
pub Distance is Json

pub data Spacing is Json { along: Distance, around: Distance }

// The widest gaps, in unpainted cells, across which two groups interact.
pub data Reach { along: Int, around: Int, rows: RowCount } where along >= 0 and around >= 0

pub fn Distance.read(text: Str) -> Distance? {
  typed = text.trim().lower_ascii()
  if typed.strip_suffix("t") is some(count) {
    return :walls(try Length.of(try lengths.read(count)))
  }

  :fixed(try Length.of(try lengths.read(typed)))
}

pub fn Distance.write(self) -> Text {
  match self {
    :fixed(length) => lengths.write(length)
    :walls(count) => "{lengths.write(count)}t"
  }
}

// A multiple of the wall is rounded up to the next thousandth, so a borderline gap merges.
pub fn Distance.length(self, pipe: Pipe) -> Int {
  claim if self is :fixed(length) { result == length }
  claim if self is :walls(count) { 0 <= result * 1000 - count * pipe.wall < 1000 }

  match self {
    :fixed(length) => length
    :walls(count) => (count * pipe.wall).ceil_div(lengths.one)
  }
}

// A gap is measured between the cells' edges, and one that equals the distance is within it.
pub fn Spacing.reach(self, pipe: Pipe, rows: RowCount) -> Reach {
  claim result.rows == rows
  claim every gap: Size {
    (gap <= result.along) == (gap * pipe.pitch <= @along.length(pipe))
  }

  claim every gap: Size {
    (gap <= result.around) == (gap * pipe.circumference() <= @around.length(pipe) * rows)
  }

  Reach {
    along: @along.length(pipe) / pipe.pitch,
    around: @around.length(pipe) * rows / pipe.circumference(),
    rows,
  }
}
