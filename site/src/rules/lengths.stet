// Every length is a whole number of thousandths of the job's unit. Nothing is converted between
// units, so a position on the sheet is exactly the one that the rules worked with.
import json { Json }

pub const one = 1000
pub const longest = 1_000_000 * one

pub type Offset = Int where -longest <= it <= longest
pub type Length = Int where 0 <= it <= longest
pub type PositiveLength = Int where 1 <= it <= longest

// `tape_step` is the finest mark that a crew would measure to.
pub table Unit | symbol: Str | tape_step: PositiveLength {
  millimeters  | "mm"        | 1000
  inches       | "in"        | 125
}

pub Unit is Json

// Reads a number such as 9.5 or 9,5. Digits past the third decimal are dropped, which can only make
// a wall thinner than it was measured.
pub fn read_rounding_down(text: Str) -> Length? {
  spelled = text.trim().replace(",", ".")
  (whole, after_point) = spelled.cut('.')
  decimals = after_point else ""
  digits = "{whole}{decimals}"
  if digits.is_empty() or not digits.bytes.all(byte => byte.is_digit()) { return none }
  Length.of(try "{whole}{decimals.first_bytes(3).pad_end(3, '0')}".to_int())
}

// Reads a depth. Rounding that up leaves the same wall as rounding its thickness down.
pub fn read_rounding_up(text: Str) -> Length? {
  length = try read_rounding_down(text)
  decimals = text.trim().replace(",", ".").cut('.').1 else ""
  is_exact = decimals.size <= 3 or decimals.bytes[3..].all(digit => digit == '0')
  if is_exact { length } else { Length.of(length + 1) }
}

// Reads a setting, which is never rounded. "1,200" could be two different numbers, so it's refused.
pub fn read(text: Str) -> Offset? {
  typed = text.trim()
  if typed.cut('.').1 is some(decimals) and decimals.size > 3 { return none }
  if typed.cut(',').1 is some(decimals) and decimals.size >= 3 { return none }
  if typed.strip_prefix("-") is some(rest) { return -(try read_rounding_down(rest)) }
  try read_rounding_down(typed)
}

// Writes a length exactly, with no zeros at the end of its decimals.
pub fn write(length: Int) -> Text {
  sign = if length < 0 { "-" } else { "" }
  (whole, part) = (length.abs() / one, length.abs() % one)
  if part == 0 { return "{sign}{whole}" }
  if part % 100 == 0 { return "{sign}{whole}.{part / 100}" }
  if part % 10 == 0 { return "{sign}{whole}.{(part / 10).zero_pad(2)}" }
  "{sign}{whole}.{part.zero_pad(3)}"
}

pub fn Unit.show(self, length: Int) -> Text { "{write(length)} {@symbol}" }

// A stretch along the pipe.
pub data Span { start: Int, end: Int }

pub fn Span.length(self) -> Int { @end - @start }
pub fn Span.widened(self, extra: Int) -> Span { Span { start: @start - extra, end: @end + extra } }
pub fn Span.contains(self, other: Span) -> Bool { @start <= other.start and other.end <= @end }

pub fn Unit.show_span(self, span: Span) -> Text { "{write(span.start)} to {@show(span.end)}" }
