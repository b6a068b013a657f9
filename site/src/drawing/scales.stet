import ../rules/lengths { Span }

// Round numbers to label an axis with. They're at most `most` steps apart from first to last.
pub fn ticks(span: Span, most: Int) -> List<Int> {
  step = round_step(span.length().ceil_div(most))
  first = span.start.ceil_div(step)
  List.filled_by(span.end.floor_div(step) - first + 1, index => (first + index) * step)
}

fn round_step(least: Int) -> Int {
  var power = 1
  loop {
    if [1, 2, 5].first_where(digit => digit * power >= least) is some(digit) {
      return digit * power
    }

    power *= 10
  }
}

// How far along a span a position is, from 0 to 100.
pub fn percent(position: Int, span: Span) -> F64 {
  F64(position - span.start) * 100.0 / F64(span.length())
}

expect ticks(Span { start: -30, end: 45 }, 4) == [-20, 0, 20, 40]
expect ticks(Span { start: 0, end: 375 }, 5) == [0, 100, 200, 300]
expect percent(15, Span { start: 10, end: 30 }) == 25.0
