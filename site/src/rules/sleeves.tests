fn span(start: Int, end: Int) -> Span { Span { start, end } }

const dig = Site {
  measured: span(0, 100),
  welds: [span(40, 42)],
  corrosion: [span(20, 30)],
  rules: SleeveRules { margin: 5, clearance: 3, stock: [20, 25, 30] },
}

expect dig.landings() == [span(3, 15), span(35, 37), span(45, 97)]
expect Site { ..dig, measured: span(0, 6) }.landings() == [span(3, 3)]
expect Site { ..dig, measured: span(0, 5) }.landings() == []

test "a sleeve may end exactly at the margin, and may bridge a weld" {
  var layout = Layout(dig)
  expect layout.sleeve_over(span(20, 30)) is none
  expect layout.add(each(span(15, 35), span(12, 37), span(15, 45)))
  expect layout.sleeve_over(span(20, 30)) == 0
}

test "a sleeve is refused for a short margin, a weld, an odd length or unmeasured pipe" {
  var layout = Layout(dig)
  expect not layout.add(each(span(16, 36), span(11, 41), span(13, 38), span(14, 35), span(81, 101)))
}

test "sleeves keep the clearance from each other" {
  var layout = Layout(dig)
  expect layout.add(span(15, 45))
  expect not layout.add(span(47, 67))
  expect layout.add(span(48, 68))
}
