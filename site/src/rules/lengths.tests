expect read("9.5") == 9500
expect read(" 9,5 ") == 9500
expect read(".375") == 375
expect read("-120") == -120_000
expect read_rounding_down("0.3759") == 375
expect read_rounding_down("0,375") == 375
expect read_rounding_up(each("0.0625", "0,062001", ".063", " 0.06300 ")) == 63
expect read_rounding_up(each("1000000.0001", "-1", "")) is none

test "a setting that isn't plainly one number is refused" {
  expect read(each("", ".", "-", "--1", "1e3", "1.2.3", "1,200", "0.3759", "9 mm", "1000001"))
    is none
}

expect write(9050) == "9.05"
expect write(-500) == "-0.5"
expect Unit.inches.show_span(Span { start: 375, end: 12_000 }) == "0.375 to 12 in"

test "what's written reads back exactly" (length: Offset) { expect read(write(length)) == length }
