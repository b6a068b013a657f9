const sample = Pipe {
  unit: :millimeters,
  diameter: 100_000,
  wall: 9500,
  pitch: 25_000,
  origin: -50_000,
}

expect sample.circumference() == 314_159
expect sample.span(1, 3) == Span { start: -25_000, end: 50_000 }

expect [0, 4750, 4749, 9500, 9900].map(reading => sample.loss_percent(reading))
  == [100, 50, 51, 0, 0]

expect [0, 1, 9, 35, 36, 40].map(row => clock(row, 36))
  == ["12:00", "12:20", "3:00", "11:40", "12:00", "1:20"]

test "a median is odd once it's more than an eighth off the nominal wall" {
  (median, is_odd) = each((8312, true), (8313, false), (10_687, false), (10_688, true))
  grid = Grid { rows: 1, columns: 4, readings: [0, none, median, 20_000] }
  expect sample.odd_median(grid) == if is_odd { some(median) } else { none }
}
