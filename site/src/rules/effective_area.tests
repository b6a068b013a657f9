import random
import ./lengths { Length }
import ./profiles { Measure, Wall }

fn profile_of(readings: [Length?]) -> List<Station> {
  List.filled_by(readings.size, column => {
    wall: Wall = if readings[column] is some(reading) { :exactly(reading) } else { :unknown }
    Station { column, measure: Measure { wall, thinner_doubtful: none, missing: 0, doubtful: 0 } }
  })
}

// The readings are in mm, on a 400 mm pipe with a 10 mm wall.
fn limit_of(readings: Str, pitch: lengths.PositiveLength = 50_000) -> Limit? {
  pipe = Pipe { unit: :millimeters, diameter: 400_000, wall: 10_000, pitch }
  profile = profile_of(readings.words().list().map(word => lengths.read_rounding_down(word)))
  limit(profile, Basis { pipe, yield_strength: 359_000, factor: 1390 })
}

expect limit_of("8.5 6 5 6 8.5") == Limit { pressure: 10_980, first: 1, last: 3 }
expect limit_of("2.1") == Limit { pressure: 9790, first: 0, last: 0 }
expect limit_of("6.5 ".repeat(12)) == Limit { pressure: 10_600, first: 0, last: 11 }
expect limit_of("- -") is none

test "a reading above the nominal wall makes up for no loss" {
  expect limit_of("6 {each("10", "12")} 6") == Limit { pressure: 12_920, first: 0, last: 2 }
}

test "no run bridges an unknown column, and a tie goes upstream" {
  expect limit_of("8.5 6 - 6 8.5") == Limit { pressure: 13_480, first: 0, last: 1 }
}

test "a tie between lengths goes to the shortest, even if that's downstream" {
  expect limit_of("- 10 11 10") == Limit { pressure: 15_390, first: 1, last: 1 }

  // In each, the thinner column alone has exactly the pressure of the two together.
  (readings, pressure) = each(("7.791 7.35", 11_910), ("5.441 4.859", 8280), ("5.432 4.85", 8270))
  expect limit_of(readings, pitch: 500_000) == Limit { pressure, first: 1, last: 1 }
}

test "the square root is used up to z = 50, and the straight line past it" {
  (pitch, psi) = each((10_000, 21_705), (10_001, 21_699))
  pipe = Pipe { unit: :inches, diameter: 2000, wall: 1000, pitch }
  expect limit(profile_of([300]), Basis {
    pipe,
    yield_strength: 52_000_000,
    factor: 1000,
  })?.pressure == psi * 1000
}

test "a pressure that's exactly on a step isn't rounded down, and one just under it is" {
  (diameter, pressure) = each((400_000, 17_120), (400_001, 17_110))
  pipe = Pipe { unit: :millimeters, diameter, wall: 10_000, pitch: 50_000 }
  expect limit(profile_of([10_000]), Basis {
    pipe,
    yield_strength: 359_000,
    factor: 1250,
  })?.pressure == pressure
}

test "the least and the greatest lengths give a figure, which is never above a sound pipe's" {
  most = lengths.longest
  pipe = Pipe { unit: :inches, diameter: each(1, most), wall: each(5, most), pitch: each(1, most) }
  profile = profile_of(List.filled(1000, some(Length(pipe.wall * 2 / 5))))
  found = limit(profile, Basis { pipe, yield_strength: 71_000_000, factor: 1000 })
  sound = 2 * pipe.wall * 81_000_000 / pipe.diameter
  expect found is some(it) and sound / 5 * 2 - 1000 <= it.pressure <= sound
}

test "a thinner reading never raises the figure, and nor does filling in a missing one" (
  seed: u32,
) {
  var rng = random.new(seed)
  var readings = List.filled_by(2 + rng.below(30), _ => "{3 + rng.below(9)}")
  (at, pitch) = (rng.below(readings.size), 1000 * (1 + rng.below(100)))
  before = limit_of(readings.join(" "), pitch: pitch)?.pressure else panic("every column is read")
  readings[at] = "2.5"
  expect limit_of(readings.join(" "), pitch: pitch) is some(it) and it.pressure <= before
  readings[at] = "-"
  expect limit_of(readings.join(" "), pitch: pitch) is some(it) and it.pressure >= before
}
