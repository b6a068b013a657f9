// With 36 rows, each is 28.27 mm wide.
const line = Pipe { unit: :millimeters, diameter: 323_900, wall: 9500, pitch: 25_000 }

fn reach_of(along: Distance, around: Distance) -> (Int, Int) {
  reach = Spacing { along, around }.reach(line, 36)
  (reach.along, reach.around)
}

expect reach_of(:walls(6000), :walls(3000)) == (2, 1)
expect reach_of(:fixed(50_000), :fixed(56_600)) == (2, 2)
expect reach_of(:fixed(49_999), :fixed(56_500)) == (1, 1)

expect Distance.read(" 1.5 T") == :walls(1500)
expect Distance.read("25.4") == :fixed(25_400)
expect Distance.read(each("t", "-3t", "-1", "6tt", "")) is none

test "a distance reads back as it's written" (distance: Distance) {
  expect Distance.read(distance.write()) == distance
}
