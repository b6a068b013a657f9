import ./footprints { Arc }
import ./pasting

test "a profile takes each column's thinnest reading, and says how sure it is" {
  // The footprint is the last row and the first, so the middle one is outside it.
  grid = pasting.read("8 7 - 3 9 4\n1 1 1 1 1 1\n6 - - 5 6 -")
  box = Footprint { first: 0, last: 5, arc: Arc { top: 2, count: 2, rows: 3 } }
  doubted = Set.of([2, 3, 4, 5].map(column => Cell { column, row: 0 }))
  expect profile(box, grid, doubted).map(station => station.measure) == [
    Measure { wall: :exactly(6000), thinner_doubtful: none, missing: 0, doubtful: 0 },
    Measure { wall: :at_most(7000), thinner_doubtful: none, missing: 1, doubtful: 0 },
    Measure { wall: :unknown, thinner_doubtful: none, missing: 2, doubtful: 0 },
    Measure { wall: :at_most(5000), thinner_doubtful: 3000, missing: 0, doubtful: 1 },
    Measure { wall: :at_most(6000), thinner_doubtful: none, missing: 0, doubtful: 1 },
    Measure { wall: :unknown, thinner_doubtful: 4000, missing: 1, doubtful: 1 },
  ]
}
