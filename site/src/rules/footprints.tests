fn cells_at(places: [(Int, Int)]) -> List<Cell> {
  places.map(((column, row)) => Cell { column, row })
}

expect Arc.around([2, 5], 12) == Arc { top: 2, count: 4, rows: 12 }
expect Arc.around([1, 10], 12) == Arc { top: 10, count: 4, rows: 12 }
expect Arc.around([1, 10], 12).crosses_top_seam()
expect not Arc.around([10, 11], 12).crosses_top_seam()
expect Arc.around([0, 1, 2], 3) == Arc { top: 0, count: 3, rows: 3 }

// Of several gaps, the widest is the one that's left out.
expect Arc.around([0, 2, 4, 7, 9, 11], 12) == Arc { top: 7, count: 10, rows: 12 }

test "a footprint's cells and its surroundings run on across the top seam" {
  box = Footprint { first: 1, last: 2, arc: Arc { top: 11, count: 2, rows: 12 } }
  expect box.cells() == cells_at([(1, 11), (1, 0), (2, 11), (2, 0)])
  expect box.widened(2, 1, 4)
    == Footprint { first: 0, last: 3, arc: Arc { top: 10, count: 4, rows: 12 } }
  expect box.widened(0, 7, 4).cells().size == 24
}

expect count_patches(cells_at([(0, 0), (1, 11), (2, 10)]), 12) == 1
expect count_patches(cells_at([(0, 0), (0, 2), (2, 2), (2, 3)]), 12) == 3
