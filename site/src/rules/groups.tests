type Small = Int where 0 <= it < 12
type Gap = Int where 0 <= it <= 2

fn cells_at(places: [(Int, Int)]) -> List<Cell> {
  places.map(((column, row)) => Cell { column, row })
}

fn count_groups(places: [(Int, Int)], along: Int, around: Int) -> Int {
  merge(cells_at(places), Reach { along, around, rows: 12 }).size
}

test "a gap that equals the reach merges, and one more cell doesn't" {
  expect count_groups([(0, 5), (3, 5)], 2, 0) == 1
  expect count_groups([(0, 5), (4, 5)], 2, 9) == 2
  expect count_groups([(0, 5), (0, 7)], 0, 1) == 1
  expect count_groups([(0, 5), (0, 8)], 9, 1) == 2
}

test "patches join across the top seam" {
  expect count_groups([(0, 0), (0, 11)], 0, 0) == 1
  expect count_groups([(0, 1), (0, 10)], 0, 2) == 1
  expect count_groups([(0, 1), (0, 10)], 0, 1) == 2
}

test "a merged group takes in a patch that neither part could reach" {
  expect count_groups([(4, 1), (0, 3)], 1, 1) == 2
  expect count_groups([(4, 1), (2, 5)], 1, 1) == 2
  expect count_groups([(4, 1), (0, 3), (2, 5)], 1, 1) == 1
}

// The slow way: compare the groups cell by cell, join any two that qualify, and start again.
fn model(places: [(Int, Int)], along: Int, around: Int) -> List<List<(Int, Int)>> {
  var sets: List<List<(Int, Int)>> = places.map(place => [place])
  while qualifying_pair(sets, along, around) is some((earlier, later)) {
    taken = sets.remove(later)
    sets[earlier].extend(taken)
  }

  sets.map(set => set.sorted()).sorted()
}

fn qualifying_pair(sets: [List<(Int, Int)>], along: Int, around: Int) -> (Int, Int)? {
  for j, b in sets {
    for i, a in sets[..j] {
      is_along = a.any(p => b.any(q => (p.0 - q.0).abs() <= along + 1))
      is_around =
        [-12, 0, 12].any(lap => a.any(p => b.any(q => (p.1 + lap - q.1).abs() <= around + 1)))
      if is_along and is_around { return (i, j) }
    }
  }

  none
}

test "the groups match the model's, wherever the top seam is" (
  spots: List<(Small, Small)>,
  along: Gap,
  around: Gap,
  turn: Small,
) {
  places: List<(Int, Int)> = spots.map(((column, row)) => (column, row))
  turned = places.reversed().map(((column, row)) => (column, (row + turn) % 12))
  found = merge(cells_at(turned), Reach { along, around, rows: 12 })
  turned_back = found.map(
    group => group.cells.map(cell => (Int(cell.column), (cell.row + 12 - turn) % 12)).sorted()
  )
  expect turned_back.sorted() == model(places, along, around)
}
