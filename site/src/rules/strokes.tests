const blank = Grid { rows: 4, columns: 5, readings: List.filled(20, none) }

// Draws the stroke's cells, with a space between rows.
fn painted(shape: Shape, path: [(Int, Int)]) -> Text {
  points = path.map(((column, row)) => Point { column, row })
  var stroke = Stroke(shape, points[0], blank)
  for point in points[1..] { stroke.move_to(point, blank) }
  var picture = ""
  for row in 0..4 {
    for column in 0..5 {
      picture.add(if stroke.cells.has(Cell { column, row }) { "#" } else { "." })
    }

    picture.add(" ")
  }

  picture.trim()
}

expect painted(:fine, [(0, 0), (3, 3), (9, 3)]) == "#.... .#... ..#.. ...##"
expect painted(:broad, [(0, 0)]) == "##... ##... ..... ##..."
expect painted(:box, [(1, 1), (4, 3), (2, 2)]) == "..... .##.. .##.. ....."
expect painted(:box, [(3, 0), (7, -1)]) == "...## ..... ..... ...##"
expect painted(:ring, [(2, 1)]) == "..#.. ..#.. ..#.. ..#.."
