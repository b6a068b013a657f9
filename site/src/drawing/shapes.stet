// SVG paths for the map, on which each cell is one unit square.
import ../rules/footprints { Footprint }
import ../rules/grid { Cell, Grid, RowCount }
import ../rules/pipe { Pipe }

// Each shade covers ten percent of wall loss, and the last takes everything from 80.
pub const shade_count = 9

// A path for each shade. A missing reading is in none of them.
pub fn shades(grid: Grid, pipe: Pipe) -> List<Text> {
  var paths = List.filled(shade_count, Text())
  for row in 0..grid.rows {
    readings = grid.readings[row * grid.columns..(row + 1) * grid.columns]
    line = readings.map(reading => reading.map(it => shade_of(it, pipe)))
    var start = 0
    for end in 1..=line.size {
      if end < line.size and line[end] == line[start] { continue }
      if line[start] is some(shade) { paths[shade].add(box(start, row, end - start, 1)) }
      start = end
    }
  }

  paths
}

pub fn shade_of(reading: Int, pipe: Pipe) -> Int {
  ((pipe.wall - reading) * 10 / pipe.wall).clamp(0, shade_count - 1)
}

fn box(x: Int, y: Int, width: Int, height: Int) -> Text { "M{x} {y}h{width}v{height}h-{width}z" }

pub fn squares(cells: [Cell]) -> Text {
  cells.map(cell => box(cell.column, cell.row, 1, 1)).join("")
}

pub fn mesh(columns: Int, rows: Int) -> Text {
  var path = ""
  for x in 1..columns { path.add("M{x} 0v{rows}") }
  for y in 1..rows { path.add("M0 {y}h{columns}") }
  path
}

pub fn crosses(cells: [Cell]) -> Text {
  cells.map(cell => "M{cell.column}.25 {cell.row}.25l.5 .5m0 -.5l-.5 .5").join("")
}

pub fn hatching(cells: [Cell]) -> Text {
  cells.map(cell => "M{cell.column + 1} {cell.row}l-1 1").join("")
}

// Two lines along each cell, which leave its reading in view.
pub fn rails(cells: [Cell]) -> Text {
  cells.map(cell => "M{cell.column} {cell.row}.15h1m-1 .7h1").join("")
}

pub fn diamonds(cells: [Cell]) -> Text {
  cells.map(cell => "M{cell.column}.5 {cell.row}l.5 .5l-.5 .5l-.5 -.5z").join("")
}

// The edges between painted cells and bare ones. A patch that crosses the top seam is left open
// there.
pub fn outline(cells: Set<Cell>, rows: RowCount) -> Text {
  var path = ""
  for cell in cells {
    (x, y) = (cell.column, cell.row)
    if not has(cells, x, (y + rows - 1) % rows) { path.add("M{x} {y}h1") }
    if not has(cells, x, (y + 1) % rows) { path.add("M{x} {y + 1}h1") }
    if not has(cells, x - 1, y) { path.add("M{x} {y}v1") }
    if not has(cells, x + 1, y) { path.add("M{x + 1} {y}v1") }
  }

  path
}

fn has(cells: Set<Cell>, x: Int, row: grid.Row) -> Bool {
  grid.Column.of(x) is some(column) and cells.has(Cell { column, row })
}

// One that crosses the top seam is drawn twice, a lap apart, and the map's edges clip them both.
pub fn frame(footprint: Footprint) -> Text {
  (left, width, arc) = (footprint.first, footprint.last - footprint.first + 1, footprint.arc)
  lower = box(left, arc.top, width, arc.count)
  if arc.crosses_top_seam() {
    lower + box(left, arc.top - arc.rows, width, arc.count)
  } else {
    lower
  }
}
