// Which cells a drag paints.
import ./grid { Cell, Grid }

pub type Shape = fine | broad | box | ring

// A place on the map, in cells. It may be past an edge, and rows past the top or bottom wrap round.
pub data Point { column: Int, row: Int }

pub fn Point.cell(self, grid: Grid) -> Cell {
  Cell { column: @column.clamp(0, grid.columns - 1), row: @row.floor_mod(grid.rows) }
}

pub type Stroke { shape: Shape, start: Point, end: Point, pub readonly cells: Set<Cell> = Set() }

pub fn Stroke.new(shape: Shape, start: Point, grid: Grid) -> Stroke {
  var stroke = Stroke { shape, start, end: start }
  stroke.move_to(start, grid)
  stroke
}

pub fn Stroke.move_to(edit self, to: Point, grid: Grid) {
  match @shape {
    :fine | :broad => {
      radius = if @shape == :broad { 1 } else { 0 }
      for Point { column, row } in line(@end, to) {
        corner = Point { column: column - radius, row: row - radius }
        @cells.extend(box(corner, Point { column: column + radius, row: row + radius }, grid))
      }
    }
    :box => @cells = Set.of(box(@start, to, grid))
    :ring =>
      @cells = Set.of(box(Point { ..@start, row: 0 }, Point { ..to, row: grid.rows - 1 }, grid))
  }

  @end = to
}

// A quick drag skips cells between its events, so those are filled in.
fn line(from: Point, to: Point) -> List<Point> {
  (across, down) = (to.column - from.column, to.row - from.row)
  steps = max(max(across.abs(), down.abs()), 1)
  List.filled_by(steps + 1, step => Point {
    column: from.column + (across * step + steps / 2).floor_div(steps),
    row: from.row + (down * step + steps / 2).floor_div(steps),
  })
}

fn box(a: Point, b: Point, grid: Grid) -> List<Cell> {
  top = min(a.row, b.row)
  height = min((a.row - b.row).abs() + 1, grid.rows)
  var cells = List<Cell>()
  for column in max(min(a.column, b.column), 0)..min(max(a.column, b.column) + 1, grid.columns) {
    for row in top..top + height { cells.push(Point { column, row }.cell(grid)) }
  }

  cells
}
