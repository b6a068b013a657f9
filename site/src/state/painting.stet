// The tool in hand, and the stroke that's under way. A stroke changes the job only when it ends.
import ../rules/grid { Cell, Grid }
import ../rules/job { Layer }
import ../rules/strokes { Point, Shape, Stroke }
import ./store

pub table Tool | layer: Layer? | usual_shape: Shape {
  inspect      | none          | :fine
  corrosion    | :corrosion    | :broad
  weld         | :weld         | :ring
  long_seam    | :long_seam    | :box
  doubtful     | :doubtful     | :fine
}

pub var tool = Tool.inspect
pub var shape = Shape.fine
pub var is_erasing = false
pub var stroke: Stroke? = none

// Unlike the cursor, this doesn't wrap, so that a box can be taken across the top seam with the
// keys.
var pointed: Point? = none

var clicked: Cell? = none
var inspected: Cell? = none

pub live cursor = @pointed.map(point => point.cell(store.dig.grid.value))
pub live picked = on_grid(@clicked, store.dig.grid.value)

// The group whose profile is shown. It's remembered by a cell, since groups get renumbered.
pub live current = store.found.features.first_where(
  feature => @inspected is some(cell) and feature.footprint.has(cell)
) else store.found.features.first()

// The grid may have been replaced by a smaller one since the cell was clicked.
fn on_grid(cell: Cell?, grid: Grid) -> Cell? {
  if grid.has(try cell) { cell } else { none }
}

pub fn pick_tool(chosen: Tool) {
  (@tool, @shape, @is_erasing, @stroke) = (chosen, chosen.usual_shape, false, none)
}

pub fn pick_shape(chosen: Shape) { (@shape, @stroke) = (chosen, none) }
pub fn toggle_eraser() { @is_erasing = not @is_erasing and @tool != :inspect }

pub fn inspect(cell: Cell) {
  if store.found.features.any(feature => feature.footprint.has(cell)) { @inspected = cell }
}

pub fn begin(point: Point) {
  cell = point.cell(store.dig.grid.value)
  @pointed = point
  if @tool == :inspect {
    @clicked = cell
    inspect(cell)
  } else {
    @stroke = Stroke(@shape, point, store.dig.grid.value)
  }
}

pub fn move_to(point: Point) {
  @pointed = point
  if edit @stroke is some(stroke) { stroke.move_to(point, store.dig.grid.value) }
}

// The place that's this many cells on from the cursor, or from the first cell if there's no cursor.
pub fn from_cursor(across: Int, down: Int) -> Point {
  Point { column: (@cursor?.column else 0) + across, row: (@pointed?.row else 0) + down }
}

pub fn cancel() { @stroke = none }

pub fn finish() {
  ended = @stroke.take() else return
  layer = @tool.layer else return

  // Another tab may have replaced the grid during the stroke.
  cells = ended.cells.keys().filter(cell => store.dig.grid.has(cell))
  store.change(job => if @is_erasing {
    job.erase(layer, cells)
  } else {
    job.marks.paint(layer, cells)
  })

  if layer == :corrosion and cells.first() is some(cell) { inspect(cell) }
}
