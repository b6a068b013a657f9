// The clear sheet over the map, which takes the pointer and the keys.
import ../drawing/shapes
import ../rules/strokes { Point }
import ../state/painting
import ../state/store

fn point_of(event: PointerEvent) -> Point {
  Point {
    column: cell_at(event.x / event.width, store.dig.grid.columns),
    row: cell_at(event.y / event.height, store.dig.grid.rows),
  }
}

fn cell_at(share: F64, count: Int) -> Int {
  (share * F64(count)).floor().to_int_clamped(-count, 2 * count)
}

pub view Surface() {
  // The pointer that began the stroke. A second finger is ignored.
  var holder: Int? = none

  fn press(event: PointerEvent) {
    if event.button != 0 or (painting.stroke is not none and @holder is not none) { return }
    @holder = event.id
    painting.begin(point_of(event))
  }

  fn drag(event: PointerEvent) {
    if painting.stroke is not none and @holder != event.id { return }
    painting.move_to(point_of(event))
  }

  fn release(event: PointerEvent, is_kept: Bool) {
    if @holder != event.id { return }
    @holder = none
    if is_kept { painting.finish() } else { painting.cancel() }
  }

  fn step(across: Int, down: Int) {
    painting.move_to(painting.from_cursor(across, down))
    Window.scroll_into_view("cursor")
  }

  // A box takes two presses, one at each corner.
  fn use_tool() {
    if painting.stroke is none {
      painting.begin(painting.from_cursor(0, 0))
      if painting.shape == :box { return }
    }

    painting.finish()
  }

  fn press_key(event: KeyEvent) {
    stride = if event.shift { 5 } else { 1 }
    match event.key {
      "ArrowLeft" => step(-stride, 0)
      "ArrowRight" => step(stride, 0)
      "ArrowUp" => step(0, -stride)
      "ArrowDown" => step(0, stride)
      " " | "Enter" => if not event.repeat { use_tool() }
      else => return
    }

    event.prevent_default()
  }

  <svg
    class="surface"
    class.painting={painting.tool != :inspect}
    viewBox="0 0 {store.dig.grid.columns} {store.dig.grid.rows}"
    preserveAspectRatio="none"
    tabindex="0"
    role="application"
    aria-label="The grid. Arrow keys move, and Space uses the tool."
    on.pointerdown={press(event)}
    on.pointermove={drag(event)}
    on.pointerup={release(event, true)}
    on.pointercancel={release(event, false)}
    on.keydown={press_key(event)}
    on.blur={painting.cancel()}
  >
    if painting.stroke is some(stroke) {
      <path
        class="stroke"
        class.erasing={painting.is_erasing}
        data-tool={painting.tool.name}
        d={shapes.squares(stroke.cells.keys())}
      />
    }
    if painting.picked is some(cell) { <path class="picked" d={shapes.squares([cell])}/> }
    if painting.cursor is some(cell) {
      <path id="cursor" class="cursor" d={shapes.squares([cell])}/>
    }
  </svg>
}
