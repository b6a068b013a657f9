// What the toolbar's buttons and the keyboard's shortcuts do.
import widgets/shortcuts { Command }
import widgets/toasts
import ./painting { Tool }
import ./store

pub type Action = pick(Tool) | erase | cancel | undo | redo | print

pub table Screen | label: Str {
  map            | "Map"
  sheet          | "Review sheet"
}

pub const all: List<Command<Action>> = [
  Command { id: :pick(:inspect), label: "Inspect", keys: "i" },
  Command { id: :pick(:corrosion), label: "Paint corrosion", keys: "c" },
  Command { id: :pick(:weld), label: "Paint welds", keys: "w" },
  Command { id: :pick(:long_seam), label: "Paint a long seam", keys: "l" },
  Command { id: :pick(:doubtful), label: "Paint doubtful readings", keys: "d" },
  Command { id: :erase, label: "Switch between painting and erasing", keys: "e" },
  Command { id: :cancel, label: "Abandon a stroke", keys: "escape" },
  Command { id: :undo, label: "Undo", keys: "mod+z" },
  Command { id: :redo, label: "Redo", keys: "mod+shift+z" },
  Command { id: :print, label: "Print the review sheet", keys: "mod+p" },
]

pub var screen = Screen.map

// The dialog for new readings is open while this has the text to start it with.
pub var pasted: Text? = none

pub fn offer_readings(text: Str) { @pasted = text }
pub fn close_readings() { @pasted = none }

pub fn show(next: Screen) {
  painting.cancel()
  @screen = next
}

action print_sheet() {
  skip if running

  // Moving the focus ends any entry that's half made, so that the sheet includes it.
  Window.focus("page")
  await next_draw()
  show(:sheet)
  await next_draw()
  Window.print()
}

pub fn run(chosen: Action) {
  match chosen {
    :pick(tool) => painting.pick_tool(tool)
    :erase => painting.toggle_eraser()
    :cancel => painting.cancel()
    :undo | :redo if painting.stroke is not none => painting.cancel()
    :undo => store.step_back()
    :redo => store.step_forward()
    :print => print_sheet()
  }
}

pub fn auto_paint() {
  cells = store.dig.cells_to_auto_paint()
  thin = cells.count(cell => store.dig.is_thin(cell))
  store.change(job => job.marks.paint(:corrosion, cells))
  toasts.show(
    if cells.is_empty() {
      "Every thin or missing reading is painted already."
    } else {
      "Painted as corrosion: {thin} thin and {cells.size - thin} missing."
    }
  )
}

pub fn tick_by_verdict() {
  cells = store.found.cells_to_tick()
  if cells.is_empty() {
    return toasts.show("Every group passes, or is ticked already.")
  }

  store.change(job => job.marks.select(cells, true))
}
