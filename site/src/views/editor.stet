// The map with its tools.
import browser
import icons { Icon }
import extra/zoomable/buttons
import ../rules/grid { Cell }
import ../rules/job { Job }
import ../rules/pipe { clock }
import ../rules/strokes { Shape }
import ../state/commands
import ../state/painting { Tool }
import ../state/store
import ./map { Legend, PatchMap }
import ./surface { Surface }

const max_zoom = 16

table tool_label(tool: Tool) -> Str {
  :inspect   => "Inspect"
  :corrosion => "Corrosion"
  :weld      => "Weld"
  :long_seam => "Long seam"
  :doubtful  => "Doubtful"
}

table shape_label(shape: Shape) -> Str {
  :fine  => "Fine brush"
  :broad => "Broad brush"
  :box   => "Box"
  :ring  => "Ring around the pipe"
}

table hint(tool: Tool, is_erasing: Bool) -> Str {
  :inspect   | _     => "Click a group for its profile, or a cell to correct it. To paint, pick a tool."
  :corrosion | false => "Drag to paint. The top and bottom edges join."
  :weld      | false => "No sleeve will end at a column that has weld in it."
  :long_seam | false => "Drag along the pipe's lengthwise seam. A sleeve's end may cross it."
  :doubtful  | false => "A doubtful reading is still shown, but isn't relied on."
  :corrosion | true  => "Erasing corrosion only."
  :weld      | true  => "Erasing welds only."
  :long_seam | true  => "Erasing long seams only."
  :doubtful  | true  => "Erasing doubtful marks only."
}

pub view Editor() {
  var zoom = 1

  // Whatever is in the middle of the view stays there.
  action zoom_by(factor: F64) {
    queue if running

    box = document.element("div#viewport")
    (half_width, half_height) = (F64(box.client_width) / 2.0, F64(box.client_height) / 2.0)
    across = (box.scroll_left + half_width) / F64(box.scroll_width)
    down = (box.scroll_top + half_height) / F64(box.scroll_height)
    @zoom = (F64(@zoom) * factor).to_int_clamped(1, max_zoom)
    await next_draw()
    box.scroll_left = across * F64(box.scroll_width) - half_width
    box.scroll_top = down * F64(box.scroll_height) - half_height
  }

  <section class="editor" aria-label="Map">
    <Toolbar/>
    <div id="viewport" class="viewport">
      <PatchMap job={store.dig} found={store.found} current={painting.current?.number} zoom={@zoom}>
        <Surface/>
      </PatchMap>
    </div>
    <Legend job={store.dig}/>
    <div class="readout">
      <p>
        <output>
          if painting.cursor is some(cell) { {describe(cell, store.dig)} }
        </output>
        <span class="muted">{hint(painting.tool, painting.is_erasing)}</span>
      </p>
      <buttons.Buttons
        can_zoom_in={@zoom < max_zoom}
        can_zoom_out={@zoom > 1}
        on.zoom={zoom_by(value)}
      />
    </div>
  </section>
}

fn describe(cell: Cell, job: Job) -> Text {
  pipe = job.pipe
  var parts: List<Text> = [
    match job.grid.reading(cell) {
      some(reading) => "{pipe.unit.show(reading)}, {pipe.loss_percent(reading)}% loss"
      none => "No reading"
    },
    "{pipe.unit.show_span(pipe.column_span(cell.column))} at {clock(cell.row, job.grid.rows)}",
  ]
  if job.marks.weld.has(cell) { parts.push("weld") }
  if job.marks.long_seam.has(cell) { parts.push("long seam") }
  if job.marks.doubtful.has(cell) { parts.push("doubtful") }
  parts.join(" · ")
}

view Toolbar() {
  is_idle = painting.tool == :inspect

  <div class="row">
    <div class="segmented" role="group" aria-label="Tool">
      for tool in Tool.all {
        <button aria-pressed={painting.tool == tool} on.click={painting.pick_tool(tool)}>
          if tool == :inspect {
            <Icon name={icons.mouse_pointer_2}/>
          } else {
            <i data-tool={tool.name}></i>
          }
          {tool_label(tool)}
        </button>
      }
    </div>
    <div class="segmented" role="group" aria-label="Shape">
      for shape in Shape.all {
        <button
          aria-label={shape_label(shape)}
          data-tip={shape_label(shape)}
          aria-pressed={painting.shape == shape and not is_idle}
          disabled={is_idle}
          on.click={painting.pick_shape(shape)}
        >
          match shape {
            :fine => <Icon name={icons.pencil}/>
            :broad => <Icon name={icons.paintbrush}/>
            :box => <Icon name={icons.square_dashed}/>
            :ring => <Icon name={icons.move_vertical}/>
          }
        </button>
      }
    </div>
    <button
      class="ghost"
      aria-pressed={painting.is_erasing}
      disabled={is_idle}
      on.click={painting.toggle_eraser()}
    >
      <Icon name={icons.eraser}/>"Erase"
    </button>
    <button
      class="ghost"
      data-tip="Paints every loss of {store.dig.company.threshold}% or more, and missing readings that aren't on a weld or a long seam"
      on.click={commands.auto_paint()}
    >
      <Icon name={icons.wand_sparkles}/>"Auto-paint"
    </button>
    <div class="end">
      <button
        class="ghost icon"
        aria-label="Undo"
        data-tip="Undo"
        disabled={not store.can_undo}
        on.click={commands.run(:undo)}
      >
        <Icon name={icons.undo_2}/>
      </button>
      <button
        class="ghost icon"
        aria-label="Redo"
        data-tip="Redo"
        disabled={not store.can_redo}
        on.click={commands.run(:redo)}
      >
        <Icon name={icons.redo_2}/>
      </button>
    </div>
  </div>
}
