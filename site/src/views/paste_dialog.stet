// Starts a dig from pasted readings, or gives this one new readings.
import uploads
import widgets/dialog
import widgets/toasts
import ../rules/entries
import ../rules/grid { Grid }
import ../rules/job { ReadingKind }
import ../rules/lengths { Unit }
import ../rules/pasting { Arrangement, Meaning }
import ../rules/pipe { Pipe }
import ../rules/wording
import ../state/commands
import ../state/files
import ../state/painting
import ../state/store
import ./map { Thumbnail }

// The pipe's fields, as they're typed.
data Draft {
  unit: Unit,
  diameter: Text = "",
  wall: Text = "",
  pitch: Text = "",
  origin: Text = "0",
}

type Outcome = ready(Pipe, Grid) | problem(Text)

fn Draft.of(pipe: Pipe) -> Draft {
  Draft {
    unit: pipe.unit,
    diameter: lengths.write(pipe.diameter),
    wall: lengths.write(pipe.wall),
    pitch: lengths.write(pipe.pitch),
    origin: lengths.write(pipe.origin),
  }
}

fn ask_for(wanted: Str) -> Outcome { :problem("Enter {wanted}, {entries.precision}.") }

fn ask_for_wall() -> Outcome { ask_for("a nominal wall above 0") }

fn read_form(text: Str, arrangement: Arrangement, kind: ReadingKind, draft: Draft) -> Outcome {
  typed_wall = entries.positive_length(draft.wall)
  meaning: Meaning = match kind {
    :wall_thickness => :thickness
    :pit_depth => :depth(typed_wall else return ask_for_wall())
  }

  grid = pasting.read(text, arrangement, meaning) catch error { return :problem(error.explain()) }
  diameter =
    entries.positive_length(draft.diameter) else return ask_for("an outside diameter above 0")
  wall = typed_wall else return ask_for_wall()
  pitch = entries.positive_length(draft.pitch) else return ask_for("a column length above 0")
  origin = lengths.read(draft.origin) else return ask_for("a number for where the grid starts")
  :ready(Pipe { unit: draft.unit, diameter, wall, pitch, origin }, grid)
}

pub view PasteDialog(pasted: Str, on.close) {
  var text: Text = pasted
  var arrangement = Arrangement {}
  var kind = store.dig.kind
  var draft = Draft.of(store.dig.pipe)
  var is_same_dig = false
  live outcome = read_form(@text, @arrangement, @kind, @draft)
  live can_be_same_dig = @outcome is :ready(pipe, grid)
    and pipe.unit == store.dig.pipe.unit
    and (grid.rows, grid.columns) == (store.dig.grid.rows, store.dig.grid.columns)

  fn submit() {
    :ready(pipe, grid) = @outcome else return
    if @is_same_dig and @can_be_same_dig {
      store.change(job => (job.pipe, job.grid, job.kind) = (pipe, Frozen.of(grid), @kind))
    } else {
      store.change(job => job = job.next(pipe, grid, @kind))
      painting.pick_tool(:corrosion)
      commands.show(:map)
    }

    on.close()
  }

  action load(file: File) {
    restart if running

    @text = await Files.read_text(file)
      else return toasts.show("That file isn't plain text. Save it as CSV.", kind: :error)
  }

  <dialog.AlertDialog class="paste" aria-label="New readings" on.close={on.close()}>
    <form on.submit={submit()}>
      <h2>"New readings"</h2>
      <p class="muted">
        "Each line runs downstream. The first starts at 12:00, and the rest go evenly all the way round, clockwise as you look downstream. Write - for a missing reading. In a spreadsheet or a CSV file with more than one column, it can be blank."
      </p>
      <fieldset class="row">
        <legend>"The values are"</legend>
        for choice in ReadingKind.all {
          <label>
            <input type="radio" name="kind" checked={@kind == choice} on.change={@kind = choice}/>
            {choice.label}
          </label>
        }
      </fieldset>
      <uploads.DropZone on.files={for file in value { load(file) }}>
        <textarea
          aria-label="Readings"
          autofocus
          wrap="off"
          spellcheck="false"
          placeholder="Paste from a spreadsheet, or drop a CSV file"
          value={edit @text}
        ></textarea>
      </uploads.DropZone>
      <div class="row">
        <label>
          <input type="checkbox" checked={edit @arrangement.has_heading}/>"Skip a heading line"
        </label>
        <label>
          <input type="checkbox" checked={edit @arrangement.has_labels}/>"Skip a label on each line"
        </label>
        <label>
          <input type="checkbox" checked={edit @arrangement.is_turned}/>
          "My lines run around the pipe"
        </label>
      </div>
      <Dimensions draft={edit @draft}/>
      <Preview outcome={@outcome} kind={@kind} is_blank={@text.is_blank()}/>
      if @can_be_same_dig {
        <label>
          <input type="checkbox" checked={edit @is_same_dig}/>"It's the same dig, so keep the paint"
        </label>
      }
      <small class="muted">{files.replacing_warning}</small>
      <footer>
        <uploads.FileButton
          class="ghost"
          accept=".csv,.tsv,.txt"
          multiple={false}
          on.files={for file in value { load(file) }}
        >
          "Choose a file"
        </uploads.FileButton>
        <button type="button" on.click={on.close()}>"Cancel"</button>
        <button class="primary" disabled={@outcome is :problem(_)}>"Use these readings"</button>
      </footer>
    </form>
  </dialog.AlertDialog>
}

view Dimensions(edit draft: Draft) {
  <div class="dimensions">
    <label>
      "Unit"
      // The numbers would mean something else in the other unit, so they're cleared.
      <select value={@draft.unit} on.change={@draft = Draft { unit: value }}>
        for unit in Unit.all { <option value={unit.name}>{unit.name}</option> }
      </select>
    </label>
    <label>"Outside diameter" <input inputmode="decimal" value={edit @draft.diameter}/></label>
    <label>"Nominal wall" <input inputmode="decimal" value={edit @draft.wall}/></label>
    <label>"Column length" <input inputmode="decimal" value={edit @draft.pitch}/></label>
    <label>"Grid starts at" <input value={edit @draft.origin}/></label>
  </div>
  if @draft.unit != store.dig.pipe.unit {
    <p class="alert warning">
      "In another unit, the interaction distances, safety factor and sleeve rules start over."
    </p>
  }
}

view Preview(outcome: Outcome, kind: ReadingKind, is_blank: Bool) {
  <div class="preview" role="status">
    match outcome {
      :problem(message) => <p class={if is_blank { "muted" } else { "danger" }}>
        {message}
      </p>
      :ready(pipe, grid) => {
        <Thumbnail grid={grid} pipe={pipe}/>
        <p>{wording.grid_size(grid)}</p>
        if kind == :pit_depth {
          if wording.deepest_pit(grid, pipe) is some(message) { <p>{message}</p> }
          if grid.missing_count() > 0 {
            <p class="warning">
              "An empty cell is a missing reading, and isn't taken for sound wall. Write 0 wherever the crew found no pit."
            </p>
          }
        }
        if pipe.is_too_narrow() { <p class="warning">{wording.narrow_pipe(pipe)}</p> }
        if pipe.odd_median(grid) is some(median) {
          <p class="warning">{wording.odd_median(median, pipe)}</p>
        }
      }
    }
  </div>
}
