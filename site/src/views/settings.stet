// The panel of rules and dimensions beside the map.
import widgets/toasts
import ../rules/assessment
import ../rules/entries
import ../rules/grid { Cell }
import ../rules/lengths { PositiveLength }
import ../rules/pipe { clock }
import ../rules/pressures
import ../rules/spacing { Distance }
import ../state/painting
import ../state/store

const above_zero = "a number above 0, {entries.precision}"
const a_distance = "a length, or a multiple of the wall such as 6t, {entries.precision}"

live symbol = store.dig.pipe.unit.symbol

pub view Settings() {
  <aside class="settings" aria-label="Settings">
    <SpacingFields/>
    <PressureFields/>
    <SleeveFields/>
    <PipeFields/>
    if painting.picked is some(cell) { <ReadingField key="{cell.column} {cell.row}" cell={cell}/> }
  </aside>
}

view SpacingFields() {
  (company, pipe) = (store.dig.company, store.dig.pipe)
  (spacing, reach) = (company.spacing, assessment.reach(store.dig))

  <section>
    <h2>"Interaction distances"</h2>
    <p>"Groups merge when they're within both. Enter {@symbol}, or walls as in 6t."</p>
    <Field
      label="Along"
      text={spacing.along.write()}
      parse={Distance.read}
      wants={a_distance}
      hint="{pipe.unit.show(spacing.along.length(pipe))}, {reach.along.with_noun("column", "columns")}"
      on.enter={store.change(job => job.company.spacing.along = value)}
    />
    <Field
      label="Around"
      text={spacing.around.write()}
      parse={Distance.read}
      wants={a_distance}
      hint="{pipe.unit.show(spacing.around.length(pipe))}, {reach.around.with_noun("row", "rows")}"
      on.enter={store.change(job => job.company.spacing.around = value)}
    />
    <Field
      class="whole"
      label="Loss that counts as thin, %"
      text="{company.threshold}"
      parse={entries.threshold}
      wants="a whole number from 1 to 99"
      on.enter={store.change(job => job.company.threshold = value)}
    />
  </section>
}

view PressureFields() {
  unit = store.dig.pipe.unit
  (least, most) = pressures.yield_limits(unit)

  <section>
    <h2>"Safe pressure, {pressures.scale(unit).symbol}"</h2>
    <Field
      class="whole"
      label="Operating pressure"
      text={store.dig.operating_pressure.map(it => lengths.write(it)) else ""}
      parse={entries.pressure(_, unit)}
      wants={above_zero}
      on.enter={store.change(job => job.operating_pressure = value.amount)}
    />
    <Field
      label="Yield strength"
      text={store.dig.yield_strength.map(it => lengths.write(it)) else ""}
      parse={entries.yield_strength(_, unit)}
      wants="a number from {lengths.write(least)} to {lengths.write(most)}, {entries.precision}"
      on.enter={store.change(job => job.yield_strength = value.amount)}
    />
    <Field
      label="Safety factor"
      text={lengths.write(store.dig.company.safety_factor)}
      parse={entries.factor}
      wants="a number from 1 to 5, {entries.precision}"
      on.enter={store.change(job => job.company.safety_factor = value)}
    />
  </section>
}

view SleeveFields() {
  rules = store.dig.company.sleeves

  <section>
    <h2>"Sleeves, {@symbol}"</h2>
    <Field
      label="Margin"
      text={lengths.write(rules.margin)}
      parse={entries.length}
      wants="a number, 0 or more, {entries.precision}"
      on.enter={store.change(job => job.company.sleeves.margin = value)}
    />
    <Field
      label="Weld clearance"
      text={lengths.write(rules.clearance)}
      parse={entries.positive_length}
      wants={above_zero}
      on.enter={store.change(job => job.company.sleeves.clearance = value)}
    />
    <Field
      class="whole"
      label="Stock lengths"
      text={rules.stock.map(it => lengths.write(it)).join(", ")}
      parse={entries.stock}
      wants="up to {entries.max_stock} lengths with spaces between them, each {entries.precision}"
      on.enter={store.change(job => job.company.sleeves.stock = value)}
    />
  </section>
}

fn enter_wall(wall: PositiveLength) {
  unit = store.dig.pipe.unit
  store.change(job => job.set_wall(wall)) catch refusal {
    refuse("Nominal wall", lengths.write(wall), match refusal {
      :under_deepest_pit(depth) => "at least {unit.show(depth)}, the depth of the deepest pit"
      :too_large => "a wall that leaves no reading over {unit.show(lengths.longest)}"
    })
  }
}

view PipeFields() {
  pipe = store.dig.pipe

  <section>
    <h2>"Pipe and grid, {@symbol}"</h2>
    <Field
      label="Outside diameter"
      text={lengths.write(pipe.diameter)}
      parse={entries.positive_length}
      wants={above_zero}
      on.enter={store.change(job => job.pipe.diameter = value)}
    />
    <Field
      label="Nominal wall"
      text={lengths.write(pipe.wall)}
      parse={entries.positive_length}
      wants={above_zero}
      on.enter={enter_wall(value)}
    />
    <Field
      label="Column length"
      text={lengths.write(pipe.pitch)}
      parse={entries.positive_length}
      wants={above_zero}
      on.enter={store.change(job => job.pipe.pitch = value)}
    />
    <Field
      label="Grid starts at"
      text={lengths.write(pipe.origin)}
      parse={lengths.read}
      wants="a number, {entries.precision}"
      on.enter={store.change(job => job.pipe.origin = value)}
    />
  </section>
}

view ReadingField(cell: Cell) {
  job = store.dig
  place = job.pipe.unit.show_span(job.pipe.column_span(cell.column))

  <section>
    <h2>"Correct a reading, {@symbol}"</h2>
    <Field
      class="whole"
      label="{place} at {clock(cell.row, job.grid.rows)}"
      text={job.grid.reading(cell).map(it => lengths.write(it)) else ""}
      parse={entries.correction}
      wants="a thickness, or nothing if it's missing"
      hint={if job.kind == :pit_depth { "Enter the wall left, and not the depth." } else { "" }}
      on.enter={store.change(it => it.set_reading(cell, value.reading))}
    />
  </section>
}

// Whatever ends an entry may take its field away too, so a refusal is shown apart from it.
fn refuse(label: Str, typed: Str, wants: Str) {
  toasts.show("{label}: “{typed}” wasn't used. Enter {wants}.", kind: :error, duration: 0s)
}

// An entry that can't be read is put back, so the field never shows a value that isn't in force.
view Field<T: Owned + Copy>(
  label: Str,
  text: Str,
  parse: fn(Str) -> T?,
  wants: Str,
  on.enter: T,
  hint: Str = "",
  ...div,
) {
  fn enter(typed: Str) {
    if parse(typed) is some(parsed) { return on.enter(parsed) }
    refuse(label, typed, wants)
  }

  <div ...>
    <label>{label} <input value={text} autocomplete="off" on.change={enter(value)}/></label>
    if not hint.is_empty() { <small class="hint muted">{hint}</small> }
  </div>
}
