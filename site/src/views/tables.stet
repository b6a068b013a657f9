// The lists of groups and of sleeves.
import fields
import extra/data_table { column }
import ../rules/assessment { Feature, sleeve_name }
import ../rules/grid
import ../rules/lengths { Span }
import ../rules/wording
import ../state/painting
import ../state/store

const one_page = data_table.Query { page_size: grid.max_cells }

// What the groups sort by. One whose wall is unknown sorts with the thinnest, and one with no safe
// pressure with the weakest.
data GroupRow {
  number: Int,
  name: Text,
  start: Int,
  length: Int,
  top: Int,
  patches: Int,
  thinnest: Int,
  pressure: Int,
  verdict: Int,
}

pub GroupRow is fields.Fields

fn row_of(feature: Feature) -> GroupRow {
  GroupRow {
    number: feature.number,
    name: feature.name(),
    start: feature.span.start,
    length: feature.span.length(),
    top: feature.footprint.arc.top,
    patches: feature.patches,
    thinnest: feature.measure.worst() else 0,
    pressure: feature.rating?.limit?.pressure else -1,
    verdict: feature.rating.map(it => Int(it.verdict())) else 0,
  }
}

pub view GroupTable(has_controls: Bool) {
  live columns = [
    column("name", "Group", sortable: false),
    column("start", "Position"),
    column("length", "Length"),
    column("top", "Clock"),
    column("patches", "Patches"),
    column("thinnest", "Thinnest"),
    column("loss", "Loss", numeric: true, has_data: false),
    column("pressure", "Safe pressure"),
    column("verdict", "Verdict"),
    column("repair", "Sleeve", has_data: false),
  ]
    .filter(it => store.dig.can_be_rated() or it.field is not "pressure" | "verdict")
    .map(it => data_table.Column { ..it, sortable: it.sortable and has_controls })
  live table = data_table.table(
    store.found.features.map(row_of),
    row => "{row.number}",
    @columns,
    if has_controls { none } else { one_page },
  )

  <data_table.Table
    table={@table}
    label="Groups"
    class="groups"
    empty="There are no groups yet. Paint some corrosion, or try Auto-paint."
  >
    view cell(row, field) {
      feature = store.found.features.get(row.number - 1) else return
      if has_controls and field == "name" {
        <button
          class="link"
          aria-current={painting.current?.number == row.number}
          on.click={painting.inspect(feature.cells[0])}
        >
          {feature.name()}
        </button>
      } else if has_controls and field == "repair" {
        <label class="choice">
          <input
            type="checkbox"
            aria-label="Sleeve {feature.name()}"
            checked={feature.is_selected}
            on.change={store.select(feature, checked)}
          />
          <GroupCell feature={feature} field={field}/>
        </label>
      } else {
        <GroupCell feature={feature} field={field}/>
      }
    }
  </data_table.Table>
  if @table.page_count > 1 { <data_table.Footer table={@table}/> }
}

view GroupCell(feature: Feature, field: Str) {
  pipe = store.dig.pipe
  measure = feature.measure

  match field {
    "name" => "{feature.name()}"
    "start" => "{pipe.unit.show_span(feature.span)}"
    "length" => "{pipe.unit.show(feature.span.length())}"
    "top" => "{wording.clock_range(feature.footprint.arc)}"
    "patches" => "{feature.patches}"
    "thinnest" => {
      {wording.thickness(measure.wall, pipe.unit)}
      if measure.thinner_doubtful is some(reading) {
        <small>" ({pipe.unit.show(reading)} doubtful)"</small>
      }
    }
    "loss" => {
      {wording.loss(measure.wall, pipe)}
      if measure.thinner_doubtful is some(reading) {
        <small>" ({pipe.loss_percent(reading)}%)"</small>
      }
    }
    "pressure" => if feature.rating is some(rating) { {wording.safe_pressure(rating, pipe.unit)} }
    "verdict" => if feature.rating?.verdict() is some(verdict) {
      <span class="verdict" class.danger={verdict == :failed} class.warning={verdict == :unproven}>
        {verdict.label}
      </span>
    }
    else => <span
      class="badge"
      class.primary={feature.repair is :sleeve(_)}
      class.danger={feature.repair is :unmet(_)}
    >
      {wording.repair(feature)}
    </span>
  }
}

data SleeveRow { name: Text, stock: Text, position: Text, covers: Text, margins: Text, weld: Text }
pub SleeveRow is fields.Fields

fn sleeve_row(at: Size) -> SleeveRow {
  (sleeve, unit) = (store.found.sleeves[at], store.dig.pipe.unit)
  under = store.found.features_under(at)
  upstream =
    under.map(it => it.span.start - sleeve.start).min() else panic("a sleeve covers a group")
  downstream = under.map(it => sleeve.end - it.span.end).min() else panic("a sleeve covers a group")
  to_weld = store.found.welds.map(weld => min(gap(sleeve.start, weld), gap(sleeve.end, weld))).min()
  SleeveRow {
    name: sleeve_name(at),
    stock: unit.show(sleeve.length()),
    position: unit.show_span(sleeve),
    covers: under.map(feature => feature.name()).join(", "),
    margins: "{lengths.write(upstream)} / {unit.show(downstream)}",
    weld: to_weld.map(distance => unit.show(distance)) else "None painted",
  }
}

fn gap(position: Int, span: Span) -> Int { max(span.start - position, position - span.end) }

pub view SleeveTable() {
  live columns = [
    column("name", "Sleeve", sortable: false),
    column("stock", "Stock", sortable: false, numeric: true),
    column("position", "Position", sortable: false, numeric: true),
    column("covers", "Covers", sortable: false, cell_class: "wrap"),
    column("margins", "Margin up / down", sortable: false, numeric: true),
    column("weld", "End to weld", sortable: false, numeric: true),
  ]
  live rows = List.filled_by(store.found.sleeves.size, at => sleeve_row(at))
  live table = data_table.table(@rows, row => row.name, @columns, one_page)

  <data_table.Table
    table={@table}
    label="Sleeves"
    class="sleeves"
    empty="No sleeves are proposed."
  />
}
