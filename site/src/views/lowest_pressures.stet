// The two totals of safe pressure, for the screen and the sheet.
import ../rules/verdicts { Figure }
import ../rules/wording
import ../state/store

pub view LowestPressures() {
  if store.dig.can_be_rated() {
    <dl class="lowest">
      <Total name="Lowest safe pressure, all groups" figure={store.found.lowest_of_all()}/>
      <Total name="Lowest that no sleeve covers" figure={store.found.lowest_uncovered()}/>
    </dl>
  } else {
    <p class="not-assessed muted">
      "Safe pressures aren't assessed until both the yield strength and the operating pressure are entered."
    </p>
  }
}

view Total(name: Str, figure: Figure?) {
  <div>
    <dt>{name}</dt>
    <dd>{figure.map(it => wording.pressure(it, store.dig.pipe.unit)) else "None"}</dd>
  </div>
}
