// The sheet that goes to engineering review.
import icons { Icon }
import locale
import ../rules/spacing { Distance }
import ../rules/lengths
import ../rules/pressures
import ../rules/verdicts
import ../rules/wording
import ../state/commands
import ../state/store
import ./lowest_pressures { LowestPressures }
import ./map { Legend, PatchMap }
import ./profile { Profile, ProfileKey }
import ./review_points { ReviewPoints }
import ./tables { GroupTable, SleeveTable }

pub view SheetScreen() {
  <div class="desk">
    <DetailsForm/>
    <Sheet/>
  </div>
}

view DetailsForm() {
  details = store.dig.details

  <aside class="stack" aria-label="The sheet's details">
    <label>
      "Dig"
      <input value={details.title} on.change={store.change(job => job.details.title = value)}/>
    </label>
    <label>
      "Distances are from"
      <input
        value={details.reference}
        on.change={store.change(job => job.details.reference = value)}
      />
    </label>
    <label>
      "Prepared by"
      <input value={details.author} on.change={store.change(job => job.details.author = value)}/>
    </label>
    <label>
      "Notes for the reviewer"
      <textarea
        value={details.notes}
        on.change={store.change(job => job.details.notes = value)}
      ></textarea>
    </label>
    <button class="primary" on.click={commands.run(:print)}>
      <Icon name={icons.printer}/>"Print or save as PDF"
    </button>
  </aside>
}

view Sheet() {
  var today = locale.local_date(Clock.now())
  (job, found) = (store.dig, store.found)

  <article class="sheet light">
    <header>
      <div><small>"Corrosion review sheet"</small><h2>{job.details.name()}</h2></div>
      <p class="stamp">
        "For engineering review" if @today is some(day) { <small>"{day}"</small> }
      </p>
    </header>
    <Totals/>
    <LowestPressures/>
    <div class="map-box"><PatchMap job={job} found={found}/></div>
    <Legend job={job}/>
    <section><h3>"Points for review"</h3><ReviewPoints/></section>
    <section><h3>"Basis"</h3><Basis/><Method/></section>
    <section><h3>"Groups"</h3><GroupTable has_controls={false}/></section>
    <section><h3>"Proposed sleeves"</h3><SleeveTable/></section>
    if not found.features.is_empty() {
      <section>
        <h3>"Depth profiles"</h3>
        for feature in found.features { <Profile feature={feature} job={job}/> }
        <ProfileKey is_rated={job.can_be_rated()}/>
      </section>
    }
    if not job.details.notes.is_blank() {
      <section><h3>"Notes"</h3><p class="notes">{job.details.notes}</p></section>
    }
    <SignOff/>
  </article>
}

view Totals() {
  (found, unit) = (store.found, store.dig.pipe.unit)
  selected = found.features.filter(feature => feature.is_selected)
  covered = selected.count(feature => feature.repair is :sleeve(_))
  thinnest = store.dig.grid.thinnest()

  <dl class="totals">
    <div><dt>"Groups"</dt><dd>"{found.features.size}"</dd></div>
    <div>
      <dt>"Selected groups covered"</dt>
      <dd class.danger={covered < selected.size}>"{covered} of {selected.size}"</dd>
    </div>
    <div><dt>"Sleeves"</dt><dd>"{found.sleeves.size}"</dd></div>
    <div>
      <dt>"Thinnest reading taken"</dt><dd>{thinnest.map(it => unit.show(it)) else "None"}</dd>
    </div>
  </dl>
}

fn distance(rule: Distance) -> Text {
  pipe = store.dig.pipe
  length = pipe.unit.show(rule.length(pipe))
  if rule is :walls(_) { "{rule.write()} ({length})" } else { length }
}

view Basis() {
  job = store.dig
  (pipe, unit, spacing, rules) = (job.pipe, job.pipe.unit, job.company.spacing, job.company.sleeves)
  reference = if job.details.reference.is_blank() { "Not given" } else { job.details.reference }

  <dl class="basis">
    <Fact name="Pipe">"{unit.show(pipe.diameter)} diameter, {unit.show(pipe.wall)} wall"</Fact>
    <Fact name="Readings">{wording.grid_size(job.grid.value)}</Fact>
    if job.kind == :pit_depth {
      <Fact name="The readings are">"Pit depths, taken from the nominal wall"</Fact>
    }
    <Fact name="Grid">
      "{unit.show_span(pipe.span(0, job.grid.columns - 1))}, in {unit.show(pipe.pitch)} columns"
    </Fact>
    <Fact name="Reference point">{reference}</Fact>
    <Fact name="Interaction">
      "{distance(spacing.along)} along, {distance(spacing.around)} around"
    </Fact>
    <Fact name="Counts as thin">"{job.company.threshold}% loss or more"</Fact>
    <Fact name="Sleeve margin">{unit.show(rules.margin)}</Fact>
    <Fact name="Weld clearance">{unit.show(rules.clearance)}</Fact>
    <Fact name="Stock">"{rules.stock.map(it => lengths.write(it)).join(", ")} {unit.symbol}"</Fact>
    <Fact name="Yield strength">{pressure_setting(job.yield_strength)}</Fact>
    <Fact name="Operating pressure">{pressure_setting(job.operating_pressure)}</Fact>
    <Fact name="Safety factor">{lengths.write(job.company.safety_factor)}</Fact>
  </dl>
}

fn pressure_setting(amount: pressures.Pressure?) -> Text {
  amount.map(it => pressures.show(it, store.dig.pipe.unit)) else "Not given"
}

view Method() {
  unit = store.dig.pipe.unit
  flow_margin = pressures.show(pressures.scale(unit).flow_margin, unit)

  <p class="method">
    "Safe pressures are by ASME B31G's effective-area method, with a flow stress of the yield plus {flow_margin}. "
    "Each is the lowest failure pressure of any run of neighboring profile columns that have trusted readings, divided by the safety factor and rounded down. "
    "A group fails if that's below the operating pressure, or if its loss is {verdicts.severe_loss}% or more, where the method stops. "
    "Otherwise it's unproven if it has a doubt: {wording.every_doubt}. "
    "For merging, all the unpainted thin, missing and doubtful cells are tried together, and unread long seam cells one at a time on top of those. So a pass doesn't allow for several unread seam cells all being corroded."
  </p>
}

view Fact(name: Str, children: view()) {
  <div><dt>{name}</dt><dd>children()</dd></div>
}

view SignOff() {
  <footer>
    <p>
      "Clock positions are as seen looking downstream. ≤ and ≥ mark a figure that a missing or doubtful reading, or another doubt, could make worse. "
      "This sheet covers only blunt metal loss under internal pressure, and approves no repair."
    </p>
    <dl class="signatures">
      <Fact name="Prepared">{store.dig.details.author}</Fact>
      <Fact name="Reviewed"/>
      <Fact name="Date"/>
    </dl>
  </footer>
}
