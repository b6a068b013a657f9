// The screen where the work is done.
import ../rules/assessment { Feature }
import ../rules/wording
import ../state/commands
import ../state/painting
import ../state/store
import ./editor { Editor }
import ./lowest_pressures { LowestPressures }
import ./profile { Profile, ProfileKey }
import ./review_points { ReviewPoints }
import ./settings { Settings }
import ./tables { GroupTable, SleeveTable }

pub view Workspace() {
  <div class="workspace">
    <div class="work">
      <Editor/>
      if painting.current is some(feature) { <CurrentGroup feature={feature}/> }
      <section>
        <header>
          <h2>"Groups " <small>"Tick the ones to sleeve."</small></h2>
          <button disabled={not store.dig.can_be_rated()} on.click={commands.tick_by_verdict()}>
            "Tick all that don't pass"
          </button>
        </header>
        <LowestPressures/>
        <GroupTable has_controls={true}/>
      </section>
      <section>
        <h2>"Proposed sleeves"</h2>
        <SleeveTable/>
      </section>
      <section>
        <h2>"Points for review"</h2>
        <ReviewPoints/>
      </section>
    </div>
    <Settings/>
  </div>
}

view CurrentGroup(feature: Feature) {
  <section>
    <header>
      <h2>"Depth profile " <small>"The thinnest reading in each column of the group."</small></h2>
      <label>
        <input
          type="checkbox"
          role="switch"
          checked={feature.is_selected}
          on.change={store.select(feature, checked)}
        />
        "Cover {feature.name()} with a sleeve"
      </label>
    </header>
    if feature.repair is :unmet(reason) {
      <p class="alert danger">{wording.shortfall(reason, store.found, store.dig.pipe.unit)}</p>
    }
    <Profile feature={feature} job={store.dig}/>
    <ProfileKey is_rated={store.dig.can_be_rated()}/>
  </section>
}
