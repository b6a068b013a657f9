// The screen where the work is done.
import ../state/painting
import ../state/store
import ./editor { Editor }
import ./profile { Profile, ProfileKey }
import ./settings { Settings }
import ./tables { GroupTable, SleeveTable }

pub view Workspace() {
  <div class="workspace">
    <div class="work">
      <Editor/>
      if painting.current is some(feature) {
        <section>
          <h2>
            "Depth profile " <small>"The thinnest reading in each column of the group."</small>
          </h2>
          <Profile feature={feature} job={store.dig}/>
          <ProfileKey/>
        </section>
      }
      <section>
        <h2>"Groups " <small>"Tick the ones to sleeve."</small></h2>
        <GroupTable has_controls={true}/>
      </section>
      <section>
        <h2>"Proposed sleeves"</h2>
        <SleeveTable/>
      </section>
    </div>
    <Settings/>
  </div>
}
