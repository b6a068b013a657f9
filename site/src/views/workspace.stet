// The screen where the work is done.
import ./editor { Editor }
import ./tables { GroupTable, SleeveTable }

pub view Workspace() {
  <div class="workspace">
    <div class="work">
      <Editor/>
      <section>
        <h2>"Groups " <small>"Tick the ones to sleeve."</small></h2>
        <GroupTable has_controls={true}/>
      </section>
      <section>
        <h2>"Proposed sleeves"</h2>
        <SleeveTable/>
      </section>
    </div>
  </div>
}
