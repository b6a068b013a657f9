import icons { Icon }
import uploads
import widgets/menus
import widgets/tabs
import ../state/commands { Screen }
import ../state/files
import ../state/store
import ./help { Help }

pub view TopBar() {
  <header class="top-bar">
    <img src="/icon.svg" alt="" width="32" height="32"/>
    <hgroup>
      <h1>"Pipe Corrosion Patch Map"</h1>
      <p>{store.dig.details.name()}</p>
    </hgroup>
    <tabs.Tabs
      id="screens"
      aria-label="Screens"
      items={Screen.all}
      selected={commands.screen}
      on.select={commands.show(value)}
    >
      view label(screen) { {screen.label} }
    </tabs.Tabs>
    <Actions/>
  </header>
}

view Actions() {
  var shows_help = false

  <div class="row end">
    <uploads.FileButton
      class="ghost"
      accept=".json"
      multiple={false}
      on.files={for file in value { files.open_job(file) }}
    >
      "Open job"
    </uploads.FileButton>
    <button class="ghost" on.click={files.save_job()}>"Save job"</button>
    <menus.Menu class="ghost icon" aria-label="More">
      view label() { <Icon name={icons.ellipsis}/> }
      <menus.MenuItem on.click={files.save_profiles()}>"Download profiles as CSV"</menus.MenuItem>
      <menus.MenuItem on.click={files.open_example()}>"Open the example"</menus.MenuItem>
      <menus.MenuItem on.click={@shows_help = true}>"How it works"</menus.MenuItem>
    </menus.Menu>
    <button class="primary" on.click={commands.offer_readings("")}>
      <Icon name={icons.clipboard_paste}/>"Paste readings"
    </button>
  </div>
  if @shows_help { <Help on.close={@shows_help = false}/> }
}
