import icons { Icon }
import ../state/commands
import ../state/store

pub view TopBar() {
  <header class="top-bar">
    <img src="/icon.svg" alt="" width="32" height="32"/>
    <hgroup>
      <h1>"Pipe Corrosion Patch Map"</h1>
      <p>{store.dig.details.name()}</p>
    </hgroup>
    <button class="primary end" on.click={commands.offer_readings("")}>
      <Icon name={icons.clipboard_paste}/>"Paste readings"
    </button>
  </header>
}
