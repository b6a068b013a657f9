import icons { Icon }
import widgets/tabs
import ../state/commands { Screen }
import ../state/store

pub view TopBar() {
  <header class="top-bar">
    <img src="/icon.svg" alt="" width="32" height="32"/>
    <hgroup>
      <h1>"Pipe Corrosion Patch Map"</h1>
      <p>{store.dig.details.name()}</p>
    </hgroup>
    <tabs.Tabs
      id="screens"
      aria-label="Screens"
      items={Screen.all}
      selected={commands.screen}
      on.select={commands.show(value)}
    >
      view label(screen) { {screen.label} }
    </tabs.Tabs>
    <button class="primary end" on.click={commands.offer_readings("")}>
      <Icon name={icons.clipboard_paste}/>"Paste readings"
    </button>
  </header>
}
