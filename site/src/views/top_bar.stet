import ../state/store

pub view TopBar() {
  <header class="top-bar">
    <img src="/icon.svg" alt="" width="32" height="32"/>
    <hgroup>
      <h1>"Pipe Corrosion Patch Map"</h1>
      <p>{store.dig.details.name()}</p>
    </hgroup>
  </header>
}
