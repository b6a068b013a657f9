import widgets/shortcuts
import widgets/toasts
import widgets/tooltips
import ./state/commands
import ./state/store
import ./views/top_bar { TopBar }
import ./views/workspace { Workspace }

view Page() {
  var listener = shortcuts.Listener()

  <div
    on.keydown={if @listener.press(event, commands.all) is some(chosen) { commands.run(chosen) }}
  >
    <TopBar/>
    <main>
      if store.is_unreadable {
        <p class="alert danger" role="alert">
          "The job that this browser saved can't be read, so this is the example."
        </p>
      }
      <Workspace/>
    </main>
    <toasts.ToastList/>
    <tooltips.Tooltips/>
  </div>
}
