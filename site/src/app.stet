import browser
import widgets/dialog
import widgets/shortcuts
import widgets/tabs
import widgets/toasts
import widgets/tooltips
import ./state/commands
import ./state/store
import ./views/paste_dialog { PasteDialog }
import ./views/sheet { SheetScreen }
import ./views/top_bar { TopBar }
import ./views/workspace { Workspace }

fn take_paste(event: TextEvent) {
  if event.in_text_field or commands.pasted is not none { return }

  // The dialog's field is about to take the focus, and mustn't get the text a second time.
  event.prevent_default()
  commands.offer_readings(event.text)
}

fn end_entry() {
  if document.active_element?.as<HTMLElement>() is some(focused) { focused.blur() }
}

// A field is saved when the focus leaves it, and leaving the page doesn't count as that.
fn end_entries_on_leaving() {
  window.on_beforeunload(_ => end_entry())
  window.on_pagehide(_ => end_entry())
}

// The browser has one history for all the fields, so its own undo could change any of them, and
// would leave the job as it was.
fn block_browser_undo() {
  window.on_beforeinput(event => {
    if event.input_type is "historyUndo" | "historyRedo" { event.prevent_default() }
  })
}

view Page() {
  var listener = shortcuts.Listener()

  <div
    on.mount={
      end_entries_on_leaving()
      block_browser_undo()
    }
    on.keydown={if @listener.press(event, commands.all) is some(chosen) { commands.run(chosen) }}
    on.paste={take_paste(event)}
  >
    <TopBar/>
    <main id="page" tabindex="-1">
      if store.is_unreadable {
        <p class="alert danger" role="alert">
          "The job that this browser saved can't be read, so this is the example."
        </p>
      }
      <tabs.Panel id="screens">
        match commands.screen {
          :map => <Workspace/>
          :sheet => <SheetScreen/>
        }
      </tabs.Panel>
    </main>
    if commands.pasted is some(text) {
      <PasteDialog pasted={text} on.close={commands.close_readings()}/>
    }
    <dialog.ConfirmDialog/>
    <toasts.ToastList/>
    <tooltips.Tooltips/>
  </div>
}
