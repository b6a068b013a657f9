// Moves jobs and profiles in and out of the browser.
import browser
import json
import widgets/dialog
import widgets/toasts
import ../rules/example
import ../rules/exporting
import ../rules/job { Job }
import ./store

pub const replacing_warning =
  "This replaces the open job. To keep a copy of that, use Save job first."

pub fn save_job() {
  Files.download(File([json.encode(store.dig)], "{store.dig.details.name()}.json"))
}

pub fn save_profiles() {
  text = exporting.profiles_csv(store.found.features, store.dig.pipe)
  Files.download(File([text], "{store.dig.details.name()} profiles.csv"))
}

pub action open_job(file: File) {
  restart if running

  if await Files.read_text(file) is some(text) and json.try_decode<Job>(text) is some(opened) {
    await switch_to(opened)
  } else {
    toasts.show(
      "That isn't a job that this page saved. For a grid, use Paste readings.",
      kind: :error,
    )
  }
}

pub action open_example() {
  skip if running

  await switch_to(example.dig())
}

// The browser keeps only one job, and Undo doesn't outlast the tab.
fn may_replace_with(opened: Job) -> Bool {
  if store.dig == example.dig() { return true }
  await dialog.confirm(
    "Open “{opened.details.name()}”?",
    detail: replacing_warning,
    accept: "Replace it",
  )
}

fn switch_to(opened: Job) {
  if opened == store.dig { return toasts.show("That job is open already.") }
  if not await may_replace_with(opened) { return }
  store.change(job => job = opened)
  toasts.show("Opened “{opened.details.name()}”. Undo brings back the last job.")
}
