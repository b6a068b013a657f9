// Moves jobs and profiles in and out of the browser.
import browser
import json
import widgets/toasts
import ../rules/example
import ../rules/exporting
import ../rules/job { Job }
import ./store

pub fn save_job() {
  Files.download(File([json.encode(store.dig)], "{store.dig.details.name()}.json"))
}

pub fn save_profiles() {
  text = exporting.profiles_csv(store.found.features, store.dig.pipe)
  Files.download(File([text], "{store.dig.details.name()} profiles.csv"))
}

pub action open_job(file: File) {
  restart if running

  if await Files.read_text(file) is some(text) and json.try_decode<Job>(text) is some(opened) {
    switch_to(opened)
  } else {
    toasts.show(
      "That isn't a job that this page saved. For a grid, use Paste readings.",
      kind: :error,
    )
  }
}

pub fn open_example() { switch_to(example.dig()) }

fn switch_to(opened: Job) {
  if opened == store.dig { return toasts.show("That job is open already.") }
  store.change(job => job = opened)
  toasts.show("Opened “{opened.details.name()}”. Undo brings back the last job.")
}
