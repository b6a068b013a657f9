// The job, which is saved in the browser. Every change goes through `change`, so it can be undone.
import storage
import extra/undo
import ../rules/assessment
import ../rules/example
import ../rules/job { Job }

var history = undo.History<Job>.new(max_steps: 100)

// Without clearing the history, Undo would erase what another tab had done.
live saved = storage.slot("job", example.dig(), on.outside_change: @history.clear())

pub live dig = @saved.value
pub live found = assessment.assess(@dig)
pub live can_undo = @history.can_undo()
pub live can_redo = @history.can_redo()
pub live is_unreadable = @saved.is_unreadable

pub fn change<E>(make_change: fn(edit Job) fails E) {
  var next = copy @dig
  make_change(edit next)
  if next == @dig { return }
  @history.record(@dig)
  @saved.set(next)
}

pub fn select(feature: assessment.Feature, is_selected: Bool) {
  change(job => job.marks.select(feature.cells, is_selected))
}

pub fn step_back() {
  var next = copy @dig
  if @history.undo(edit next) { @saved.set(next) }
}

pub fn step_forward() {
  var next = copy @dig
  if @history.redo(edit next) { @saved.set(next) }
}
