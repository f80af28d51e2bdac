// The case that's open, which is saved in the browser, and what follows from it.
import storage
import extra/undo as undoing
import widgets/toasts
import ../rules/case_files { read_kept_case }
import ../rules/cases { Case }
import ../rules/examples { Example }
import ../rules/orders { Order }
import ../rules/search

const storage_key = "case"

var history = undoing.History<Case>.new()

// After another tab has changed the case, an Undo here would erase its work.
live saved = storage.slot(
  storage_key,
  Example.burst_pipe.case(),
  from_text: read_kept_case,
  on.outside_change: @history.clear(),
)

pub live case = @saved.value
pub live order = @case.order()
pub live trial = search.try_current_order(@case)
pub live searched = search.Search(@case)
pub live trials = @searched.trials

pub live is_unreadable = @saved.is_unreadable
pub live is_stored = not @saved.has_failed
pub live can_undo = @history.can_undo()
pub live can_redo = @history.can_redo()

// What the browser has saved, even if it can't be read as a case.
pub fn kept_text() -> Text? { Storage.get(:local, storage_key) }

// A tab that was asleep misses what the others save. A change to the case that it was showing would
// erase their work, and the newest may be another case altogether, so the person has to look again.
fn was_up_to_date() -> Bool {
  shown = copy @case
  @saved.read_again()
  if @case == shown { return true }
  toasts.show(
    "The case was changed in another tab, so your last change was not made. This is the newest.",
    kind: :warning,
    duration: 0s,
  )
  false
}

// Returns false if the change wasn't made.
pub fn change(make_change: fn(edit Case)) -> ignorable Bool {
  if not was_up_to_date() { return false }
  var changed = copy @case
  @history.change(edit changed, make_change)
  @saved.set(changed)
  true
}

pub fn reorder(wanted: Order) {
  if wanted != @order { change(it => it.arrangement = copy wanted) }
}

pub fn undo() {
  if not was_up_to_date() { return }
  var earlier = copy @case
  if @history.undo(edit earlier) { @saved.set(earlier) }
}

pub fn redo() {
  if not was_up_to_date() { return }
  var later = copy @case
  if @history.redo(edit later) { @saved.set(later) }
}
