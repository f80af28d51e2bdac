// The case that's open, which is saved in the browser, and what follows from it.
import storage
import extra/undo as undoing
import ../rules/case_files { read_kept_case }
import ../rules/cases { Case }
import ../rules/examples { Example }
import ../rules/orders { Order }
import ../rules/search

var history = undoing.History<Case>.new()

// After another tab has changed the case, an Undo here would erase its work.
live saved = storage.slot(
  "case",
  Example.burst_pipe.case(),
  from_text: read_kept_case,
  on.outside_change: @history.clear(),
)

pub live case = @saved.value
pub live order = @case.order()
pub live trial = search.try_current_order(@case)
pub live searched = search.Search(@case)
pub live trials = @searched.trials

pub live is_unreadable = @saved.is_unreadable
pub live can_undo = @history.can_undo()
pub live can_redo = @history.can_redo()

pub fn change(make_change: fn(edit Case)) {
  var changed = copy @case
  @history.change(edit changed, make_change)
  @saved.set(changed)
}

pub fn reorder(wanted: Order) {
  if wanted != @order { change(it => it.arrangement = copy wanted) }
}

pub fn undo() {
  var earlier = copy @case
  if @history.undo(edit earlier) { @saved.set(earlier) }
}

pub fn redo() {
  var later = copy @case
  if @history.redo(edit later) { @saved.set(later) }
}
