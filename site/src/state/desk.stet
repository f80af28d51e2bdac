// The case that's open, which is saved in the browser, and what follows from it.
import storage
import extra/undo as undoing
import widgets/toasts
import ../rules/case_files { read_kept_case }
import ../rules/cases { Case }
import ../rules/departures { Departure }
import ../rules/examples { Example }
import ../rules/listed_departures { ListedDeparture, list_departures, listing_for }
import ../rules/orders { Order }
import ../rules/search

const storage_key = "case"

// Each case that's opened gets the next number, so that Undo can tell one case from another.
data Version { number: Int, case: Case }
pub type Direction = undo | redo

var history = undoing.History<Version>.new(max_steps: 1_000)
var case_number = 0

// Any of these may have put another case in this one's place.
pub var changes_by_other_tabs = 0

// After another tab has changed the case, an Undo here would erase its work.
live saved = storage.slot(
  storage_key,
  Example.burst_pipe.case(),
  from_text: read_kept_case,
  on.outside_change: {
    @history.clear()
    @changes_by_other_tabs += 1
  },
)

pub live case = @saved.value
pub live order = @case.order()
pub live trial = search.try_current_order(@case)

// The search is given this, so that making a choice doesn't run it again.
live unchosen = Case { ..@case, choice: none }

pub live searched = search.Search(@unchosen)
pub live trials = @searched.trials
pub live listed_departures = list_departures(@searched)

pub live chosen: ListedDeparture? = if @case.choice is some(choice) {
  listing_for(choice, @searched)
} else {
  none
}

pub live is_unreadable = @saved.is_unreadable
pub live is_stored = not @saved.has_failed
pub live can_undo = @history.can_undo()
pub live can_redo = @history.can_redo()

// What the browser has saved, even if it can't be read as a case.
pub fn kept_text() -> Text? { Storage.get(:local, storage_key) }

// A tab that was asleep misses what the others save. A change to the case that it was showing would
// erase their work, and the newest may be another case altogether, so the person has to look again.
fn was_up_to_date() -> Bool {
  shown = copy @case
  @saved.read_again()
  if @case == shown { return true }
  toasts.show(
    "The case was changed in another tab, so your last change was not made. This is the newest.",
    kind: :warning,
    duration: 0s,
  )
  false
}

fn current_version() -> Version { Version { number: @case_number, case: @case } }

fn keep(version: Version) {
  // Redo can clear a choice too.
  if version.number == @case_number
      and @case.choice is not none
      and not version.case.has_figures_of(@case) {
    toasts.show(
      "The items, terms or offer changed, so the departure that you chose for the letter has been cleared.",
      kind: :warning,
      duration: 12s,
    )
  }

  @case_number = version.number
  @saved.set(version.case)
}

fn record(make_change: fn(edit Version)) -> Bool {
  if not was_up_to_date() { return false }
  var changed = current_version()
  @history.change(edit changed, make_change)
  keep(changed)
  true
}

// Returns false if the change wasn't made.
pub fn change(make_change: fn(edit Case)) -> ignorable Bool {
  record(it => {
    before = copy it.case
    make_change(edit it.case)
    if not it.case.has_figures_of(before) { it.case.choice = none }
  })
}

// Returns false if the case wasn't replaced.
pub fn replace_with(case: Case) -> Bool {
  record(it => if it.case != case { it = Version { number: it.number + 1, case } })
}

pub fn reorder(wanted: Order) {
  if wanted != @order { change(it => it.arrangement = copy wanted) }
}

pub fn choose(departure: Departure?) { change(it => it.choice = departure) }

// Undoes or redoes one change, and returns false if it didn't.
pub fn retrace(direction: Direction) -> Bool {
  if not was_up_to_date() { return false }
  shown = current_version()
  keep(step(edit @history, shown, direction) else return false)
  true
}

pub fn leads_to_another_case(direction: Direction) -> Bool {
  var steps = copy @history
  step(edit steps, current_version(), direction) is some(version) and version.number != @case_number
}

fn step(
  edit steps: undoing.History<Version>,
  take version: Version,
  direction: Direction,
) -> Version? {
  has_moved = match direction {
    :undo => steps.undo(edit version)
    :redo => steps.redo(edit version)
  }

  if has_moved { version } else { none }
}
