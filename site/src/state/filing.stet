// Putting one case away and getting out another.
import browser
import router
import widgets/dialog
import widgets/toasts
import ../rules/case_files { download_name, read_case, write_case, write_kept_text }
import ../rules/cases { Case }
import ../rules/examples { Example }
import ./desk
import ./item_entry
import ./playback
import ./screens

// The case as it was last saved to a file, or opened from one.
var on_file: Case? = none

task ask_about_unsaved_work {
  run while item_entry.is_under_way or (not desk.is_stored and has_unfiled_work())

  await ask_before_leaving()
}

// While this is awaited, the browser asks before it reloads or closes the page.
pub fn ask_before_leaving() { await router.ask_before_leaving("Leave without saving?") }

pub fn save_to_file() {
  Files.download(File([write_case(desk.case)], "{download_name(desk.case)}.json"))
  @on_file = desk.case
}

pub fn save_unreadable_case() {
  kept = desk.kept_text() else return
  Files.download(File([write_kept_text(kept)], "settlement-unreadable.json"))
}

pub action open_file(file: File) {
  skip if running

  text = await Files.read_text(file)
  case = read_case(text else "") else {
    toasts.show(
      "That file isn’t a case, or is damaged, or has two limits for one category. Nothing has changed.",
      kind: :error,
    )
    return
  }

  if await may_replace_case() and replace_case(case) { @on_file = case }
}

pub action open(case: Case) {
  skip if running

  if await may_replace_case() { replace_case(case) }
}

// Undo and Redo can bring back another case too. That loses nothing but a half-typed item.
pub action retrace(direction: desk.Direction) {
  skip if running

  is_another = desk.leads_to_another_case(direction)
  if is_another and item_entry.is_under_way and not await may_replace_case() { return }
  if desk.retrace(direction) and is_another { item_entry.start_over() }
}

fn may_replace_case() -> Bool {
  if not has_unfiled_work() and not item_entry.is_under_way { return true }
  to_keep = if item_entry.is_under_way {
    "cancel, add the item that you were typing,"
  } else {
    "cancel"
  }

  await dialog.confirm(
    "Replace this case?",
    detail: "The page holds one case at a time. To keep this one, {to_keep} and save it to a file.",
    accept: "Replace",
    is_destructive: true,
  )
}

fn has_unfiled_work() -> Bool {
  facts = Case { ..desk.case, arrangement: [] }
  is_example = Example.all.any(example => example.case() == facts)
  @on_file != desk.case and facts != Case {} and not is_example
}

fn replace_case(case: Case) -> ignorable Bool {
  if not desk.replace_with(case) { return false }
  item_entry.start_over()
  playback.show_own_order()
  screens.show(if case.items.is_empty() { :facts } else { :replay })
  true
}
