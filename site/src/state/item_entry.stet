// The items that are being typed. They're kept here so that a look at another screen loses nothing.
import widgets/toasts
import ../rules/cases { Item }
import ../rules/item_drafts { ItemDraft }
import ./desk

pub var new_item = ItemDraft {}

// The position of the item that's being edited, and what has been typed for it.
pub var editing: (Size, ItemDraft)? = none

// A form takes its marks off whenever this goes up.
pub var fresh_starts = 0

// Whether something has been typed for an item that isn't in the case yet.
pub live is_under_way = @new_item != ItemDraft {} or @editing is not none

// An edit goes by position, so it can't outlast a change to the list.
task drop_stale_edit {
  restart on desk.case.items

  if @editing.take() is some((_, draft)) {
    toasts.show(
      "The items were changed in another tab, so your edit was not saved: {draft.in_words()}.",
      kind: :warning,
      duration: 0s,
    )
  }
}

pub fn type_new(draft: ItemDraft) { @new_item = draft }

// Leaves nothing of one case's items for the next.
pub fn start_over() {
  @new_item = ItemDraft {}
  @editing = none
  @fresh_starts += 1
}

pub fn add(item: Item) {
  if desk.change(it => it.insert_item(it.items.size, item)) { @new_item = ItemDraft {} }
}

pub fn edit_at(position: Size, draft: ItemDraft) { @editing = (position, draft) }
pub fn stop_editing() { @editing = none }

pub fn save(item: Item) {
  (position, _) = @editing else return
  is_saved = desk.change(it => {
    _ = it.items.remove(position)
    it.insert_item(position, item)
  })

  if is_saved { stop_editing() }
}

pub fn remove(position: Size) { desk.change(it => _ = it.items.remove(position)) }
