// The items that are being typed. They're kept here so that a look at another screen loses nothing.
import ../rules/cases { Item }
import ../rules/item_drafts { ItemDraft }
import ./desk

pub var new_item = ItemDraft {}

// The position of the item that's being edited, and what has been typed for it.
pub var editing: (Size, ItemDraft)? = none

pub fn type_new(draft: ItemDraft) { @new_item = draft }

pub fn add(item: Item) {
  desk.change(it => it.insert_item(it.items.size, item))
  @new_item = ItemDraft {}
}

pub fn edit_at(position: Size, draft: ItemDraft) { @editing = (position, draft) }
pub fn stop_editing() { @editing = none }

pub fn save(item: Item) {
  (position, _) = @editing.take() else return
  desk.change(it => {
    _ = it.items.remove(position)
    it.insert_item(position, item)
  })
}

pub fn remove(position: Size) { desk.change(it => _ = it.items.remove(position)) }
