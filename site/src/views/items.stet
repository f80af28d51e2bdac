// The list of damaged items, with the forms that add to it and edit it.
import fields
import icons { Icon }
import extra/data_table
import widgets/dialog
import ../rules/cases { Item }
import ../rules/item_drafts { ItemDraft }
import ../rules/money { percentage, pounds }
import ../state/desk
import ../state/item_entry
import ./item_form { ItemForm }
import ./item_name { ItemName }

data Line { position: Size, item: Item }
Line is fields.Fields

pub view Items() {
  <section class="panel">
    <h2>"Damaged items and their wear"</h2>
    if desk.case.items.is_empty() {
      <p class="muted">"Add each item at the amount that was claimed, before any deduction."</p>
    } else {
      <ItemTable/>
    }
    <ItemForm
      id="new-item"
      draft={item_entry.new_item}
      on.input={item_entry.type_new(value)}
      on.save={
        item_entry.add(value)
        Window.focus("new-item")
      }
    >
      <button class="primary"><Icon name={icons.plus}/>"Add item"</button>
    </ItemForm>
    <p class="muted">
      "If the two sides have settled an item, enter the settled figure and tick Agreed. The deductions then fall on the others."
    </p>
  </section>
  if item_entry.editing is some((position, draft)) {
    <dialog.AlertDialog aria-label="Edit item" on.close={item_entry.stop_editing()}>
      <div class="stack">
        <h2>"Edit item"</h2>
        <ItemForm
          id="edited-item"
          draft={draft}
          on.input={item_entry.edit_at(position, value)}
          on.save={item_entry.save(value)}
        >
          <button class="primary">"Save"</button>
          <button type="button" on.click={item_entry.stop_editing()}>"Cancel"</button>
        </ItemForm>
      </div>
    </dialog.AlertDialog>
  }
}

view ItemTable() {
  live lines =
    List.filled_by(desk.case.items.size, i => Line { position: i, item: desk.case.items[i] })
  live columns = [
    data_table.column("item.name", "Item", cell_class: "wrap"),
    data_table.column("item.category", "Category"),
    data_table.column("item.claimed", "Claimed"),
    data_table.column("item.wear", "Wear"),
    data_table.actions_column("Edit or remove", width: 110),
  ]
  live table = data_table.table(@lines, line => "{line.position}", @columns, is_paged: false)

  <data_table.Table table={@table} label="Damaged items">
    view cell(line, field) {
      match field {
        "item.name" => <span>
          <ItemName name={line.item.name} is_agreed={line.item.is_agreed}/>
        </span>
        "item.claimed" => <span>{pounds(line.item.claimed)}</span>
        "item.wear" => "{percentage(line.item.wear)}%"
        "actions" => <div class="row-buttons"><RowButtons line={line}/></div>
        else => "{@table.cell_text(line, field)}"
      }
    }
  </data_table.Table>
}

view RowButtons(line: Line) {
  <button
    class="ghost icon"
    aria-label="Edit {line.item.name}"
    data-tip="Edit"
    on.click={item_entry.edit_at(line.position, ItemDraft.from(line.item))}
  >
    <Icon name={icons.pencil}/>
  </button>

  // The second click of a double click would land on the row that has moved up.
  <button
    class="ghost icon"
    aria-label="Remove {line.item.name}"
    data-tip="Remove"
    on.click={if event.click_count <= 1 { item_entry.remove(line.position) }}
  >
    <Icon name={icons.trash_2}/>
  </button>
}
