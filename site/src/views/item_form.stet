// The form for one item, whether it's new or being edited.
import text_search
import widgets/combobox
import ../rules/cases { Item }
import ../rules/item_drafts { ItemDraft }
import ../state/desk
import ../state/item_entry

// `id` goes on the first field, and `children` are the buttons.
pub view ItemForm(
  id: HtmlName,
  draft: ItemDraft,
  children: view(),
  on.input: ItemDraft,
  on.save: Item,
) {
  // Nothing is marked as wrong until the person has tried to save it.
  var was_refused = false

  task unmark {
    restart on item_entry.fresh_starts, desk.changes_by_other_tabs

    @was_refused = false
  }

  fn submit() {
    @was_refused = draft.item() is none
    if draft.item() is some(item) { on.save(item) }
  }

  <form class="item-form" on.submit={submit()}>
    <Field
      id={id}
      label="Item"
      text={draft.name}
      problem={if @was_refused { draft.name_problem() } else { none }}
      on.type={on.input(ItemDraft { ..draft, name: value })}
    />
    <CategoryField
      text={draft.category}
      on.type={on.input(ItemDraft { ..draft, category: value })}
    />
    <Field
      inputmode="decimal"
      label="Claimed (£)"
      text={draft.claimed}
      problem={if @was_refused { draft.claimed_problem() } else { none }}
      on.type={on.input(ItemDraft { ..draft, claimed: value })}
    />
    <Field
      inputmode="decimal"
      placeholder="0"
      label="Wear (%)"
      text={draft.wear}
      problem={if @was_refused { draft.wear_problem() } else { none }}
      on.type={on.input(ItemDraft { ..draft, wear: value })}
    />
    <label class="mark">
      <input
        type="checkbox"
        checked={draft.is_agreed}
        on.change={on.input(ItemDraft { ..draft, is_agreed: checked })}
      />
      "Agreed"
    </label>
    <div class="buttons">children()</div>
  </form>
}

view Field(label: Str, text: Text, problem: Text?, on.type: Text, ...input) {
  <label>
    {label}
    <input
      autocomplete="off"
      aria-label={label}
      aria-invalid={problem is not none}
      value={text}
      on.input={on.type(value)}
      ...
    />
    if problem is some(message) { <small class="danger" role="alert">{message}</small> }
  </label>
}

view CategoryField(text: Text, on.type: Text) {
  live suggestions = desk.case.known_categories().filter(name => text_search.contains(name, text))

  <label>
    "Category"
    <combobox.Combobox
      aria-label="Category"
      placeholder="Optional"
      text={text}
      options={@suggestions}
      no_options=""
      on.input={on.type(value)}
      on.pick={on.type(value)}
    >
      view row(name) { {name} }
    </combobox.Combobox>
  </label>
}
