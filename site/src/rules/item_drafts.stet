// An item as it's being typed, which may be half filled in or mistaken.
import unicode
import ./cases { Item }
import ./money { Rate, amount_advice, figure, percentage, read_amount, read_rate }

pub data ItemDraft {
  name: Text = "",
  category: Text = "",
  claimed: Text = "",
  wear: Text = "",
  is_agreed: Bool = false,
}

pub fn ItemDraft.from(item: Item) -> ItemDraft {
  ItemDraft {
    name: item.name,
    category: item.category,
    claimed: figure(item.claimed),
    wear: percentage(item.wear),
    is_agreed: item.is_agreed,
  }
}

// Writes what has been typed, as in "Sofa, Furniture, £2,400, 25% wear".
pub fn ItemDraft.in_words(self) -> Text {
  claimed = if @claimed.is_blank() { "" } else { "£{@claimed.strip_prefix("£") else @claimed}" }
  wear = if @wear.is_blank() { "" } else { "{@wear.strip_suffix("%") else @wear}% wear" }
  mark = if @is_agreed { "agreed" } else { "" }
  [@name, @category, claimed, wear, mark].filter(part => not part.is_blank()).join(", ")
}

// Returns none if any field has a problem.
pub fn ItemDraft.item(self) -> Item? {
  if @name_problem() is not none { return none }
  Item {
    name: unicode.trim(@name),
    category: unicode.trim(@category),
    claimed: try read_amount(@claimed),
    wear: try @wear_rate(),
    is_agreed: @is_agreed,
  }
}

pub fn ItemDraft.name_problem(self) -> Text? {
  if unicode.trim(@name).is_empty() { "Say what the item is." } else { none }
}

pub fn ItemDraft.claimed_problem(self) -> Text? {
  if read_amount(@claimed) is none { amount_advice } else { none }
}

pub fn ItemDraft.wear_problem(self) -> Text? {
  if @wear_rate() is none { "Enter 0 to 100, with up to two decimals." } else { none }
}

fn ItemDraft.wear_rate(self) -> Rate? {
  if @wear.is_blank() { 0 } else { read_rate(@wear) }
}
