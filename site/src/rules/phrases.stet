// Turns of phrase that any of the page's sentences may need.
import ./cases { Case }
import ./clauses { Clause }
import ./money { Pence, fraction_of, percentage, whole_rate }

// Writes "a", "a and b" or "a, b and c".
pub fn listed(parts: [Text]) -> Text {
  if parts.size < 2 { return parts.join("") }
  "{parts[..parts.size - 1].join(", ")} and {parts[parts.size - 1]}"
}

// Goes before "item" where a sentence isn't true of the agreed ones, as in "each disputed item".
pub fn disputed_if_needed(case: Case) -> Str {
  if case.has_agreed_items() { "disputed " } else { "" }
}

pub fn what_is_reduced(case: Case) -> Str {
  if case.has_agreed_items() { "disputed part of the claim" } else { "claim" }
}

// Writes "20%", or "about 27.08%" if that isn't exact.
pub fn proportion(part: Pence, whole: Pence) -> Text {
  require part <= whole and whole > 0

  rounded = "{percentage(fraction_of(whole_rate, part, whole))}%"
  if whole_rate * part % whole == 0 { rounded } else { "about {rounded}" }
}

// An item gets its number too, if another item or a clause has the same name.
pub fn distinct_name(case: Case, position: Size) -> Text {
  name = case.items[position].name
  is_shared = case.items.count(item => item.name == name) > 1
    or Clause.all.any(clause => clause.title == name)
  if is_shared { "{name} (item {position + 1})" } else { name }
}
