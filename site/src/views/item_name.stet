// An item's name in a table, with its mark if it's agreed.
pub view ItemName(name: Str, is_agreed: Bool) {
  {name}
  if is_agreed { " " <span class="badge primary agreed">"Agreed"</span> }
}
