// Which spellings are one category, and how a case comes to spell each of them one way.
part of cases

import unicode

fn is_same_category(one: Str, other: Str) -> Bool { category_key(one) == category_key(other) }

// Spellings that read the same have the same key. Text that's pasted from a policy has its own
// spaces, apostrophes and hyphens, and marks that can't be seen.
fn category_key(spelling: Str) -> Text {
  // The marks come last, since a name's key can hold one that its spelling didn't.
  var key = ""
  for letter in unicode.name_key(plainly_spaced(spelling)).chars {
    key.push_char(match letter {
      '`' | '\u{b4}' | '\u{2bc}' | '‘' | '’' | '\u{201b}' | '\u{2032}' => '\''
      '\u{2010}'..='\u{2015}' | '\u{2212}' => '-'
      else => letter
    })
  }

  key
}

fn plainly_spaced(text: Str) -> Text {
  var plain = ""
  for letter in text.chars {
    if unicode.is_default_ignorable(letter) { continue }
    plain.push_char(if letter.is_space() { ' ' } else { letter })
  }

  plain.words().map(word => "{word}").join(" ")
}

// The clauses compare categories letter for letter. This says that nothing gets past a limit that
// way, as "jewellery" would get past the limit for "Jewellery", even if the limit is set later.
pub spec fn Case.is_spelled_one_way(self) -> Bool {
  @has_clear_limits() and every item in @items { @is_consistent_with(item.category) }
}

spec fn Case.is_consistent_with(self, spelling: Str) -> Bool {
  are_consistent(spelling, "")
    and (every category, _ in @limits { are_consistent(spelling, category) })
    and (every item in @items { are_consistent(spelling, item.category) })
}

// The two aren't different spellings of one category.
spec fn are_consistent(one: Str, other: Str) -> Bool {
  one == other or not is_same_category(one, other)
}

// Each limit has a category of its own. The page has no way to show one on the items that have
// none.
pub fn Case.has_clear_limits(self) -> Bool {
  claim result == every one, _ in @limits {
    not is_same_category(one, "") and every other, _ in @limits { are_consistent(one, other) }
  }

  categories = @limits.keys()
  categories.all(one => {
    not is_same_category(one, "")
      and categories.all(other => one == other or not is_same_category(one, other))
  })
}

// A limit's spelling comes first, and then that of the earliest item. A blank is no category.
fn Case.spelling_of(self, typed: Str) -> Text {
  claim is_same_category(result, typed)
  claim if @is_spelled_one_way() { @is_consistent_with(result) }

  key = category_key(typed)
  known = @limits.keys() + [""] + @categories()
  known.first_where(category => category_key(category) == key) else typed
}

// The item takes the case's spelling of its category.
pub fn Case.insert_item(edit self, position: Size, item: Item) {
  claim identical(self, Case { ..old self, items: @items })
    and @items.without(position) == old @items
  claim @items[position] == Item { ..item, category: @items[position].category }
  claim is_same_category(@items[position].category, item.category)
  claim if (old self).is_spelled_one_way() { @is_spelled_one_way() }

  @items.insert(position, Item { ..item, category: @spelling_of(item.category) })
  spec category = @items[position].category
  prove every each in @items { each.category == category or (old @items).has(each) }
  prove if (old self).is_spelled_one_way() {
    every each in old @items {
      are_consistent(each.category, category) and @is_consistent_with(each.category)
    }
  }

  prove if (old self).is_spelled_one_way() { @is_consistent_with(category) }
}

// A limit that's given twice, for the same amount, is one limit. It keeps its first spelling.
pub fn Case.without_repeated_limits(self) -> Case {
  claim identical(result, Case { ..self, limits: result.limits })
  claim every category, limit in result.limits { @limits.get(category) == limit }
  claim every category, limit in @limits { has_limit(result.limits, category, limit) }

  var limits = Map<Text, Amount>()
  for category, limit in @limits {
    invariant every name, most in @limits { _rest.has(name) or has_limit(limits, name, most) }
    invariant every name, most in limits { @limits.get(name) == most and not _rest.has(name) }

    is_repeat = limits.any((other, amount) => amount == limit and is_same_category(other, category))
    if not is_repeat { limits[category] = limit }
  }

  Case { ..self, limits }
}

spec fn has_limit(limits: Map<Text, Amount>, category: Str, limit: Amount) -> Bool {
  any other, amount in limits { amount == limit and is_same_category(other, category) }
}

// Takes in a case from outside the page, as if its items had been typed. Returns none if its limits
// aren't clear, since to choose between two would be to guess at the policy.
pub fn Case.as_if_typed(self) -> Case? {
  claim (result is not none) == @has_clear_limits()
  claim if result is some(typed) { typed.is_spelled_one_way() and typed.has_facts_of(self) }

  if not @has_clear_limits() { return none }
  var typed = Case { ..self, items: [] }
  for at, item in @items { typed.insert_item(at, item) }
  typed
}

// The two differ in nothing but how their items' categories are spelled.
spec fn Case.has_facts_of(self, other: Case) -> Bool {
  identical(self, Case { ..other, items: @items })
    and @items.size == other.items.size
    and every i, item in other.items {
      is_same_category(@items[i].category, item.category)
        and @items[i] == Item { ..item, category: @items[i].category }
    }
}

pub fn Case.set_limit(edit self, category: Str, limit: Amount?) {
  claim @limits.get(category) == limit
  claim identical(self, Case { ..old self, limits: @limits })
  claim every other: Text {
    other == category or @limits.get(other) == (old @limits).get(other)
  }

  claim if (old self).is_spelled_one_way() and (old self).known_categories().has(category) {
    @is_spelled_one_way()
  }

  if limit is some(amount) { @limits[category] = amount } else { @limits.swap_remove(category) }
}
