// The facts of a complaint, as the caseworker enters them.
import json { Json }
import unicode
import ./clauses { Clause }
import ./departures { Departure }
import ./money { Amount, Pence, Rate }
import ./orders { Order }

// `category` is empty for an item that has none. If the two sides have agreed an item, `claimed` is
// the settled figure. Any other item is disputed.
pub data Item {
  name: Text,
  category: Text = "",
  claimed: Amount,
  wear: Rate = 0,
  is_agreed: Bool = false,
}

pub data Case {
  reference: Text = "",
  customer: Text = "",
  insurer: Text = "",
  offer: Amount? = none,
  items: List<Item> = [],
  // The most that the policy pays for all the items in a category together.
  limits: Map<Text, Amount> = Map(),
  sum_insured: Amount? = none,
  // What everything that the policy covers was really worth.
  full_value: Amount? = none,
  excess: Amount? = none,
  // How the caseworker last arranged the clauses. Some may have come or gone since then.
  arrangement: Order = [],
  // The departure that the caseworker has chosen for the letter, which gives it only if it's
  // listed.
  choice: Departure? = none,
}

pub Case is Json

pub data Underinsurance { sum_insured: Amount, full_value: Amount } where sum_insured < full_value

// With no more items than this, no total can overflow. It's far more than a browser could hold.
pub const max_items = 900_000_000

pub fn Case.claimed(self) -> Pence {
  require @items.size <= max_items
  claim terminates
  claim never panics

  @items.sum(item => Int(item.claimed))
}

pub fn Case.has_agreed_items(self) -> Bool { @items.any(item => item.is_agreed) }

// A name for the case's downloads, with only the characters that every system allows.
pub fn Case.file_name(self) -> Text {
  var words = "settlement "
  for letter in @reference.first_bytes(60).chars {
    words.push_char(if letter is 'a'..='z' | 'A'..='Z' | '0'..='9' { letter } else { ' ' })
  }

  words.words().map(word => "{word}").join("-")
}

// The categories that the items are in, in the order in which they first appear.
pub fn Case.categories(self) -> List<Text> {
  claim every item in @items { item.category == "" or result.has(item.category) }
  claim every category in result {
    category != "" and @items.any(item => item.category == category)
  }

  @items.filter(item => item.category != "").group_by(item => item.category).keys()
}

// The items' categories, followed by any that have a limit but no items.
pub fn Case.known_categories(self) -> List<Text> {
  used = @categories()
  used + @limits.keys().filter(category => not used.has(category))
}

fn is_same_category(one: Str, other: Str) -> Bool { category_key(one) == category_key(other) }

// Spellings that read the same have the same key. Text that's pasted from a policy has its own
// spaces, apostrophes and hyphens, and marks that can't be seen.
fn category_key(spelling: Str) -> Text {
  // The marks come last, since a name's key can hold one that its spelling didn't.
  var key = ""
  for letter in unicode.name_key(plainly_spaced(spelling)).chars {
    key.push_char(match letter {
      '`' | '\u{b4}' | '\u{2bc}' | '‘' | '’' | '\u{201b}' | '\u{2032}' => '\''
      '\u{2010}'..='\u{2015}' | '\u{2212}' => '-'
      else => letter
    })
  }

  key
}

fn plainly_spaced(text: Str) -> Text {
  var plain = ""
  for letter in text.chars {
    if unicode.is_default_ignorable(letter) { continue }
    plain.push_char(if letter.is_space() { ' ' } else { letter })
  }

  plain.words().map(word => "{word}").join(" ")
}

// The clauses compare categories letter for letter. This says that nothing gets past a limit that
// way, as "jewellery" would get past the limit for "Jewellery", even if the limit is set later.
pub spec fn Case.is_spelled_one_way(self) -> Bool {
  @has_clear_limits() and every item in @items { @agrees_with(item.category) }
}

spec fn Case.agrees_with(self, spelling: Str) -> Bool {
  agree(spelling, "")
    and (every category, _ in @limits { agree(spelling, category) })
    and (every item in @items { agree(spelling, item.category) })
}

spec fn agree(one: Str, other: Str) -> Bool { one == other or not is_same_category(one, other) }

// Each limit has a category of its own. The page has no way to show one on the items that have
// none.
pub fn Case.has_clear_limits(self) -> Bool {
  claim result == every one, _ in @limits {
    not is_same_category(one, "") and every other, _ in @limits { agree(one, other) }
  }

  categories = @limits.keys()
  categories.all(one => {
    not is_same_category(one, "")
      and categories.all(other => one == other or not is_same_category(one, other))
  })
}

// A limit's spelling comes first, and then that of the earliest item. A blank is no category.
fn Case.spelling_of(self, typed: Str) -> Text {
  claim is_same_category(result, typed)
  claim if @is_spelled_one_way() { @agrees_with(result) }

  key = category_key(typed)
  known = @limits.keys() + [""] + @categories()
  known.first_where(category => category_key(category) == key) else typed
}

// The item takes the case's spelling of its category.
pub fn Case.insert_item(edit self, position: Size, item: Item) {
  claim identical(self, Case { ..old self, items: @items })
    and @items.without(position) == old @items
  claim @items[position] == Item { ..item, category: @items[position].category }
  claim is_same_category(@items[position].category, item.category)
  claim if (old self).is_spelled_one_way() { @is_spelled_one_way() }

  @items.insert(position, Item { ..item, category: @spelling_of(item.category) })
  spec category = @items[position].category
  prove every each in @items { each.category == category or (old @items).has(each) }
  prove if (old self).is_spelled_one_way() {
    every each in old @items {
      agree(each.category, category) and @agrees_with(each.category)
    }
  }

  prove if (old self).is_spelled_one_way() { @agrees_with(category) }
}

// A limit that's given twice, for the same amount, is one limit. It keeps its first spelling.
pub fn Case.without_repeated_limits(self) -> Case {
  claim identical(result, Case { ..self, limits: result.limits })
  claim every category, limit in result.limits { @limits.get(category) == limit }
  claim every category, limit in @limits { has_limit(result.limits, category, limit) }

  var limits = Map<Text, Amount>()
  for category, limit in @limits {
    invariant every name, most in @limits { _rest.has(name) or has_limit(limits, name, most) }
    invariant every name, most in limits { @limits.get(name) == most and not _rest.has(name) }

    is_repeat = limits.any((other, amount) => amount == limit and is_same_category(other, category))
    if not is_repeat { limits[category] = limit }
  }

  Case { ..self, limits }
}

spec fn has_limit(limits: Map<Text, Amount>, category: Str, limit: Amount) -> Bool {
  any other, amount in limits { amount == limit and is_same_category(other, category) }
}

// Takes in a case from outside the page, as if its items had been typed. Returns none if its limits
// aren't clear, since to choose between two would be to guess at the policy.
pub fn Case.as_if_typed(self) -> Case? {
  claim (result is not none) == @has_clear_limits()
  claim if result is some(typed) { typed.is_spelled_one_way() and typed.has_facts_of(self) }

  if not @has_clear_limits() { return none }
  var typed = Case { ..self, items: [] }
  for at, item in @items { typed.insert_item(at, item) }
  typed
}

// The two differ in nothing but how their items' categories are spelled.
spec fn Case.has_facts_of(self, other: Case) -> Bool {
  identical(self, Case { ..other, items: @items })
    and @items.size == other.items.size
    and every i, item in other.items {
      is_same_category(@items[i].category, item.category)
        and @items[i] == Item { ..item, category: @items[i].category }
    }
}

pub fn Case.set_limit(edit self, category: Str, limit: Amount?) {
  claim @limits.get(category) == limit
  claim identical(self, Case { ..old self, limits: @limits })
  claim every other: Text {
    other == category or @limits.get(other) == (old @limits).get(other)
  }

  claim if (old self).is_spelled_one_way() and (old self).known_categories().has(category) {
    @is_spelled_one_way()
  }

  if limit is some(amount) { @limits[category] = amount } else { @limits.swap_remove(category) }
}

// Whether the two have the same items, terms and offer.
pub fn Case.has_figures_of(self, other: Case) -> Bool {
  @items == other.items
    and @limits == other.limits
    and (@sum_insured, @full_value, @excess) == (other.sum_insured, other.full_value, other.excess)
    and @offer == other.offer
}

pub fn Case.clauses_in_force(self) -> List<Clause> {
  claim terminates
  claim never panics
  claim every clause: Clause { result.has(clause) == clause.is_in_force(self) }
  claim result.all_distinct(clause => clause)

  Clause.all.filter(clause => clause.is_in_force(self))
}

// The clauses that are in force, as the caseworker has arranged them. A new one goes after those,
// but the sum insured stays last until it's moved.
pub fn Case.order(self) -> Order {
  claim is_permutation(result, @clauses_in_force())
  claim if is_permutation(@arrangement, @clauses_in_force()) { result == @arrangement }
  claim every at, clause in result { not @stays_last(clause) or at == result.size - 1 }

  // A clause that comes or goes doesn't shuffle the others.
  claim every later in 0..result.size {
    every earlier in 0..later {
      if not @stays_last(result[later]) and @arrangement.find(result[later]) is some(place) {
        @arrangement[..place].has(result[earlier])
      }
    }
  }

  @clauses_in_force().sorted_by(clause => {
    if @stays_last(clause) { return @arrangement.size + 1 }
    @arrangement.find(clause) else @arrangement.size
  })
}

// The sum insured does, unless the caseworker has put it before another clause.
fn Case.stays_last(self, clause: Clause) -> Bool {
  claim result
    == (clause == :sum_insured
      and every at in 1..@arrangement.size { @arrangement[at - 1] != clause })

  if clause != :sum_insured { return false }
  place = @arrangement.find(clause) else return true
  place == @arrangement.size - 1
}

// Returns none if the cover was enough, or if either figure is missing.
pub fn Case.underinsurance(self) -> Underinsurance? {
  claim if result is some(cover) {
    @sum_insured == cover.sum_insured and @full_value == cover.full_value
  }

  (sum_insured, full_value) = (try @sum_insured, try @full_value)
  if sum_insured < full_value { Underinsurance { sum_insured, full_value } } else { none }
}

// Returns the sum insured if the whole claim, before any deduction, is more than it.
pub fn Case.ceiling(self) -> Amount? {
  insured = try @sum_insured

  // This total has room for any number of items, so asking what's in force can't fail.
  if @items.sum(item => i128(item.claimed)) > insured { insured } else { none }
}

// Given an amount for each item, keeps those of one category and makes the others zero.
pub fn Case.only_in(self, category: Str, amounts: [Pence]) -> List<Pence> {
  require amounts.size == @items.size
  claim result.size == amounts.size and result.sum() <= amounts.sum()
  claim every i, item in @items {
    result[i] == if item.category == category { amounts[i] } else { 0 }
  }

  List.filled_by(amounts.size, i => if @items[i].category == category { amounts[i] } else { 0 })
}

// Given an amount for each item, keeps those of the disputed items and makes the others zero.
pub fn Case.only_disputed(self, amounts: [Pence]) -> List<Pence> {
  require amounts.size == @items.size
  claim result.size == amounts.size and result.sum() <= amounts.sum()
  claim every i, item in @items {
    result[i] == if item.is_agreed { 0 } else { amounts[i] }
  }

  List.filled_by(amounts.size, i => if @items[i].is_agreed { 0 } else { amounts[i] })
}

// The same, for the agreed items.
pub fn Case.only_agreed(self, amounts: [Pence]) -> List<Pence> {
  require amounts.size == @items.size
  claim result.size == amounts.size
  claim every i, item in @items {
    result[i] == if item.is_agreed { amounts[i] } else { 0 }
  }

  claim result.sum() + @only_disputed(amounts).sum() == amounts.sum()

  List.filled_by(amounts.size, i => if @items[i].is_agreed { amounts[i] } else { 0 })
}
