// The facts of a complaint, as the caseworker enters them.
import json { Json }
import unicode
import ./clauses { Clause }
import ./money { Amount, Pence, Rate }
import ./orders { Order }

// `category` is empty for an item that has none.
pub data Item { name: Text, category: Text = "", claimed: Amount, wear: Rate = 0 }

pub data Case {
  reference: Text = "",
  customer: Text = "",
  insurer: Text = "",
  offer: Amount? = none,
  items: List<Item> = [],
  // The most that the policy pays for all the items in a category together.
  limits: Map<Text, Amount> = Map(),
  sum_insured: Amount? = none,
  // What everything that the policy covers was really worth.
  full_value: Amount? = none,
  excess: Amount? = none,
  // How the caseworker last arranged the clauses. Some may have come or gone since then.
  arrangement: Order = [],
}

pub Case is Json

pub data Underinsurance { sum_insured: Amount, full_value: Amount } where sum_insured < full_value

pub fn Case.claimed(self) -> Pence { @items.sum(item => Int(item.claimed)) }

// A name for the case's downloads, with only the characters that every system allows.
pub fn Case.file_name(self) -> Text {
  var words = "settlement "
  for letter in @reference.first_bytes(60).chars {
    words.push_char(if letter is 'a'..='z' | 'A'..='Z' | '0'..='9' { letter } else { ' ' })
  }

  words.words().map(word => "{word}").join("-")
}

// The categories that the items are in, in the order in which they first appear.
pub fn Case.categories(self) -> List<Text> {
  @items.filter(item => item.category != "").group_by(item => item.category).keys()
}

// The items' categories, followed by any that have a limit but no items.
pub fn Case.known_categories(self) -> List<Text> {
  used = @categories()
  used + @limits.keys().filter(category => not used.has(category))
}

// The item takes the case's spelling of its category, so that "jewellery" doesn't slip past the
// limit for "Jewellery".
pub fn Case.insert_item(edit self, position: Size, item: Item) {
  typed = unicode.name_key(item.category)
  known = @known_categories()
  category = known.first_where(name => unicode.name_key(name) == typed) else item.category
  @items.insert(position, Item { ..item, category })
}

pub fn Case.set_limit(edit self, category: Str, limit: Amount?) {
  if limit is some(amount) { @limits[category] = amount } else { @limits.swap_remove(category) }
}

pub fn Case.clauses_in_force(self) -> List<Clause> {
  Clause.all.filter(clause => clause.is_in_force(self))
}

// The clauses that are in force, as the caseworker has arranged them. A new one goes last.
pub fn Case.order(self) -> Order {
  claim is_permutation(result, @clauses_in_force())

  @clauses_in_force().sorted_by(clause => @arrangement.find(clause) else @arrangement.size)
}

// Returns none if the cover was enough, or if either figure is missing.
pub fn Case.underinsurance(self) -> Underinsurance? {
  (sum_insured, full_value) = (try @sum_insured, try @full_value)
  if sum_insured < full_value { Underinsurance { sum_insured, full_value } } else { none }
}

// Given an amount for each item, keeps those of one category and makes the others zero.
pub fn Case.only_in(self, category: Str, amounts: [Pence]) -> List<Pence> {
  require amounts.size == @items.size
  claim result.size == amounts.size
  claim every i, item in @items {
    result[i] == if item.category == category { amounts[i] } else { 0 }
  }

  List.filled_by(amounts.size, i => if @items[i].category == category { amounts[i] } else { 0 })
}
