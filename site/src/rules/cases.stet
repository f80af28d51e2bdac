// The facts of a complaint, as the caseworker enters them.
import json { Json }
import ./clauses { Clause }
import ./departures { Departure }
import ./money { Amount, Pence, Rate }
import ./orders { Order }

part arrangement, spelling

// `category` is empty for an item that has none. If the two sides have agreed an item, `claimed` is
// the settled figure. Any other item is disputed.
pub data Item {
  name: Text,
  category: Text = "",
  claimed: Amount,
  wear: Rate = 0,
  is_agreed: Bool = false,
}

pub data Case {
  reference: Text = "",
  customer: Text = "",
  insurer: Text = "",
  offer: Amount? = none,
  items: List<Item> = [],
  // The most that the policy pays for all the items in a category together.
  limits: Map<Text, Amount> = Map(),
  sum_insured: Amount? = none,
  // What everything that the policy covers was really worth.
  full_value: Amount? = none,
  excess: Amount? = none,
  // How the caseworker last arranged the clauses. Some may have come or gone since then.
  arrangement: Order = [],
  // The departure that the caseworker has chosen for the letter, which gives it only if it's
  // listed.
  choice: Departure? = none,
}

pub Case is Json

pub data Underinsurance { sum_insured: Amount, full_value: Amount } where sum_insured < full_value

// With no more items than this, no total can overflow. It's far more than a browser could hold.
pub const max_items = 900_000_000

pub fn Case.claimed(self) -> Pence {
  require @items.size <= max_items
  claim terminates
  claim never panics

  @items.sum(item => Int(item.claimed))
}

// What was claimed for each item, which is what the first step works on.
pub fn Case.amounts_claimed(self) -> List<Pence> {
  claim result.size == @items.size and every i, item in @items { result[i] == item.claimed }

  @items.map(item => Pence(item.claimed))
}

pub fn Case.has_agreed_items(self) -> Bool { @items.any(item => item.is_agreed) }

// The categories that the items are in, in the order in which they first appear.
pub fn Case.categories(self) -> List<Text> {
  claim every item in @items { item.category == "" or result.has(item.category) }
  claim every category in result {
    category != "" and @items.any(item => item.category == category)
  }

  @items.filter(item => item.category != "").group_by(item => item.category).keys()
}

// The items' categories, followed by any that have a limit but no items.
pub fn Case.known_categories(self) -> List<Text> {
  used = @categories()
  used + @limits.keys().filter(category => not used.has(category))
}

// Whether the two have the same items, terms and offer.
pub fn Case.has_figures_of(self, other: Case) -> Bool {
  @items == other.items
    and @limits == other.limits
    and (@sum_insured, @full_value, @excess) == (other.sum_insured, other.full_value, other.excess)
    and @offer == other.offer
}

// Returns none if the cover was enough, or if either figure is missing.
pub fn Case.underinsurance(self) -> Underinsurance? {
  claim if result is some(cover) {
    @sum_insured == cover.sum_insured and @full_value == cover.full_value
  }

  (sum_insured, full_value) = (try @sum_insured, try @full_value)
  if sum_insured < full_value { Underinsurance { sum_insured, full_value } } else { none }
}

// Returns the sum insured if the whole claim, before any deduction, is more than it.
pub fn Case.ceiling(self) -> Amount? {
  insured = try @sum_insured

  // This total has room for any number of items, so asking what's in force can't fail.
  if @items.sum(item => i128(item.claimed)) > insured { insured } else { none }
}

// Given an amount for each item, keeps those of one category and makes the others zero.
pub fn Case.only_in(self, category: Str, amounts: [Pence]) -> List<Pence> {
  require amounts.size == @items.size
  claim result.size == amounts.size and result.sum() <= amounts.sum()
  claim every i, item in @items {
    result[i] == if item.category == category { amounts[i] } else { 0 }
  }

  List.filled_by(amounts.size, i => if @items[i].category == category { amounts[i] } else { 0 })
}

// Given an amount for each item, keeps those of the disputed items and makes the others zero.
pub fn Case.only_disputed(self, amounts: [Pence]) -> List<Pence> {
  require amounts.size == @items.size
  claim result.size == amounts.size and result.sum() <= amounts.sum()
  claim every i, item in @items {
    result[i] == if item.is_agreed { 0 } else { amounts[i] }
  }

  List.filled_by(amounts.size, i => if @items[i].is_agreed { 0 } else { amounts[i] })
}

// The same, for the agreed items.
pub fn Case.only_agreed(self, amounts: [Pence]) -> List<Pence> {
  require amounts.size == @items.size
  claim result.size == amounts.size
  claim every i, item in @items {
    result[i] == if item.is_agreed { amounts[i] } else { 0 }
  }

  claim result.sum() + @only_disputed(amounts).sum() == amounts.sum()

  List.filled_by(amounts.size, i => if @items[i].is_agreed { amounts[i] } else { 0 })
}
