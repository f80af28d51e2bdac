// A slow, plain way to settle a case, and small cases to try it on. It's written from README.md's
// "The clauses", "Near misses" and "Departures", and has to share no code with the rules that it
// checks.
import random
import ./cases { Case, Item }
import ./clauses { Clause }
import ./departures { Departure }
import ./money { Amount }

// The figures come from a few small numbers, so that ties, odd pennies and exact matches are
// common. About half of the cases have agreed items.
pub fn small_case(seed: u32) -> Case {
  var rng = random.new(seed), case = Case {}
  unit = [1, 7, 10_00, 1_234_567_89][rng.below(4)]
  categories = ["", "Art", "Books"]
  for number in 0..rng.below(6) {
    case.items.push(Item {
      name: "Item {number}",
      category: categories[rng.below(3)],
      claimed: unit * rng.below(30),
      wear: [0, 0, 12_50, 33_33, 50_00, 100_00][rng.below(6)],
    })
  }

  for category in categories[1..] {
    if rng.below(3) > 0 { case.limits[category] = unit * rng.below(30) }
  }

  // The larger cover is about the size of a claim, so that it's sometimes enough.
  cover = unit * [1, 6][rng.below(2)]
  if rng.below(8) > 0 { case.sum_insured = cover * rng.below(8) }
  if rng.below(8) > 0 { case.full_value = cover * rng.below(12) }
  if rng.below(8) > 0 { case.excess = unit * rng.below(12) }
  if rng.below(3) > 0 {
    for edit item in case.items { item.is_agreed = rng.below(5) < 2 }
  }

  orders = orders_of(case)
  case.arrangement = orders[rng.below(orders.size)]
  slip = [0, 0, 0, 0, 0, 1, -1, 5, -5, 6, -6, 50_00][rng.below(12)]
  case.offer = Amount.of(pays(case, orders[rng.below(orders.size)]) + slip)
  case
}

// Every order of the clauses that the case has terms for.
pub fn orders_of(case: Case) -> List<List<Clause>> {
  clauses = Clause.all.filter(clause => has_terms(case, clause))
  var orders: List<List<Clause>> = [[]]
  for _ in clauses {
    orders = orders.flat_map(
      order => clauses.filter(next => not order.has(next)).map(next => order + [next])
    )
  }

  orders
}

pub fn pays(case: Case, order: [Clause]) -> Int { left_after(case, order).sum() }

// What's left of each item.
pub fn left_after(case: Case, order: [Clause]) -> List<Int> {
  go_on_from(case.items.map(item => Int(item.claimed)), case, order)
}

fn go_on_from(start: [Int], case: Case, order: [Clause]) -> List<Int> {
  var left = start.list()
  disputed = positions(case, item => not item.is_agreed)
  for clause in order {
    match clause {
      :wear => for i in disputed { left[i] -= rounded(left[i], case.items[i].wear, 100_00) }
      :limits => for category, limit in case.limits {
        over = positions(case, item => item.category == category).sum(i => left[i]) - limit
        take_up_to(edit left, disputed.filter(i => case.items[i].category == category), over)
      }
      :underinsurance => if (case.sum_insured, case.full_value) is (some(insured), some(value)) {
        reduction = rounded(disputed.sum(i => left[i]), value - insured, value)
        take_off(edit left, disputed, reduction)
      }
      :excess => take_up_to(edit left, disputed, case.excess else 0)
      :sum_insured => if case.sum_insured is some(insured) {
        for members in [disputed, positions(case, item => item.is_agreed)] {
          over = left.sum() - insured
          take_up_to(edit left, members, over)
        }
      }
    }
  }

  left
}

fn positions(case: Case, is_wanted: fn(Item) -> Bool) -> List<Int> {
  List.filled_by(case.items.size, i => Int(i)).filter(i => is_wanted(case.items[i]))
}

// Each departure that's tried on a small case, in the sequence in which they're listed.
pub fn departures_of(case: Case) -> List<Departure> {
  var tried = List<Departure>()
  for clause in [Clause.wear, :limits, :underinsurance, :excess] {
    if has_terms(case, clause) { tried.push(:clause_left_out(clause)) }
  }

  if has_terms(case, :excess) { tried.append([:excess_doubled, :excess_on_each_item]) }
  if has_terms(case, :underinsurance) { tried.push(:cover_rounded) }
  if has_terms(case, :wear) { tried.push(:wear_rounded_once) }
  tried.push(:pence_dropped)
  for position, item in case.items {
    if not item.is_agreed { tried.push(:item_left_out(position)) }
  }

  tried
}

// Every order that a departure is tried in.
pub fn orders_with(departure: Departure, case: Case) -> List<List<Clause>> {
  :clause_left_out(clause) = departure else return orders_of(case)
  orders_of(case).filter(order => order[0] == clause).map(order => order[1..].list())
}

// What's left of each item after each of a departure's steps, starting with the claim itself.
pub fn trail(departure: Departure, case: Case, order: [Clause]) -> List<List<Int>> {
  var left = left_after(case, [])
  var stages: List<List<Int>> = [left]
  disputed = positions(case, item => not item.is_agreed)
  if departure is :item_left_out(position) {
    left[position] = 0
    stages.push(left)
  }

  for clause in order {
    excess = Int(case.excess else 0)
    match (departure, clause) {
      (:excess_doubled, :excess) => take_up_to(edit left, disputed, excess + excess)
      (:excess_on_each_item, :excess) => for i in disputed { left[i] = max(left[i] - excess, 0) }
      (:cover_rounded, :underinsurance) => {
        (insured, value) = (Int(case.sum_insured else 0), Int(case.full_value else 0))
        percent = 100 - (200 * insured + value) / (2 * value)
        reduction = rounded(disputed.sum(i => left[i]), percent, 100)
        take_off(edit left, disputed, reduction)
      }
      (:wear_rounded_once, :wear) => {
        var exact = List.filled(left.size, 0)
        for i in disputed { exact[i] = left[i] * case.items[i].wear }
        odd_pennies = rounded(exact.sum(), 1, 100_00) - exact.sum(wear => wear / 100_00)
        for i, wear in exact { left[i] -= wear / 100_00 }
        in_turn = disputed.sorted_by(i => (-(exact[i] % 100_00), i))
        for i in in_turn[..odd_pennies] { left[i] -= 1 }
      }
      else => left = go_on_from(left, case, [clause])
    }

    stages.push(left)
  }

  if departure == :pence_dropped {
    pence = left.sum() - left.sum() / 100 * 100
    take_up_to(edit left, disputed, pence)
    stages.push(left)
  }

  stages
}

// A small case whose offer is what one of its departures pays, or now and then a penny more.
pub fn departed_case(seed: u32) -> Case {
  var case = small_case(seed), rng = random.new(seed ^ 0x5eed)
  departures = departures_of(case)
  departure = departures[rng.below(departures.size)]
  orders = orders_with(departure, case)
  slip = [0, 0, 0, 0, 1][rng.below(5)]
  case.offer = Amount.of(pays_with(departure, case, orders[rng.below(orders.size)]) + slip)
  case
}

fn pays_with(departure: Departure, case: Case, order: [Clause]) -> Int {
  trail(departure, case, order).reversed()[0].sum()
}

// Each departure that should be listed, the order to show, and how many orders match out of how
// many.
pub fn listed_for(case: Case) -> List<(Departure, List<Clause>, Int, Int)> {
  offer = case.offer else return []
  if orders_of(case).any(order => pays(case, order) == offer) { return [] }
  departures_of(case).filter_map(departure => {
    orders = orders_with(departure, case)
    matches = orders.filter(order => pays_with(departure, case, order) == offer)
    first = try matches.min_by(
      order => order.map(clause => case.arrangement.find(clause) else panic("it isn't arranged"))
    )
    (departure, first, matches.size, orders.size)
  })
}

// How often an item loses something other than its exact deduction.
pub fn roundings(case: Case, order: [Clause]) -> Int {
  var count = 0
  for at, clause in order {
    (left, after) = (left_after(case, order[..at]), left_after(case, order[..at + 1]))
    for i, balance in left {
      (part, whole) = part_due(case, clause, left, i)
      if part > 0 and i128(balance) * part != i128(balance - after[i]) * whole { count += 1 }
    }
  }

  count
}

// What's paid if every exact deduction is rounded down, and what's paid if every one is rounded up.
pub fn rounded_totals(case: Case, order: [Clause]) -> List<Int> {
  [0, 1].map(odd_penny => {
    var left = left_after(case, [])
    for clause in order {
      before = copy left
      for i, balance in before {
        (part, whole) = part_due(case, clause, before, i)
        if part <= 0 { continue }
        exact = i128(balance) * part
        left[i] -= Int(exact / whole) + if exact % whole == 0 { 0 } else { odd_penny }
      }
    }

    left.sum()
  })
}

// The fraction of an item that a clause takes. It takes nothing if that isn't above zero.
fn part_due(case: Case, clause: Clause, left: [Int], i: Int) -> (Int, Int) {
  item = case.items[i]
  if item.is_agreed and clause != :sum_insured { return (0, 1) }

  // The items that share a deduction with this one, and what they have between them.
  peers = positions(case, other => {
    other.is_agreed == item.is_agreed and (clause != :limits or other.category == item.category)
  })

  held = peers.sum(j => left[j])
  match clause {
    :wear => (Int(item.wear), 100_00)
    :limits => {
      limit = case.limits.get(item.category) else return (0, 1)
      together = positions(case, other => other.category == item.category).sum(j => left[j])
      (min(together - limit, held), held)
    }
    :underinsurance => {
      value = Int(case.full_value else 0)
      (value - (case.sum_insured else 0), value)
    }
    :excess => (min(case.excess else 0, held), held)
    :sum_insured => {
      counted = if item.is_agreed { held } else { left.sum() }
      (min(counted - (case.sum_insured else counted), held), held)
    }
  }
}

fn has_terms(case: Case, clause: Clause) -> Bool {
  disputed = case.items.filter(item => not item.is_agreed)
  match clause {
    :wear => disputed.sum(item => Int(item.wear)) != 0
    :limits => case.limits.any((category, _) => disputed.any(item => item.category == category))
    :underinsurance => case.sum_insured is some(insured) and insured < (case.full_value else 0)
    :excess => case.excess is some(excess) and excess != 0
    :sum_insured => case.sum_insured is some(insured) and pays(case, []) > insured
  }
}

fn rounded(amount: Int, part: Int, whole: Int) -> Int {
  exact = i128(amount) * part
  Int(exact / whole) + if 2 * (exact % whole) > whole { 1 } else { 0 }
}

fn take_up_to(edit left: List<Int>, members: [Int], most: Int) {
  held = members.sum(i => left[i])
  if most > 0 { take_off(edit left, members, min(most, held)) }
}

fn take_off(edit left: List<Int>, members: [Int], amount: Int) {
  if amount == 0 { return }
  total = members.sum(i => left[i])
  in_turn = members.sorted_by(i => (-Int(i128(amount) * left[i] % total), i))
  var odd_pennies = amount
  for i in members {
    share = Int(i128(amount) * left[i] / total)
    left[i] -= share
    odd_pennies -= share
  }

  for i in in_turn[..odd_pennies] { left[i] -= 1 }
}
