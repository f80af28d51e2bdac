// Looks for a departure from the terms that pays the offer, when no order of them does.
import ./cases { Case, max_items }
import ./clauses { Clause }
import ./departures { Departure }
import ./ledger { Ledger, settle, work_through }
import ./money { Pence }
import ./operations { departing_by }
import ./orders { Order, every_order }
import ./search { Search }

// With more items than this, leaving each one out isn't tried.
pub const most_items_to_leave_out = 50

// A departure that pays exactly the offer in `matches` of its orders, of which `order` is the
// first.
pub type ListedDeparture {
  pub readonly departure: Departure,
  pub readonly order: Order,
  pub readonly matches: Int,
  pub readonly tried: Int,
}

pub fn ListedDeparture.ledger(self, case: Case) -> Ledger {
  claim if @is_true_of(case) { case.offer is some(offer) and result.payable.sum() == offer }

  work_through(case, departing_by(@departure, @order))
}

pub spec fn ListedDeparture.is_true_of(self, case: Case) -> Bool {
  is_match(@departure, @order, case) and 1 <= @matches <= @tried
}

// No order explains the offer, and this is a departure that's tried and pays it in some order.
pub spec fn should_be_listed(departure: Departure, case: Case) -> Bool {
  no_order_explains(case)
    and is_tried(departure, case)
    and any order: Order { is_match(departure, order, case) }
}

spec fn no_order_explains(case: Case) -> Bool {
  case.items.size <= max_items and case.offer is some(offer) and every order: Order {
    if is_permutation(order, case.clauses_in_force()) { settle(case, order).payable.sum() != offer }
  }
}

spec fn is_tried(departure: Departure, case: Case) -> Bool {
  match departure {
    :clause_left_out(clause) => clause != :sum_insured and clause.is_in_force(case)
    :excess_doubled | :excess_on_each_item => Clause.excess.is_in_force(case)
    :cover_rounded => Clause.underinsurance.is_in_force(case)
    :wear_rounded_once => Clause.wear.is_in_force(case)
    :pence_dropped => true
    :item_left_out(position) =>
      position < case.items.size <= 50 and not case.items[position].is_agreed
  }
}

spec fn is_match(departure: Departure, order: Order, case: Case) -> Bool {
  case.items.size <= max_items
    and is_permutation(order, clauses_kept(departure, case))
    and case.offer is some(offer)
    and work_through(case, departing_by(departure, order)).payable.sum() == offer
}

// Whether there's an offer, and no order explains it.
pub fn is_unexplained(searched: Search) -> Bool {
  claim result == no_order_explains(searched.case)

  searched.case.offer is not none and searched.trials.all(trial => trial.verdict != :explains)
}

// The departures that apply to this case, in the sequence in which they're listed.
pub fn departures_to_try(case: Case) -> List<Departure> {
  claim every departure: Departure { result.has(departure) == is_tried(departure, case) }

  to_leave_out = case.clauses_in_force().filter(clause => clause != :sum_insured)
  var tried: List<Departure> = to_leave_out.map(clause => :clause_left_out(clause))
  changes: List<Departure> = [
    :excess_doubled, :excess_on_each_item, :cover_rounded, :wear_rounded_once,
  ]
  tried.append(changes.filter(it => it.clause() is some(clause) and clause.is_in_force(case)))
  tried.push(:pence_dropped)
  prove every departure: Departure {
    tried.has(departure) == (is_tried(departure, case) and departure is not :item_left_out(_))
  }

  tried + items_to_leave_out(case)
}

fn items_to_leave_out(case: Case) -> List<Departure> {
  claim every departure: Departure {
    result.has(departure) == (is_tried(departure, case) and departure is :item_left_out(_))
  }

  if case.items.size > most_items_to_leave_out { return [] }
  var tried = List<Departure>()
  for at, item in case.items {
    if not item.is_agreed { tried.push(:item_left_out(at)) }
  }

  tried
}

pub fn list_departures(searched: Search) -> List<ListedDeparture> {
  claim terminates
  claim never panics except ["deep recursion"]
  claim every listed in result {
    listed.is_true_of(searched.case) and should_be_listed(listed.departure, searched.case)
  }

  claim every departure: Departure {
    if should_be_listed(departure, searched.case) {
      result.any(listed => listed.departure == departure)
    }
  }

  if not is_unexplained(searched) { return [] }
  departures_to_try(searched.case).filter_map(departure => try_departure(searched.case, departure))
}

// Returns what would be listed for this departure, if any, without trying the others.
pub fn listing_for(departure: Departure, searched: Search) -> ListedDeparture? {
  claim (result is not none) == should_be_listed(departure, searched.case)
  claim if result is some(listed) {
    listed.departure == departure and listed.is_true_of(searched.case)
  }

  if not is_unexplained(searched) or not departures_to_try(searched.case).has(departure) {
    return none
  }

  try_departure(searched.case, departure)
}

fn try_departure(case: Case, departure: Departure) -> ListedDeparture? {
  require case.items.size <= max_items
  claim terminates
  claim never panics except ["deep recursion"]
  claim if result is some(listed) { listed.departure == departure and listed.is_true_of(case) }
  claim if result is none {
    every order: Order { not is_match(departure, order, case) }
  }

  offer = try case.offer

  // These come as in a dictionary, with the clauses numbered in the caseworker's order.
  orders = every_order(clauses_kept(departure, case))
  var matches = List<Order>()
  for at, order in orders {
    // Until one is found, no order so far is a match.
    invariant every missed in orders[..at] {
      matches.size > 0 or not is_match(departure, missed, case)
    }

    if amount_paid(case, departure, order) == offer { matches.push(order) }
  }

  ListedDeparture {
    departure,
    order: try matches.first(),
    matches: matches.size,
    tried: orders.size,
  }
}

fn amount_paid(case: Case, departure: Departure, order: [Clause]) -> Pence {
  require case.items.size <= max_items
  claim terminates
  claim never panics
  claim result == work_through(case, departing_by(departure, order)).payable.sum()

  work_through(case, departing_by(departure, order)).payable.sum()
}

// The caseworker's order, less any clause that the departure leaves out.
fn clauses_kept(departure: Departure, case: Case) -> Order {
  claim every clause: Clause {
    result.has(clause) == (clause.is_in_force(case) and departure != :clause_left_out(clause))
  }

  claim result.all_distinct(clause => clause)

  order = case.order()
  prove order.all_distinct(clause => clause)
  order.filter(clause => departure != :clause_left_out(clause))
}

// No departure that's tried pays more than the sum insured, in any order, and none skips a step.
pub proof fn departs_within_sum_insured(case: Case, departure: Departure, order: Order) {
  require case.items.size <= max_items and is_tried(departure, case)
  require is_permutation(order, clauses_kept(departure, case))

  spec operations = departing_by(departure, order)
  claim work_through(case, operations).operations() == operations
  claim if case.sum_insured is some(insured) {
    work_through(case, operations).payable.sum() <= insured
  }
}
