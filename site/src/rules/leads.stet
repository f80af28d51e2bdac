// Looks for a departure from the terms that pays the offer, when no order of them does.
import ./cases { Case }
import ./clauses { Clause }
import ./departures { Departure }
import ./ledger { Ledger, work_through }
import ./operations { departing_by }
import ./orders { Order, every_order }
import ./search { Search }

// With more items than this, leaving each one out isn't tried.
pub const most_items_to_leave_out = 50

// A departure that pays exactly the offer in `matches` of its orders, of which `order` is the
// first.
pub type Lead {
  pub readonly departure: Departure,
  pub readonly order: Order,
  pub readonly matches: Int,
  pub readonly tried: Int,
}

pub fn Lead.steps(self, case: Case) -> Ledger {
  work_through(case, departing_by(@departure, @order))
}

// Whether there's an offer, and no order explains it.
pub fn is_unexplained(searched: Search) -> Bool {
  searched.case.offer is not none and searched.trials.all(trial => trial.verdict != :explains)
}

// The departures that apply to this case, in the sequence in which they're listed.
pub fn departures_to_try(case: Case) -> List<Departure> {
  of_clauses: List<Departure> = [
    :clause_left_out(:wear),
    :clause_left_out(:limits),
    :clause_left_out(:underinsurance),
    :clause_left_out(:excess),
    :excess_doubled,
    :excess_on_each_item,
    :cover_rounded,
    :wear_rounded_once,
  ]
  var tried = of_clauses.filter(it => it.clause() is some(clause) and clause.is_in_force(case))
  tried.push(:pence_dropped)
  if case.items.size <= most_items_to_leave_out {
    for position in 0..case.items.size { tried.push(:item_left_out(position)) }
  }

  tried
}

pub fn find_leads(searched: Search) -> List<Lead> {
  if not is_unexplained(searched) { return [] }
  departures_to_try(searched.case).filter_map(departure => try_departure(searched.case, departure))
}

// Returns the lead that would be listed for this departure, if any, without trying the others.
pub fn lead_for(departure: Departure, searched: Search) -> Lead? {
  if not is_unexplained(searched) or not departures_to_try(searched.case).has(departure) {
    return none
  }

  try_departure(searched.case, departure)
}

fn try_departure(case: Case, departure: Departure) -> Lead? {
  offer = try case.offer
  orders = every_order(case.order().filter(clause => departure != :clause_left_out(clause)))
  matches = orders.filter(
    order => work_through(case, departing_by(departure, order)).payable.sum() == offer
  )
  Lead { departure, order: try matches.first(), matches: matches.size, tried: orders.size }
}
