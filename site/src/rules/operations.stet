// What one step of a settlement does.
import ./cases { Case, max_items }
import ./clauses { Clause, fits_within }
import ./departures { Departure }
import ./money { Pence }

pub type Operation = by_terms(Clause) | departing(Departure)

// Returns the clause that this applies, in whatever way, or none for a departure's extra step.
pub fn Operation.clause(self) -> Clause? {
  match self {
    :by_terms(clause) => clause
    :departing(departure) => departure.clause()
  }
}

// Tells a settlement's steps apart, as each has a clause of its own and at most one is extra.
pub fn Operation.id(self) -> Str { @clause()?.name else "extra" }

// Returns what this takes from each item, given what's left of each.
pub fn Operation.deductions(self, case: Case, balances: [Pence]) -> List<Pence> {
  require balances.size == case.items.size
  require balances.size <= max_items and balances.sum() <= Int.max_value()
  claim terminates
  claim never panics
  claim fits_within(result, balances) and @takes(result, balances, case)
  claim @spares_agreed(result, case)

  match self {
    :by_terms(clause) => clause.deductions(case, balances)
    :departing(departure) => departure.deductions(case, balances)
  }
}

pub spec fn Operation.takes(self, taken: [Pence], balances: [Pence], case: Case) -> Bool {
  match self {
    :by_terms(clause) => clause.takes(taken, balances, case)
    :departing(departure) => departure.takes(taken, balances, case)
  }
}

// Nothing but the sum insured takes a penny from an agreed item.
pub spec fn Operation.spares_agreed(self, taken: [Pence], case: Case) -> Bool {
  self == :by_terms(:sum_insured)
    or (taken.size == case.items.size
      and every i, item in case.items { not item.is_agreed or taken[i] == 0 })
}

pub fn by_terms(order: [Clause]) -> List<Operation> { order.map(clause => :by_terms(clause)) }

// The operations that apply the clauses in this order, with this one departure from the terms.
pub fn departing_by(departure: Departure, order: [Clause]) -> List<Operation> {
  claim if order.all_distinct(clause => clause) { result.all_distinct(each => each.clause()) }
  claim result.has(:by_terms(:sum_insured)) == order.has(:sum_insured)

  own = Operation.departing(departure)
  match departure {
    :item_left_out(_) => [own] + by_terms(order)
    :pence_dropped => by_terms(order) + [own]
    else => order.map(clause => if departure.clause() == clause { own } else { :by_terms(clause) })
  }
}
