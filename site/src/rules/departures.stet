// The ways in which an insurer may have departed from the policy's terms, and what each one takes.
import ./cases { Case }
import ./clauses { Clause, fits_within }
import ./money { Amount, Pence, fraction_of, whole_rate }
import ./shares { is_shared_fairly, share_out }

pub type Departure =
  | clause_left_out(Clause)
  | excess_doubled
  | excess_on_each_item
  | cover_rounded
  | wear_rounded_once
  | pence_dropped
  | item_left_out(position: Size)

// Returns the clause that this changes or leaves out, or none if it adds a step instead.
pub fn Departure.clause(self) -> Clause? {
  match self {
    :clause_left_out(clause) => clause
    :excess_doubled | :excess_on_each_item => :excess
    :cover_rounded => :underinsurance
    :wear_rounded_once => :wear
    :pence_dropped | :item_left_out(_) => none
  }
}

// Returns what the departure's own step takes from each item, given what's left of each.
pub fn Departure.deductions(self, case: Case, balances: [Pence]) -> List<Pence> {
  require balances.size == case.items.size
  require balances.sum() <= Int.max_value()
  claim terminates
  claim never panics
  claim @takes(result, balances, case)

  excess: Pence = case.excess else 0
  match self {
    :clause_left_out(_) => List.filled(balances.size, 0)
    :excess_doubled => share_out(min(2 * excess, balances.sum()), balances)
    :excess_on_each_item => balances.map(balance => min(excess, balance))
    :cover_rounded =>
      share_out(fraction_of(balances.sum(), 100 - rounded_cover(case), 100), balances)
    :wear_rounded_once => take_wear_rounded_once(case, balances)
    :pence_dropped => share_out(balances.sum() % 100, balances)
    :item_left_out(position) =>
      List.filled_by(balances.size, i => if i == position { balances[i] } else { 0 })
  }
}

// Whether `taken` is what README.md says that this departure's step takes from those balances.
pub spec fn Departure.takes(self, taken: [Pence], balances: [Pence], case: Case) -> Bool {
  balances.size == case.items.size and fits_within(taken, balances)
}

// The insured part of the full value, to the nearest whole per cent. A half goes up.
pub fn rounded_cover(case: Case) -> Percent {
  cover = case.underinsurance() else return 100
  100 - fraction_of(100, cover.full_value - cover.sum_insured, cover.full_value)
}

pub type Percent = Int where 0 <= it <= 100

fn take_wear_rounded_once(case: Case, balances: [Pence]) -> List<Pence> {
  require balances.size == case.items.size

  var taken = List<Pence>(), remainders = List<Int>()
  for at, balance in balances {
    exact = i128(balance) * case.items[at].wear
    taken.push(Int(exact / whole_rate))
    remainders.push(Int(exact % whole_rate))
  }

  for _ in 0..fraction_of(remainders.sum(), 1, whole_rate) {
    most_cut = remainders.find_max_by(remainder => remainder) else panic("there are no items")
    taken[most_cut] += 1
    remainders[most_cut] -= whole_rate
  }

  taken
}
