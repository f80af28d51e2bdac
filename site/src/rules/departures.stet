// The ways in which an insurer may have departed from the policy's terms, and what each one takes.
import ./cases { Case, max_items }
import ./clauses { Clause, fits_within, is_fraction }
import ./money { Pence, fraction_of, whole_rate }
import ./shares { give_odd_pennies, is_shared_fairly, share_out }

pub type Departure =
  | clause_left_out(Clause)
  | excess_doubled
  | excess_on_each_item
  | cover_rounded
  | wear_rounded_once
  | pence_dropped
  | item_left_out(position: Size)

// Returns the clause that this applies in another way, or none if it adds or leaves out a step.
pub fn Departure.clause(self) -> Clause? {
  match self {
    :excess_doubled | :excess_on_each_item => :excess
    :cover_rounded => :underinsurance
    :wear_rounded_once => :wear
    :clause_left_out(_) | :pence_dropped | :item_left_out(_) => none
  }
}

// Returns what the departure's own step takes from each item, given what's left of each.
pub fn Departure.deductions(self, case: Case, balances: [Pence]) -> List<Pence> {
  require balances.size == case.items.size
  require balances.size <= max_items and balances.sum() <= Int.max_value()
  claim terminates
  claim never panics
  claim @takes(result, balances, case)

  excess: Pence = case.excess else 0
  disputed = case.only_disputed(balances)
  match self {
    :clause_left_out(_) => List.filled(balances.size, 0)
    :excess_doubled => share_out(min(2 * excess, disputed.sum()), disputed)
    :excess_on_each_item => disputed.map(balance => min(excess, balance))
    :cover_rounded =>
      share_out(fraction_of(disputed.sum(), 100 - rounded_cover(case), 100), disputed)
    :wear_rounded_once => take_wear_rounded_once(case, disputed)
    :pence_dropped => share_out(min(balances.sum() % 100, disputed.sum()), disputed)
    :item_left_out(position) =>
      List.filled_by(balances.size, i => if i == position { disputed[i] } else { 0 })
  }
}

// Whether `taken` is what README.md says that this departure's step takes from those balances.
pub spec fn Departure.takes(self, taken: [Pence], balances: [Pence], case: Case) -> Bool {
  if balances.size != case.items.size { return false }
  excess = case.excess else 0
  disputed = case.only_disputed(balances)
  fits_within(taken, disputed) and match self {
    :clause_left_out(_) => taken.sum() == 0
    :excess_doubled =>
      taken.sum() == min(2 * excess, disputed.sum()) and is_shared_fairly(taken, disputed)
    :excess_on_each_item => every i, balance in disputed { taken[i] == min(excess, balance) }
    :cover_rounded => is_fraction(taken.sum(), disputed.sum(), 100 - rounded_cover(case), 100)
      and is_shared_fairly(taken, disputed)
    :wear_rounded_once => is_wear_rounded_once(taken, disputed, case)
    :pence_dropped =>
      taken.sum() == min(balances.sum() % 100, disputed.sum()) and is_shared_fairly(taken, disputed)
    :item_left_out(position) => every i, balance in disputed {
      taken[i] == if i == position { balance } else { 0 }
    }
  }
}

// The total is the exact wear to the nearest penny, and each item is less than a penny from its
// own. One that's rounded up had a larger remainder than any that isn't, or else an equal one and
// an earlier place.
spec fn is_wear_rounded_once(taken: [Pence], balances: [Pence], case: Case) -> Bool {
  require taken.size == case.items.size and balances.size == case.items.size

  is_fraction(taken.sum(), exact_wear(balances, case, balances.size), 1, 100_00)
    and every up, item in case.items {
      over = taken[up] * 100_00 - balances[up] * item.wear
      over.abs() < 100_00 and every down, other in case.items {
        (won, lost) = (100_00 - over, balances[down] * other.wear - taken[down] * 100_00)
        if over > 0 and lost >= 0 { won > lost or (won == lost and up < down) }
      }
    }
}

// The wear on the first `count` items, in ten-thousandths of a penny.
spec fn exact_wear(balances: [Pence], case: Case, count: Int) -> Int {
  require 0 <= count <= balances.size and balances.size == case.items.size

  if count == 0 { return 0 }
  exact_wear(balances, case, count - 1) + balances[count - 1] * case.items[count - 1].wear
}

// The insured part of the full value, to the nearest whole per cent. A half goes up.
pub fn rounded_cover(case: Case) -> Percent {
  claim if case.underinsurance() is some(cover) {
    -cover.full_value
      < 2 * (result * cover.full_value - 100 * cover.sum_insured)
      <= cover.full_value
  }

  cover = case.underinsurance() else return 100
  100 - fraction_of(100, cover.full_value - cover.sum_insured, cover.full_value)
}

pub type Percent = Int where 0 <= it <= 100

fn take_wear_rounded_once(case: Case, balances: [Pence]) -> List<Pence> {
  require balances.size == case.items.size
  claim fits_within(result, balances) and is_wear_rounded_once(result, balances, case)

  var taken = List<Pence>(), remainders = List<Int>()
  for at, balance in balances {
    invariant taken.sum() * whole_rate + remainders.sum() == exact_wear(balances, case, at)

    exact = i128(balance) * case.items[at].wear
    taken.push(Int(exact / whole_rate))
    remainders.push(Int(exact % whole_rate))
  }

  // What the rounding down left over is rounded once.
  odd_pennies = fraction_of(remainders.sum(), 1, whole_rate)
  give_odd_pennies(edit taken, edit remainders, whole_rate, odd_pennies)
  taken
}
