// How much of a settlement is owed to rounding. A figure that's rounded another way moves by a
// penny, and one that's exact doesn't move.
import ./cases { Case }
import ./clauses { Clause }
import ./ledger { Step, settle }
import ./money { Pence, whole_rate }

// Counts the amounts that this order takes from an item, and that had to be rounded.
pub fn count_rounded(case: Case, order: [Clause]) -> Int {
  settle(case, order).steps.sum(step => rounded_in(step, case))
}

fn rounded_in(step: Step, case: Case) -> Int {
  :by_terms(clause) = step.operation else panic("an order keeps to the terms")
  disputed = case.only_disputed(step.before)
  match clause {
    :wear => count_inexact(step.taken, disputed, i => (case.items[i].wear, whole_rate))
    :limits => case.limits.keys().sum(category => {
      rounded_shares(case.only_in(category, step.taken), case.only_in(category, disputed))
    })
    :underinsurance => {
      cover = case.underinsurance() else panic("underinsurance isn't in force")
      uninsured = cover.full_value - cover.sum_insured
      count_inexact(step.taken, disputed, _ => (uninsured, cover.full_value))
    }
    :excess => rounded_shares(step.taken, disputed)
    :sum_insured => rounded_shares(case.only_disputed(step.taken), disputed)
      + rounded_shares(case.only_agreed(step.taken), case.only_agreed(step.before))
  }
}

fn rounded_shares(shares: [Pence], balances: [Pence]) -> Int {
  (amount, total) = (shares.sum(), balances.sum())
  count_inexact(shares, balances, _ => (amount, total))
}

// `fraction` gives the part of an item's balance that was due, as a numerator and a denominator.
fn count_inexact(taken: [Pence], balances: [Pence], fraction: fn(Size) -> (Int, Int)) -> Int {
  var count = 0
  for i, balance in balances {
    (part, whole) = fraction(i)
    if i128(taken[i]) * whole != i128(balance) * part { count += 1 }
  }

  count
}
