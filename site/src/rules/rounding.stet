// How much of a settlement is owed to rounding. A figure that's rounded another way moves by a
// penny, and one that's exact doesn't move.
import ./cases { Case }
import ./clauses { Clause }
import ./ledger { Step, settle }
import ./money { Pence, whole_rate }

pub type Rounding = down | up

// Counts the amounts that this order takes from an item, and that aren't its exact deduction. That
// includes a share of a rounded total which misses an exact figure in whole pence.
pub fn count_rounded(case: Case, order: [Clause]) -> Int {
  settle(case, order).steps.sum(step => rounded_in(step, case))
}

fn rounded_in(step: Step, case: Case) -> Int {
  :by_terms(clause) = step.operation else panic("an order keeps to the terms")
  var count = 0
  for i, exact in exact_deductions(clause, case, step.before) {
    if not (exact.down == step.taken[i] == exact.up) { count += 1 }
  }

  count
}

// What this order would pay if each item's exact deduction were rounded the same way at every step.
pub fn pays_if_rounded(case: Case, order: [Clause], way: Rounding) -> Pence {
  var balances = case.amounts_claimed()
  for clause in order {
    for i, exact in exact_deductions(clause, case, balances) {
      balances[i] -= if way == :down { exact.down } else { exact.up }
    }
  }

  balances.sum()
}

// An exact amount, as the whole pennies on either side of it. They're equal if it's whole.
data Exact { down: Pence, up: Pence }

// What each clause would take from each item if nothing were rounded. No claim ties this to
// `Clause.deductions`, so the two have to be changed together.
fn exact_deductions(clause: Clause, case: Case, balances: [Pence]) -> List<Exact> {
  disputed = case.only_disputed(balances)
  (total, in_dispute) = (balances.sum(), disputed.sum())
  match clause {
    :wear =>
      List.filled_by(disputed.size, i => part_of(disputed[i], case.items[i].wear, whole_rate))
    :limits => {
      (totals, disputes) = (by_category(case, balances), by_category(case, disputed))
      List.filled_by(disputed.size, i => {
        category = case.items[i].category[..]
        limit = case.limits.get(category) else return Exact { down: 0, up: 0 }
        part_of(disputed[i], totals[category] - limit, disputes[category])
      })
    }
    :underinsurance => {
      cover = case.underinsurance() else panic("underinsurance isn't in force")
      uninsured = cover.full_value - cover.sum_insured
      disputed.map(balance => part_of(balance, uninsured, cover.full_value))
    }
    :excess => disputed.map(balance => part_of(balance, case.excess else 0, in_dispute))
    :sum_insured => {
      insured = case.ceiling() else panic("the sum insured isn't in force")
      agreed = total - in_dispute
      List.filled_by(balances.size, i => {
        if case.items[i].is_agreed { return part_of(balances[i], agreed - insured, agreed) }
        part_of(balances[i], total - insured, in_dispute)
      })
    }
  }
}

// Returns `part / whole` of a balance. No clause takes less than nothing, or more than there is.
fn part_of(balance: Pence, part: Int, whole: Pence) -> Exact {
  if part <= 0 { return Exact { down: 0, up: 0 } }
  if part >= whole { return Exact { down: balance, up: balance } }
  exact = i128(balance) * part
  Exact { down: Int(exact / whole), up: Int((exact + whole - 1) / whole) }
}

fn by_category(case: Case, amounts: [Pence]) -> Map<Text, Pence> {
  var totals = Map<Text, Pence>()
  for i, item in case.items { totals.get_or_insert(item.category, 0) += amounts[i] }
  totals
}
