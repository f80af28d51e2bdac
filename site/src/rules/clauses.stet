// What each of the policy's clauses takes from each item. A clause works on the balances that the
// clauses before it have left, which is why their order matters.
import ./cases { Case }
import ./money { Pence, fraction_of, whole_rate }
import ./padding { is_rising, zeros_add_nothing, zeros_bear_nothing }
import ./shares { is_shared_fairly, share_out }

// `phrase` names the clause in the middle of a sentence.
pub table Clause | title: Str        | phrase: Str {
  wear           | "Wear"            | "the deduction for wear"
  limits         | "Category limits" | "the category limits"
  underinsurance | "Underinsurance"  | "the reduction for underinsurance"
  excess         | "Excess"          | "the excess"
  sum_insured    | "Sum insured"     | "the sum insured"
}

// Whether the case has terms for this clause. It may still take nothing in some orders.
pub fn Clause.is_in_force(self, case: Case) -> Bool {
  match self {
    :wear => case.items.any(item => not item.is_agreed and item.wear > 0)
    :limits => case.items.any(item => not item.is_agreed and case.limits.has(item.category))
    :underinsurance => case.underinsurance() is not none
    :excess => (case.excess else 0) > 0
    :sum_insured => case.ceiling() is not none
  }
}

// Returns what the clause takes from each item, given what's left of each. If a clause changes, so
// must `exact_deductions` in rounding.stet, which has the same sums with nothing rounded.
pub fn Clause.deductions(self, case: Case, balances: [Pence]) -> List<Pence> {
  require balances.size == case.items.size
  require balances.sum() <= Int.max_value()
  claim terminates
  claim never panics
  claim @takes(result, balances, case)

  // So leaving out a clause that isn't in force can't change a figure.
  claim if not @is_in_force(case) {
    every amount in result { amount == 0 }
  }

  match self {
    :wear => take_wear(case, case.only_disputed(balances))
    :limits => take_over_limits(case, balances)
    :underinsurance => take_underinsurance(case, case.only_disputed(balances))
    :excess => take_excess(case, case.only_disputed(balances))
    :sum_insured => take_over_sum_insured(case, balances)
  }
}

// Whether `taken` is what the policy's terms say that this clause takes from those balances.
pub spec fn Clause.takes(self, taken: [Pence], balances: [Pence], case: Case) -> Bool {
  balances.size == case.items.size and fits_within(taken, balances) and match self {
    :wear => is_wear(taken, case.only_disputed(balances), case)
    :limits => is_over_limits(taken, balances, case)
    :underinsurance => is_uninsured_part(taken, case.only_disputed(balances), case)
    :excess => is_excess(taken, case.only_disputed(balances), case)
    :sum_insured => is_over_sum_insured(taken, balances, case)
  }
}

// With nothing agreed, each clause works on the whole of every balance.
pub proof fn nothing_agreed_spares_nothing(
  clause: Clause,
  taken: [Pence],
  balances: [Pence],
  case: Case,
) {
  require not case.has_agreed_items() and clause.takes(taken, balances, case)
  claim case.only_disputed(balances) == balances
  claim if clause == :limits {
    every category, limit in case.limits {
      is_cut_to(limit, case.only_in(category, taken), case.only_in(category, balances))
    }
  }

  claim if clause == :sum_insured and case.ceiling() is some(insured) {
    is_cut_to(insured, taken, balances)
  }
}

spec fn is_wear(taken: [Pence], balances: [Pence], case: Case) -> Bool {
  require taken.size == case.items.size and balances.size == case.items.size

  every i, item in case.items { is_fraction(taken[i], balances[i], item.wear, 100_00) }
}

// A category loses just what it's over its limit by, as far as its disputed items go, and an item
// with no limit loses nothing.
spec fn is_over_limits(taken: [Pence], balances: [Pence], case: Case) -> Bool {
  require taken.size == case.items.size and balances.size == case.items.size

  (every i, item in case.items { case.limits.has(item.category) or taken[i] == 0 })
    and every category, limit in case.limits {
      is_cut_towards(
        limit,
        case.only_in(category, taken),
        case.only_in(category, case.only_disputed(balances)),
        case.only_in(category, balances).sum(),
      )
    }
}

spec fn is_uninsured_part(taken: [Pence], balances: [Pence], case: Case) -> Bool {
  if case.sum_insured is some(insured) and case.full_value is some(value) and insured < value {
    is_fraction(taken.sum(), balances.sum(), value - insured, value)
      and is_shared_fairly(taken, balances)
  } else {
    every amount in taken { amount == 0 }
  }
}

// The customer bears the excess once for the whole claim, and never ends up owing any of it.
spec fn is_excess(taken: [Pence], balances: [Pence], case: Case) -> Bool {
  taken.sum() == min(case.excess else 0, balances.sum()) and is_shared_fairly(taken, balances)
}

// The items together lose just what they're over the sum insured by, if the claim was ever over it.
// The agreed ones lose only what they're over it by on their own.
spec fn is_over_sum_insured(taken: [Pence], balances: [Pence], case: Case) -> Bool {
  require taken.size == case.items.size and balances.size == case.items.size

  if case.sum_insured is some(insured) and case.items.sum(item => Int(item.claimed)) > insured {
    taken.sum() == max(balances.sum() - insured, 0)
      and is_shared_fairly(case.only_disputed(taken), case.only_disputed(balances))
      and is_cut_to(insured, case.only_agreed(taken), case.only_agreed(balances))
  } else {
    every amount in taken { amount == 0 }
  }
}

spec fn is_cut_to(limit: Int, cut: [Pence], balances: [Pence]) -> Bool {
  fits_within(cut, balances)
    and is_shared_fairly(cut, balances)
    and cut.sum() == max(balances.sum() - limit, 0)
}

// `total` counts the agreed items too, but only the disputed ones are cut.
spec fn is_cut_towards(limit: Int, cut: [Pence], disputed: [Pence], total: Int) -> Bool {
  fits_within(cut, disputed)
    and is_shared_fairly(cut, disputed)
    and cut.sum() == min(max(total - limit, 0), disputed.sum())
}

pub spec fn fits_within(taken: [Pence], balances: [Pence]) -> Bool {
  taken.size == balances.size and every i, balance in balances { taken[i] <= balance }
}

// Whether `taken` is `part / whole` of `amount` to the nearest penny, with a half rounded down.
pub spec fn is_fraction(taken: Int, amount: Int, part: Int, whole: Int) -> Bool {
  -whole <= 2 * (taken * whole - amount * part) < whole
}

fn take_wear(case: Case, balances: [Pence]) -> List<Pence> {
  require balances.size == case.items.size
  claim fits_within(result, balances) and is_wear(result, balances, case)

  List.filled_by(balances.size, i => fraction_of(balances[i], case.items[i].wear, whole_rate))
}

fn take_over_limits(case: Case, balances: [Pence]) -> List<Pence> {
  require balances.size == case.items.size
  proved require balances.sum() <= Int.max_value()
  claim never panics
  claim fits_within(result, balances) and is_over_limits(result, balances, case)

  // Each category looks at just its own items, since a search takes this step thousands of times.
  var taken = List.filled(balances.size, Pence(0))
  groups = positions_by_category(case)
  for category, members in groups {
    invariant fits_within(taken, balances)
    invariant every i, item in case.items { case.limits.has(item.category) or taken[i] == 0 }
    invariant every name, most in case.limits {
      if groups.has(name) and not _rest.has(name) {
        is_cut_towards(
          most,
          case.only_in(name, taken),
          case.only_in(name, case.only_disputed(balances)),
          case.only_in(name, balances).sum(),
        )
      }
    }

    limit = case.limits.get(category) else continue
    spec before = taken
    cut_category(edit taken, case, category, members, balances, limit)
    prove every name, _ in case.limits {
      name == category or case.only_in(name, taken) == case.only_in(name, before)
    }
  }

  taken
}

fn positions_by_category(case: Case) -> Map<Text, List<Size>> {
  claim every item in case.items { result.has(item.category) }
  claim every category, members in result { are_members(members, category, case) }

  positions: List<Size> = List.filled_by(case.items.size, i => i)
  positions.group_by(i => case.items[i].category)
}

// These are the positions of the category's items, in order.
spec fn are_members(members: [Size], category: Str, case: Case) -> Bool {
  is_rising(members, case.items.size)
    and every i, item in case.items { members.has(i) == (item.category == category) }
}

fn cut_category(
  edit taken: List<Pence>,
  case: Case,
  category: Str,
  members: [Size],
  balances: [Pence],
  limit: Pence,
) {
  proved require balances.size == case.items.size and taken.size == balances.size
  proved require are_members(members, category, case)
  proved require balances.sum() <= Int.max_value()
  claim terminates
  claim never panics
  claim taken.size == balances.size
  claim every i, item in case.items { item.category == category or taken[i] == (old taken)[i] }
  claim is_cut_towards(
    limit,
    case.only_in(category, taken),
    case.only_in(category, case.only_disputed(balances)),
    case.only_in(category, balances).sum(),
  )

  spec counted = members.map(i => balances[i])
  own: List<Pence> = members.map(i => if case.items[i].is_agreed { 0 } else { balances[i] })
  spec disputed = case.only_in(category, case.only_disputed(balances))
  proof zeros_add_nothing(counted, members, case.only_in(category, balances))
  proof zeros_add_nothing(own, members, disputed)
  over = max(members.sum(i => balances[i]) - limit, 0)
  cut = share_out(min(over, own.sum()), own)
  for at, i in members {
    invariant taken.size == balances.size
    invariant every done in 0..at { taken[members[done]] == cut[done] }
    invariant every j, item in case.items {
      item.category == category or taken[j] == (old taken)[j]
    }

    taken[i] = cut[at]
  }

  proof zeros_add_nothing(cut, members, case.only_in(category, taken))
  proof zeros_bear_nothing(cut, own, members, case.only_in(category, taken), disputed)
}

// The reduction is rounded once, on the total, as it would be by hand.
fn take_underinsurance(case: Case, balances: [Pence]) -> List<Pence> {
  proved require balances.sum() <= Int.max_value()
  claim fits_within(result, balances) and is_uninsured_part(result, balances, case)

  cover = case.underinsurance() else return List.filled(balances.size, 0)
  uninsured = cover.full_value - cover.sum_insured
  share_out(fraction_of(balances.sum(), uninsured, cover.full_value), balances)
}

fn take_excess(case: Case, balances: [Pence]) -> List<Pence> {
  proved require balances.sum() <= Int.max_value()
  claim fits_within(result, balances) and is_excess(result, balances, case)

  share_out(min(case.excess else 0, balances.sum()), balances)
}

// No policy pays more than its sum insured, so this is the one clause that may cut an agreed item.
fn take_over_sum_insured(case: Case, balances: [Pence]) -> List<Pence> {
  require balances.size == case.items.size
  proved require balances.sum() <= Int.max_value()
  claim never panics
  claim fits_within(result, balances) and is_over_sum_insured(result, balances, case)

  ceiling = case.ceiling() else return List.filled(balances.size, 0)
  (disputed, agreed) = (case.only_disputed(balances), case.only_agreed(balances))
  from_disputed = share_out(min(max(balances.sum() - ceiling, 0), disputed.sum()), disputed)
  from_agreed = share_out(max(agreed.sum() - ceiling, 0), agreed)
  taken = List.filled_by(balances.size, i => {
    if case.items[i].is_agreed { from_agreed[i] } else { from_disputed[i] }
  })

  prove case.only_disputed(taken) == from_disputed
  prove case.only_agreed(taken) == from_agreed
  taken
}
