import ./money { Pence }

// Shares a deduction among items in proportion to their balances, by the largest remainder method.
// Each share is rounded down, and the odd pennies go to those that the rounding cut most.
pub fn share_out(amount: Pence, balances: [Pence]) -> List<Pence> {
  require amount <= balances.sum() <= Int.max_value()
  claim terminates
  claim never panics
  claim result.size == balances.size

  // No penny is lost or invented, and no item gives more than it has.
  claim result.sum() == amount
  claim every i, balance in balances { result[i] <= balance }

  claim is_in_proportion(result, balances)
  claim has_odd_pennies_in_turn(result, balances)

  if amount == 0 { return List.filled(balances.size, 0) }
  total = balances.sum()
  var shares = List<Pence>(), remainders = List<Int>()
  for at, balance in balances {
    invariant shares.size == at and remainders.size == at
    invariant shares.sum() * total + remainders.sum() == amount * balances[..at].sum()
    invariant every i in 0..at { shares[i] * total + remainders[i] == amount * balances[i] }
    invariant every remainder in remainders { 0 <= remainder < total }

    exact = i128(amount) * balance
    shares.push(Int(exact / total))
    remainders.push(Int(exact % total))
  }

  give_odd_pennies(edit shares, edit remainders, total, amount - shares.sum())
  shares
}

// Each amount has been rounded down, and has lost `remainders[i] / whole` of a penny. This gives a
// penny back to `count` of them: those with the largest remainders, and then the earliest.
pub fn give_odd_pennies(
  edit amounts: List<Pence>,
  edit remainders: List<Int>,
  whole: Pence,
  count: Pence,
) {
  proved require amounts.size == remainders.size
  proved require every i, remainder in remainders {
    remainder == 0 or (0 < remainder < whole and amounts[i] < Int.max_value())
  }

  // So many have lost something that none gets two pennies, and none that was exact gets one.
  proved require (count - 1) * whole < remainders.sum()
  claim terminates
  claim never panics
  claim amounts.sum() == (old amounts).sum() + count
  claim is_raised_in_turn(amounts, old amounts, old remainders)

  for given in 0..count {
    // Each that has had a penny was ahead of each that hasn't.
    invariant is_raised_in_turn(amounts, old amounts, old remainders)

    // A penny takes its remainder below zero, so that it isn't chosen again.
    invariant remainders.sum() == (old remainders).sum() - given * whole
    invariant every i, lost in old remainders {
      remainders[i] == if amounts[i] == (old amounts)[i] { lost } else { lost - whole }
    }

    most_cut = remainders.find_max_by(remainder => remainder) else panic("there are no items")
    amounts[most_cut] += 1
    remainders[most_cut] -= whole
  }
}

// Each amount is as it was, or else it has gained a penny and was ahead of each that hasn't.
spec fn is_raised_in_turn(amounts: [Pence], before: [Pence], remainders: [Int]) -> Bool {
  if amounts.size != before.size or remainders.size != before.size { return false }
  every up, won in remainders {
    if amounts[up] != before[up] {
      amounts[up] == before[up] + 1 and won > 0 and every down, lost in remainders {
        amounts[down] != before[down] or won > lost or (won == lost and up < down)
      }
    }
  }
}

// Only one way of sharing an amount is fair, as `fair_shares_are_unique` shows.
pub spec fn is_shared_fairly(shares: [Pence], balances: [Pence]) -> Bool {
  is_in_proportion(shares, balances) and has_odd_pennies_in_turn(shares, balances)
}

// Each share is less than a penny from its exact proportion of them all.
spec fn is_in_proportion(shares: [Pence], balances: [Pence]) -> Bool {
  (amount, total) = (shares.sum(), balances.sum())
  shares.size == balances.size and every i, balance in balances {
    amount == 0 or (shares[i] * total - amount * balance).abs() < total
  }
}

// A share that's rounded up had a larger remainder than any that isn't, or else an equal one and an
// earlier place.
spec fn has_odd_pennies_in_turn(shares: [Pence], balances: [Pence]) -> Bool {
  (amount, total) = (shares.sum(), balances.sum())
  shares.size == balances.size and every up in 0..shares.size {
    every down in 0..shares.size {
      won = amount * balances[up] - (shares[up] - 1) * total
      lost = amount * balances[down] - shares[down] * total
      if won < total and lost >= 0 { won > lost or (won == lost and up < down) }
    }
  }
}

// So no odd penny is left to the code's choice, where it could change what a later clause takes.
pub proof fn fair_shares_are_unique(one: [Pence], other: [Pence], balances: [Pence]) {
  require is_shared_fairly(one, balances) and is_shared_fairly(other, balances)
  require one.sum() == other.sum()
  claim one == other

  // To differ, they would have to move a penny between two items, each ahead of the other in turn.
  prove every up in 0..one.size {
    every down in 0..one.size { one[up] <= other[up] or one[down] >= other[down] }
  }
}
