import ./money { Pence }

// Shares a deduction among items in proportion to their balances, by the largest remainder method.
// Each share is rounded down, and the odd pennies go to those that the rounding cut most.
pub fn share_out(amount: Pence, balances: [Pence]) -> List<Pence> {
  require amount <= balances.sum() <= Int.max_value()
  claim terminates
  claim never panics
  claim result.size == balances.size

  // No penny is lost or invented, and no item gives more than it has.
  claim result.sum() == amount
  claim every i, balance in balances { result[i] <= balance }

  claim is_in_proportion(result, balances)
  claim has_odd_pennies_in_turn(result, balances)

  if amount == 0 { return List.filled(balances.size, 0) }
  total = balances.sum()
  var shares = List<Pence>(), remainders = List<Int>()
  for at, balance in balances {
    invariant shares.size == at and remainders.size == at
    invariant shares.sum() * total + remainders.sum() == amount * balances[..at].sum()
    invariant every i in 0..at { shares[i] * total + remainders[i] == amount * balances[i] }
    invariant every remainder in remainders { 0 <= remainder < total }

    exact = i128(amount) * balance
    shares.push(Int(exact / total))
    remainders.push(Int(exact % total))
  }

  for given in shares.sum()..amount {
    invariant shares.size == balances.size and remainders.size == balances.size
    invariant shares.sum() == given and remainders.sum() == (amount - given) * total
    invariant every i, balance in balances { shares[i] * total + remainders[i] == amount * balance }
    invariant every remainder in remainders { -total < remainder < total }
    invariant every up, over in remainders {
      every down, cut in remainders {
        if over < 0 and cut >= 0 { over + total > cut or (over + total == cut and up < down) }
      }
    }

    most_cut = remainders.find_max_by(remainder => remainder) else panic("there are no items")
    shares[most_cut] += 1
    remainders[most_cut] -= total
  }

  shares
}

// Only one way of sharing an amount is fair, as `fair_shares_are_unique` shows.
pub spec fn is_shared_fairly(shares: [Pence], balances: [Pence]) -> Bool {
  is_in_proportion(shares, balances) and has_odd_pennies_in_turn(shares, balances)
}

// Each share is less than a penny from its exact proportion of them all.
spec fn is_in_proportion(shares: [Pence], balances: [Pence]) -> Bool {
  (amount, total) = (shares.sum(), balances.sum())
  shares.size == balances.size and every i, balance in balances {
    amount == 0 or (shares[i] * total - amount * balance).abs() < total
  }
}

// A share that's rounded up had a larger remainder than any that isn't, or else an equal one and an
// earlier place.
spec fn has_odd_pennies_in_turn(shares: [Pence], balances: [Pence]) -> Bool {
  (amount, total) = (shares.sum(), balances.sum())
  shares.size == balances.size and every up in 0..shares.size {
    every down in 0..shares.size {
      won = amount * balances[up] - (shares[up] - 1) * total
      lost = amount * balances[down] - shares[down] * total
      if won < total and lost >= 0 { won > lost or (won == lost and up < down) }
    }
  }
}

// So no odd penny is left to the code's choice, where it could change what a later clause takes.
pub proof fn fair_shares_are_unique(one: [Pence], other: [Pence], balances: [Pence]) {
  require is_shared_fairly(one, balances) and is_shared_fairly(other, balances)
  require one.sum() == other.sum()
  claim one == other

  // To differ, they would have to move a penny between two items, each ahead of the other in turn.
  prove every up in 0..one.size {
    every down in 0..one.size { one[up] <= other[up] or one[down] >= other[down] }
  }
}
