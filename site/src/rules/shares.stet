import ./money { Pence }

// Shares a deduction among items in proportion to their balances, by the largest remainder method.
// Each share is rounded down, and the odd pennies go to those that the rounding cut most.
pub fn share_out(amount: Pence, balances: [Pence]) -> List<Pence> {
  require amount <= balances.sum()
  claim result.size == balances.size

  // No penny is lost or invented, and no item gives more than it has.
  claim result.sum() == amount
  claim every i, balance in balances { result[i] <= balance }

  claim is_in_proportion(result, balances)

  if amount == 0 { return List.filled(balances.size, 0) }
  total = balances.sum()
  var shares = List<Pence>(), remainders = List<Int>()
  for at, balance in balances {
    invariant shares.size == at and remainders.size == at
    invariant shares.sum() * total + remainders.sum() == amount * balances[..at].sum()
    invariant every i in 0..at { shares[i] * total + remainders[i] == amount * balances[i] }
    invariant every remainder in remainders { 0 <= remainder < total }

    exact = i128(amount) * balance
    shares.push(Int(exact / total))
    remainders.push(Int(exact % total))
  }

  for given in shares.sum()..amount {
    invariant shares.size == balances.size and remainders.size == balances.size
    invariant shares.sum() == given and remainders.sum() == (amount - given) * total
    invariant every i, balance in balances { shares[i] * total + remainders[i] == amount * balance }
    invariant every remainder in remainders { -total < remainder < total }

    most_cut = remainders.find_max_by(remainder => remainder) else panic("there are no items")
    shares[most_cut] += 1
    remainders[most_cut] -= total
  }

  shares
}

// Each share is less than a penny from its exact proportion of them all.
pub spec fn is_in_proportion(shares: [Pence], balances: [Pence]) -> Bool {
  (amount, total) = (shares.sum(), balances.sum())
  shares.size == balances.size and every i, balance in balances {
    amount == 0 or (shares[i] * total - amount * balance).abs() < total
  }
}
