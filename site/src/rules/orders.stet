// The orders that a few clauses can be put in.
import ./clauses { Clause }

pub type Order = List<Clause>

// Returns each arrangement of the clauses, starting with the one that they're in.
pub fn every_order(clauses: [Clause]) -> List<Order> {
  decreases clauses.size
  claim every order in result { is_permutation(order, clauses) }
  claim if clauses.all_distinct(clause => clause) { result.all_distinct(order => order) }
  claim every order: Order {
    if is_permutation(order, clauses) { result.has(order) }
  }

  if clauses.is_empty() { return [[]] }
  var orders = List<Order>()
  for at, first in clauses {
    // The orders so far all start with an earlier clause, so none of the next can repeat one.
    invariant every order in orders { order.size > 0 and clauses[..at].has(order[0]) }
    invariant every order: Order {
      if is_permutation(order, clauses) and order.size > 0 and clauses[..at].has(order[0]) {
        orders.has(order)
      }
    }

    others = clauses[..at] + clauses[at + 1..]
    endings = every_order(others)
    prove every order: Order {
      if is_permutation(order, clauses) and order.size > 0 and order[0] == first {
        is_permutation(order[1..], others)
          and endings.has(order[1..])
          and order == [first] + order[1..]
      }
    } by {
      rest_is_permutation(order, clauses, at)
    }

    orders.append(endings.map(rest => [first] + rest))
  }

  orders
}

proof fn rest_is_permutation(order: [Clause], clauses: [Clause], at: Int) {
  require 0 <= at < clauses.size and order.size > 0
  require is_permutation(order, clauses) and order[0] == clauses[at]
  claim is_permutation(order[1..], clauses[..at] + clauses[at + 1..])
}
