// The orders that a few clauses can be put in.
import ./clauses { Clause }

pub type Order = List<Clause>

// Returns each arrangement of the clauses, starting with the one that they're in.
pub fn every_order(clauses: [Clause]) -> List<Order> {
  decreases clauses.size
  claim every order in result { is_permutation(order, clauses) }
  claim every order: Order {
    if is_permutation(order, clauses) { result.has(order) }
  }

  if clauses.is_empty() { return [[]] }
  var orders = List<Order>()
  for at, first in clauses {
    invariant every order in orders { is_permutation(order, clauses) }
    invariant every order: Order {
      if is_permutation(order, clauses) and order.size > 0 and clauses[..at].has(order[0]) {
        orders.has(order)
      }
    }

    others = clauses[..at] + clauses[at + 1..]
    endings = every_order(others)
    prove every order: Order {
      if is_permutation(order, clauses) and order.size > 0 and order[0] == first {
        is_permutation(order[1..], others)
          and endings.has(order[1..])
          and order == [first] + order[1..]
      }
    } by {
      rest_is_permutation(order, clauses, at)
    }

    orders.append(endings.map(rest => [first] + rest))
  }

  orders
}

proof fn rest_is_permutation(order: [Clause], clauses: [Clause], at: Int) {
  require 0 <= at < clauses.size and order.size > 0
  require is_permutation(order, clauses) and order[0] == clauses[at]
  claim is_permutation(order[1..], clauses[..at] + clauses[at + 1..])

  prove order == [order[0]] + order[1..]
  prove clauses == clauses[..at] + [clauses[at]] + clauses[at + 1..]
}

// One clause coming before another, though not always just before it.
pub data Precedence { earlier: Clause, later: Clause }

pub fn Precedence.holds_in(self, order: [Clause]) -> Bool {
  order.find(@earlier) is some(first) and order.find(@later) is some(second) and first < second
}

// Returns what all the orders have in common. It leaves out "A before C" if that follows from "A
// before B" and "B before C".
pub fn shared_precedences(orders: [Order]) -> List<Precedence> {
  claim every pair in result {
    every order in orders { pair.holds_in(order) }
  }

  if orders.is_empty() { return [] }
  pairs = Clause.all.flat_map(earlier => Clause.all.map(later => Precedence { earlier, later }))
  shared = pairs.filter(pair => orders.all(order => pair.holds_in(order)))
  shared.filter(pair => not follows_from(pair, shared))
}

fn follows_from(pair: Precedence, known: [Precedence]) -> Bool {
  Clause.all.any(middle => {
    known.has(Precedence { ..pair, later: middle })
      and known.has(Precedence { ..pair, earlier: middle })
  })
}
