// Compares orders with the insurer's offer. Wherever the page says that an order explains the
// offer, that comes from `try_order`.
import ./cases { Case, max_items }
import ./clauses { Clause }
import ./ledger { settle }
import ./money { Pence }
import ./orders { Order, every_order }

pub type Verdict = no_offer | explains | pays_more(Pence) | pays_less(Pence)

pub type Trial {
  pub readonly order: Order,
  pub readonly pays: Pence,
  pub readonly verdict: Verdict,
}

pub fn try_order(case: Case, order: [Clause]) -> Trial {
  // An order that left out a clause could match the offer by chance.
  proved require is_permutation(order, case.clauses_in_force())
  require case.items.size <= max_items
  claim terminates
  claim never panics
  claim result.order == order and result.is_true_of(case)

  settled = settle(case, order)
  prove settled.payable.sum() <= settled.claimed.sum()
  pays = settled.payable.sum()
  verdict: Verdict = match case.offer {
    none => :no_offer
    some(offer) if pays > offer => :pays_more(pays - offer)
    some(offer) if pays < offer => :pays_less(offer - pays)
    else => :explains
  }

  Trial { order: order.list(), pays, verdict }
}

// An order explains the offer when it pays exactly that, and only then.
pub spec fn Trial.is_true_of(self, case: Case) -> Bool {
  @pays == settle(case, @order).payable.sum() and match @verdict {
    :no_offer => case.offer is none
    :explains => case.offer is some(offer) and @pays == offer
    :pays_more(gap) => case.offer is some(offer) and gap > 0 and @pays == offer + gap
    :pays_less(gap) => case.offer is some(offer) and gap > 0 and @pays == offer - gap
  }
}

pub fn try_current_order(case: Case) -> Trial {
  claim result.order == case.order() and result.is_true_of(case)

  try_order(case, case.order())
}

// Tries every order of the clauses that are in force. Those that pay most come first.
pub fn try_every_order(case: Case) -> List<Trial> {
  require case.items.size <= max_items
  claim terminates
  claim never panics except ["deep recursion"]
  claim is_whole_search(result, case)
  claim every i in 1..result.size { result[i - 1].pays >= result[i].pays }

  var trials = List<Trial>()
  for order in every_order(case.clauses_in_force()) { trials.push(try_order(case, order)) }
  trials.sort_by(trial => -trial.pays)
  trials
}

// A case with its trials. Only this file can make one, so nothing is concluded from part of a
// search, or from another case's.
pub type Search { pub readonly case: Case, pub readonly trials: List<Trial> }
  claim is_whole_search(@trials, @case)

pub fn Search.new(case: Case) -> Search {
  claim identical(result.case, case)

  Search { case, trials: try_every_order(case) }
}

// There's one true trial for each order of the clauses that are in force, and no other.
spec fn is_whole_search(trials: [Trial], case: Case) -> Bool {
  case.items.size <= max_items
    and trials.size > 0
    and trials.all_distinct(trial => trial.order)
    and (every trial in trials { trial.is_true_of(case) })
    and every order: Order {
      is_permutation(order, case.clauses_in_force()) == trials.any(trial => trial.order == order)
    }
}

pub fn explaining(trials: [Trial]) -> List<Trial> {
  claim every trial in result { trials.has(trial) and trial.verdict == :explains }
  claim every trial in trials { trial.verdict != :explains or result.has(trial) }

  trials.filter(trial => trial.verdict == :explains)
}

// No policy pays more than its sum insured, whether or not that clause is in force.
pub proof fn never_pays_over_sum_insured(case: Case, order: Order) {
  require case.items.size <= max_items and is_permutation(order, case.clauses_in_force())
  claim if case.sum_insured is some(insured) { settle(case, order).payable.sum() <= insured }
}

// An insurer is never told that no order gives its figure when one does.
pub proof fn finds_any_match(case: Case, order: Order) {
  require is_permutation(order, case.clauses_in_force())
  require case.offer is some(offer) and settle(case, order).payable.sum() == offer
  claim explaining(try_every_order(case)).any(trial => trial.order == order)
}

// Returns the trial that misses the offer by least, or none if none misses it.
pub fn nearest_miss(trials: [Trial]) -> Trial? {
  claim (result is none) == trials.all(trial => trial.gap() == 0)
  claim if result is some(nearest) {
    trials.has(nearest)
      and nearest.gap() > 0
      and every trial in trials { trial.gap() == 0 or nearest.gap() <= trial.gap() }
  }

  trials.filter(trial => trial.gap() > 0).min_by(trial => trial.gap())
}

// How far this is from the offer, on either side.
pub fn Trial.gap(self) -> Pence {
  match @verdict {
    :pays_more(gap) | :pays_less(gap) => gap
    :no_offer | :explains => 0
  }
}
