// What can be concluded from trying every order. These go into a decision letter as facts, so each
// is proved true here, and findings.stet only puts them into words.
import ./cases { Case }
import ./clauses { Clause }
import ./ledger { Ledger, settle }
import ./money { Pence }
import ./orders { Order }
import ./rounding { count_rounded, pays_if_rounded }
import ./search { Search, Trial, explaining, nearest_miss }

pub type Conclusion =
  | no_offer
  | tally(matches: Int, tried: Int, offer: Pence)
  | only_match(Order)
  | matches_start(Clause)
  | matches_end(Clause)
  | matches_start_and_end(first: Clause, last: Clause)
  | none_pays_less
  | none_pays_more
  | nearest_is_above(pays: Pence, gap: Pence)
  | nearest_is_below(pays: Pence, gap: Pence)
  | within_rounding
  | all_pay_more
  | all_pay_less
  | all_pay(Pence)
  | spread(least: Pence, most: Pence, difference: Pence)

// What each conclusion says, given a trial for every order.
pub spec fn Conclusion.is_true_of(self, case: Case, trials: [Trial]) -> Bool {
  match self {
    :no_offer => case.offer is none
    :all_pay(amount) => trials.all(trial => trial.pays == amount)
    :spread(least, most, difference) => difference > 0
      and least + difference == most
      and trials.all(trial => least <= trial.pays <= most)
      and is_paid(least, trials)
      and is_paid(most, trials)
    else => case.offer is some(offer) and @is_true_of_offer(offer, case, trials)
  }
}

spec fn Conclusion.is_true_of_offer(self, offer: Int, case: Case, trials: [Trial]) -> Bool {
  matches = trials.filter(trial => trial.pays == offer)
  match self {
    :tally(matched, tried, offered) =>
      matched == matches.size and tried == trials.size and offered == offer
    :only_match(order) => matches.size == 1 and matches[0].order == order
    :matches_start(first) => all_start_with(first, matches)
    :matches_end(last) => all_end_with(last, matches)
    :matches_start_and_end(first, last) =>
      all_start_with(first, matches) and all_end_with(last, matches)
    :none_pays_less => trials.all(trial => trial.pays >= offer)
    :none_pays_more => trials.all(trial => trial.pays <= offer)
    :nearest_is_above(pays, gap) => pays == offer + gap and is_nearest_miss(pays, offer, trials)
    :nearest_is_below(pays, gap) => pays == offer - gap and is_nearest_miss(pays, offer, trials)
    :within_rounding => any trial in trials {
      is_nearest_miss(trial.pays, offer, trials) and is_within_rounding(trial, offer, case)
    }
    :all_pay_more => trials.all(trial => trial.pays > offer)
    :all_pay_less => trials.all(trial => trial.pays < offer)
    :no_offer | :all_pay(_) | :spread(_, _, _) => false
  }
}

spec fn is_paid(amount: Int, trials: [Trial]) -> Bool { trials.any(trial => trial.pays == amount) }

spec fn is_nearest_miss(pays: Int, offer: Int, trials: [Trial]) -> Bool {
  pays != offer
    and is_paid(pays, trials)
    and trials.all(trial => (trial.pays - offer).abs() >= (pays - offer).abs())
}

spec fn is_within_rounding(trial: Trial, offer: Int, case: Case) -> Bool {
  gap = (trial.pays - offer).abs()
  (down, up) = (pays_if_rounded(case, trial.order, :down), pays_if_rounded(case, trial.order, :up))
  gap <= max(case.items.size, 5)
    and gap <= count_rounded(case, trial.order)
    and (up <= offer <= down or down <= offer <= up)
}

spec fn all_start_with(clause: Clause, matches: [Trial]) -> Bool {
  matches.size > 1 and matches.all(trial => trial.order.first() == clause)
}

spec fn all_end_with(clause: Clause, matches: [Trial]) -> Bool {
  matches.size > 1 and matches.all(trial => trial.order.last() == clause)
}

pub fn conclude(searched: Search) -> List<Conclusion> {
  claim every conclusion in result { conclusion.is_true_of(searched.case, searched.trials) }

  // Saying nothing won't do. The tally comes first, then any nearest miss, and the range comes
  // last.
  claim result.size >= 2 and result[0] is :no_offer | :tally(_, _, _)
  claim if result[0] is :tally(0, _, _) {
    result[1] is :nearest_is_above(_, _) | :nearest_is_below(_, _)
  }

  claim result[result.size - 1] is :all_pay(_) | :spread(_, _, _)

  case = searched.case
  trials = searched.trials
  offer = case.offer else return [:no_offer, about_spread(trials)]
  matches = explaining(trials)
  prove matches == trials.filter(trial => trial.pays == offer)
  var found: List<Conclusion> = [:tally(matches.size, trials.size, offer)]
  if matches.is_empty() {
    found.append(about_misses(case, offer, trials))
  } else if matches.size < trials.size {
    if what_they_share(matches) is some(shared) { found.push(shared) }
    if trials.all(trial => trial.pays >= offer) { found.push(:none_pays_less) }
    if trials.all(trial => trial.pays <= offer) { found.push(:none_pays_more) }
  }

  found.push(about_spread(trials))
  found
}

// Returns the steps by which the offer can be reached, or none if no order reaches it.
pub fn way_to_offer(searched: Search) -> Ledger? {
  claim (result is none) == searched.trials.all(trial => trial.verdict != :explains)
  claim if result is some(way) { reaches_offer(way, searched.case) }

  example = try explaining(searched.trials).first()
  prove is_permutation(example.order, searched.case.clauses_in_force())
  settle(searched.case, example.order)
}

// It starts from the claim, applies each clause in force by its terms, and ends at the offer.
spec fn reaches_offer(way: Ledger, case: Case) -> Bool {
  way.claimed == case.amounts_claimed()
    and is_permutation(way.order(), case.clauses_in_force())
    and way.follows_terms(case)
    and case.offer is some(offer)
    and way.payable.sum() == offer
}

fn what_they_share(matches: [Trial]) -> Conclusion? {
  if matches is [only] { return :only_match(only.order) }
  (first, last) = (try matches[0].order.first(), try matches[0].order.last())
  start_alike = matches.all(trial => trial.order.first() == first)
  end_alike = matches.all(trial => trial.order.last() == last)
  match (start_alike, end_alike) {
    (true, true) => :matches_start_and_end(first, last)
    (true, false) => :matches_start(first)
    (false, true) => :matches_end(last)
    (false, false) => none
  }
}

// Such a miss gets a word about rounding, though it's still a miss. Rounding in another way can
// move each item by a penny, but only where there was something to round, and a later clause may
// wipe that out.
fn could_be_rounding(case: Case, offer: Pence, miss: Trial) -> Bool {
  if miss.gap() > max(case.items.size, 5) { return false }
  (down, up) = (pays_if_rounded(case, miss.order, :down), pays_if_rounded(case, miss.order, :up))
  min(down, up) <= offer <= max(down, up) and miss.gap() <= count_rounded(case, miss.order)
}

fn about_misses(case: Case, offer: Pence, trials: [Trial]) -> List<Conclusion> {
  proved require case.offer == offer
  proved require every trial in trials {
    trial.pays != offer and trial.gap() == (trial.pays - offer).abs()
  }

  claim every conclusion in result { conclusion.is_true_of(case, trials) }
  claim result.size > 0 and result[0] is :nearest_is_above(_, _) | :nearest_is_below(_, _)

  nearest = nearest_miss(trials) else panic("there's always at least one order")
  (pays, gap) = (nearest.pays, nearest.gap())
  var found: List<Conclusion> = [
    if pays > offer { :nearest_is_above(pays, gap) } else { :nearest_is_below(pays, gap) },
  ]
  if trials.first_where(trial => trial.gap() == gap and could_be_rounding(case, offer, trial))
      is some(miss) {
    prove is_nearest_miss(miss.pays, offer, trials)
    found.push(:within_rounding)
  } else if trials.all(trial => trial.pays > offer) {
    found.push(:all_pay_more)
  } else if trials.all(trial => trial.pays < offer) {
    found.push(:all_pay_less)
  }

  found
}

fn about_spread(trials: [Trial]) -> Conclusion {
  amounts = trials.map(trial => trial.pays).sorted()
  (least, most) = (amounts[0], amounts[amounts.size - 1])
  if least == most { :all_pay(most) } else { :spread(least, most, most - least) }
}
