// Puts the result of trying every order into plain words.
import ./cases { Case }
import ./clauses { Clause }
import ./money { Pence, pounds }
import ./orders { Order }
import ./search { Trial, explaining, nearest_miss }

pub data Findings { headline: Text, details: List<Text> }

// `trials` has every order of the case's clauses.
pub fn findings_of(case: Case, trials: [Trial]) -> Findings {
  offer = case.offer else return Findings {
    headline: "There is no offer to compare with.",
    details: [about_spread(trials)],
  }

  matches = explaining(trials)
  details = if matches.is_empty() {
    about_misses(case, offer, trials)
  } else {
    about_matches(matches, trials)
  }

  Findings {
    headline: "{how_many_explain(matches.size, trials.size)} the offer of {pounds(offer)}.",
    details: details + [about_spread(trials)],
  }
}

// Writes "the excess, then the category limits".
pub fn in_words(order: [Clause]) -> Text { order.map(clause => "{clause.phrase}").join(", then ") }

fn how_many_explain(matches: Int, tried: Int) -> Text {
  match (matches, tried) {
    (0, 1) => "The only possible calculation does not explain"
    (_, 1) => "The only possible calculation explains"
    (0, 2) => "Neither order explains"
    (2, 2) => "Both orders explain"
    (0, _) => "None of the {tried} orders explains"
    (1, _) => "One of the {tried} orders explains"
    _ if matches == tried => "All {tried} orders explain"
    else => "{matches} of the {tried} orders explain"
  }
}

fn about_matches(matches: [Trial], trials: [Trial]) -> List<Text> {
  if matches.size == trials.size { return [] }
  var details = List<Text>()
  if what_they_share(matches.map(trial => trial.order)) is some(shared) { details.push(shared) }
  offer = matches[0].pays
  if trials.all(trial => trial.pays >= offer) { details.push("No order pays the customer less.") }
  if trials.all(trial => trial.pays <= offer) { details.push("No order pays the customer more.") }
  details
}

fn what_they_share(orders: [Order]) -> Text? {
  if orders is [only] { return "It applies {in_words(only)}." }
  (first, last) = (try orders[0].first(), try orders[0].last())
  var shared = List<Text>()
  if orders.all(order => order.first() == first) { shared.push("starts with {first.phrase}") }
  if orders.all(order => order.last() == last) { shared.push("ends with {last.phrase}") }
  if shared.is_empty() { none } else { "Each of them {shared.join(" and ")}." }
}

// A miss by no more than this gets a word about rounding, though it's still a miss. Rounding in
// another way can move each item by a penny.
fn rounding_margin(case: Case) -> Pence { max(case.items.size, 5) }

fn about_misses(case: Case, offer: Pence, trials: [Trial]) -> List<Text> {
  nearest = nearest_miss(trials) else panic("there's always at least one order")
  gap = (nearest.pays - offer).abs()
  side = if nearest.pays > offer { "more" } else { "less" }
  var details: List<Text> = [
    "The nearest that these terms come is {pounds(nearest.pays)}, which is {pounds(gap)} {side} than the offer.",
  ]
  if gap <= rounding_margin(case) {
    details.push("A gap that small could come from rounding, but it is not an exact match.")
  } else if trials.all(trial => trial.pays > offer) {
    details.push("The offer is less than these terms pay in any order.")
  } else if trials.all(trial => trial.pays < offer) {
    details.push("The offer is more than these terms pay in any order.")
  }

  details
}

fn about_spread(trials: [Trial]) -> Text {
  amounts = trials.map(trial => trial.pays).sorted()
  (least, most) = (amounts[0], amounts[amounts.size - 1])
  if least == most {
    return "The amount payable is {pounds(most)}, whatever the order."
  }

  "Depending on the order, the amount payable runs from {pounds(least)} to {pounds(most)}, "
    + "a difference of {pounds(most - least)}."
}
