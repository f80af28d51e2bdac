// What the page and the letter call each departure. None of these words may say that a departure
// explains the offer, which only an order of the policy's own terms can do.
import ./cases { Case }
import ./departures { Departure, rounded_cover }
import ./findings { Findings }
import ./listed_departures { ListedDeparture, departures_to_try, most_items_to_leave_out }
import ./money { pounds }
import ./operations { Operation }
import ./phrases { disputed_if_needed, distinct_name, proportion }

pub fn title_of(departure: Departure, case: Case) -> Text {
  match departure {
    :clause_left_out(clause) => "{clause.title} left out"
    :excess_doubled => "Excess doubled"
    :excess_on_each_item => "Excess on each item"
    :cover_rounded => "Cover rounded"
    :wear_rounded_once => "Wear rounded once"
    :pence_dropped => "Pence dropped"
    :item_left_out(position) => "{distinct_name(case, position)} left out"
  }
}

pub fn step_title(operation: Operation, case: Case) -> Text {
  match operation {
    :by_terms(clause) => clause.title
    :departing(:cover_rounded) => "Underinsurance, cover rounded"
    :departing(departure) => title_of(departure, case)
  }
}

// Completes "The offer can be reached by", for a customer to read.
pub fn what_was_done(departure: Departure, case: Case) -> Text {
  (excess, disputed) = (pounds(case.excess else 0), disputed_if_needed(case))
  match departure {
    :clause_left_out(clause) => "leaving out {clause.phrase}"
    :excess_doubled => "taking off twice the excess of {excess}"
    :excess_on_each_item =>
      "taking the excess of {excess} off each {disputed}item, instead of once for the whole claim"
    :cover_rounded => {
      cover = case.underinsurance() else panic("underinsurance isn't in force")
      "rounding the insured part of the full value from {proportion(cover.sum_insured, cover.full_value)} "
        + "to {rounded_cover(case)}%"
    }
    :wear_rounded_once => "adding up the wear on all the {disputed}items before rounding it, instead of rounding it item by item"
    :pence_dropped if case.has_agreed_items() =>
      "dropping the pence from the final amount, as far as the disputed items go"
    :pence_dropped => "dropping the pence from the final amount"
    :item_left_out(position) =>
      "leaving one item, {distinct_name(case, position)}, out of the claim"
  }
}

// Heads the list of departures, or stands in for it.
pub fn findings_of_departures(listed: [ListedDeparture], case: Case) -> Findings {
  headline = match listed.size {
    0 => "None of the departures that were tried pays the offer."
    1 => "One departure from the terms pays exactly the offer."
    else => "{listed.size} departures from the terms each pay exactly the offer."
  }

  var details: List<Text> = [if listed.is_empty() { what_was_tried(case) } else { caution }]
  if case.items.size > most_items_to_leave_out {
    details.push(
      "Leaving out an item wasn’t tried, as there are more than {most_items_to_leave_out} items."
    )
  }

  Findings { headline, details }
}

const caution = "This may be what the insurer did differently, but a match may be chance. "
  + "The letter mentions one only if you choose it."

fn what_was_tried(case: Case) -> Text {
  tried = departures_to_try(case)
  var names = tried.filter(it => it is not :item_left_out(_)).map(it => title_of(it, case))
  if tried.any(it => it is :item_left_out(_)) {
    names.push("Each {disputed_if_needed(case)}item left out in turn")
  }

  "Tried one at a time, in every order of the clauses: {names.join("; ")}."
}
