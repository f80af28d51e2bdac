// What the page and the letter call each departure. None of these words may say that a departure
// explains the offer, which only an order of the policy's own terms can do.
import ./cases { Case }
import ./clauses { Clause }
import ./departures { Departure }
import ./operations { Operation }

pub fn title_of(departure: Departure, case: Case) -> Text {
  match departure {
    :clause_left_out(clause) => "{clause.title} left out"
    :excess_doubled => "Excess doubled"
    :excess_on_each_item => "Excess on each item"
    :cover_rounded => "Cover rounded"
    :wear_rounded_once => "Wear rounded once"
    :pence_dropped => "Pence dropped"
    :item_left_out(position) => "{item_name(case, position)} left out"
  }
}

pub fn step_title(operation: Operation, case: Case) -> Text {
  match operation {
    :by_terms(clause) => clause.title
    :departing(:cover_rounded) => "Underinsurance, cover rounded"
    :departing(departure) => title_of(departure, case)
  }
}

// An item gets its number too, if another item or a clause has the same name.
pub fn item_name(case: Case, position: Size) -> Text {
  name = case.items[position].name
  is_shared = case.items.count(item => item.name == name) > 1
    or Clause.all.any(clause => clause.title == name)
  if is_shared { "{name} (item {position + 1})" } else { name }
}
