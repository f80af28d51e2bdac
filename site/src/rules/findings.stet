// Puts the result of trying every order into plain words.
import ./clauses { Clause }
import ./conclusions { Conclusion, conclude }
import ./money { Pence, pounds }
import ./search { Search }

pub data Findings { headline: Text, details: List<Text> }

pub fn findings_of(searched: Search) -> Findings {
  said = conclude(searched).map(conclusion => sentence(conclusion))
  Findings { headline: said[0], details: said[1..] }
}

fn sentence(conclusion: Conclusion) -> Text {
  match conclusion {
    :no_offer => "There is no offer to compare with."
    :tally(matches, tried, offer) =>
      "{how_many_explain(matches, tried)} the offer of {pounds(offer)}."
    :only_match(order) => "It applies {in_words(order)}."
    :matches_start(first) => "Each of them starts with {first.phrase}."
    :matches_end(last) => "Each of them ends with {last.phrase}."
    :matches_start_and_end(first, last) =>
      "Each of them starts with {first.phrase} and ends with {last.phrase}."
    :none_pays_less => "No order pays the customer less."
    :none_pays_more => "No order pays the customer more."
    :nearest_is_above(pays, gap) => nearest_is(pays, gap, "more")
    :nearest_is_below(pays, gap) => nearest_is(pays, gap, "less")
    :within_rounding => "A gap that small could come from rounding, but it is not an exact match."
    :all_pay_more => "The offer is less than these terms pay in any order."
    :all_pay_less => "The offer is more than these terms pay in any order."
    :all_pay(amount) => "The amount payable is {pounds(amount)}, whatever the order."
    :spread(least, most, difference) =>
      "Depending on the order, the amount payable runs from {pounds(least)} to {pounds(most)}, "
        + "a difference of {pounds(difference)}."
  }
}

fn nearest_is(pays: Pence, gap: Pence, side: Str) -> Text {
  "The nearest that these terms come is {pounds(pays)}, which is {pounds(gap)} {side} than the offer."
}

// Writes "the excess, then the category limits".
pub fn in_words(order: [Clause]) -> Text { order.map(clause => "{clause.phrase}").join(", then ") }

fn how_many_explain(matches: Int, tried: Int) -> Text {
  match (matches, tried) {
    (0, 1) => "The only possible calculation does not explain"
    (_, 1) => "The only possible calculation explains"
    (0, 2) => "Neither order explains"
    (2, 2) => "Both orders explain"
    (0, _) => "None of the {tried} orders explains"
    (1, _) => "One of the {tried} orders explains"
    _ if matches == tried => "All {tried} orders explain"
    else => "{matches} of the {tried} orders explain"
  }
}
