import ./samples { sofa_and_agreed_lamp, sofa_and_lamp }

test "each departure is put in a customer's words" {
  case = Case { ..sofa_and_lamp(none), sum_insured: 35_000_00, full_value: 48_000_00 }
  named: List<Departure> = [
    :clause_left_out(:wear), :excess_doubled, :excess_on_each_item, :cover_rounded,
    :wear_rounded_once, :pence_dropped,
  ]
  expect named.map(departure => what_was_done(departure, case)) == [
    "leaving out the deduction for wear",
    "taking off twice the excess of £100.00",
    "taking the excess of £100.00 off each item, instead of once for the whole claim",
    "rounding the insured part of the full value from about 72.92% to 73%",
    "adding up the wear on all the items before rounding it, instead of rounding it item by item",
    "dropping the pence from the final amount",
  ]
}

test "a departure isn't said to reach the agreed items" {
  named: List<Departure> = [:excess_on_each_item, :wear_rounded_once, :pence_dropped]
  expect named.map(departure => what_was_done(departure, sofa_and_agreed_lamp(none))) == [
    "taking the excess of £100.00 off each disputed item, instead of once for the whole claim",
    "adding up the wear on all the disputed items before rounding it, instead of rounding it item by item",
    "dropping the pence from the final amount, as far as the disputed items go",
  ]
}
