import random
import ./by_hand
import ./cases { Item }
import ./ledger { work_through }
import ./operations { departing_by }
import ./samples

test "the excess on each item stops at what that item has left" {
  case = Case { items: List.filled(3, Item { name: "Vase", claimed: 0 }), excess: 100_00 }
  expect Departure.excess_on_each_item.deductions(case, [1_000_00, 500_00, 60_00])
    == [100_00, 100_00, 60_00]
}

test "a doubled excess stops at what's left, and may be more than anyone can enter" {
  case = Case { items: List.filled(3, Item { name: "Gem", claimed: 0 }), excess: 99_999_999_99 }
  expect Departure.excess_doubled.deductions(case, [7, 0, 2]) == [7, 0, 2]
  expect Departure.excess_doubled.deductions(case, List.filled(3, 99_999_999_99))
    == List.filled(3, 66_666_666_66)
}

test "cover is rounded to the nearest whole per cent, and a half goes up" {
  (sum_insured, full_value, percent) = each(
    (35_000_00, 48_000_00, 73),
    (29_000_00, 40_000_00, 73),
    (28_999_99, 40_000_00, 72),
    (199, 200, 100),
    (1, 201, 0),
  )
  expect rounded_cover(Case { sum_insured, full_value }) == percent
}

test "wear that's rounded once gives its odd pennies to the earliest of equal items" {
  case = samples.worn_books(40)
  expect Departure.wear_rounded_once.deductions(case, case.amounts_claimed())
    == List.filled(20, Pence(1_01)) + List.filled(20, Pence(1_00))
}

test "wear that's rounded once favours the largest remainder, and the customer keeps a half" {
  case = Case { items: List.filled(3, Item { name: "Pin", claimed: 0, wear: 10_00 }) }
  expect Departure.wear_rounded_once.deductions(case, [13, 18, 14]) == [1, 2, 1]
  expect Departure.wear_rounded_once.deductions(case, [14, 18, 14]) == [2, 2, 1]
}

test "dropped pence come off the disputed items, as far as they go" {
  items = [true, false, false].map(is_agreed => Item { name: "Pin", claimed: 0, is_agreed })
  expect Departure.pence_dropped.deductions(Case { items }, [5_90, 30, 10]) == [0, 23, 7]
  expect Departure.pence_dropped.deductions(Case { items }, [5_50, 30, 10]) == [0, 30, 10]
}

test "each step of each departure leaves each item what it would by hand" (seed: u32) {
  case = by_hand.small_case(seed)
  var rng = random.new(seed)
  for departure in by_hand.departures_of(case) {
    orders = by_hand.orders_with(departure, case)
    order = orders[rng.below(orders.size)]
    ledger = work_through(case, departing_by(departure, order))
    stages = [ledger.claimed] + ledger.steps.map(step => step.after())
    expect stages.map(left => left.map(amount => Int(amount)))
      == by_hand.trail(departure, case, order)
  }
}
