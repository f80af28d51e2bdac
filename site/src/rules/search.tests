import ./by_hand
import ./examples { Example }

test "the six orders of a one-item claim pay what they do by hand" {
  trials = try_every_order(Example.bicycle.case())
  expect trials.map(trial => "{trial.order.map(clause => "{clause.name}").join(" ")} {trial.pays}")
    == [
      "wear excess limits 100000",
      "excess wear limits 100000",
      "wear limits excess 90000",
      "excess limits wear 80000",
      "limits excess wear 72000",
      "limits wear excess 70000",
    ]
}

test "a penny either way doesn't explain the offer" {
  bicycle = Example.bicycle.case()
  expect try_current_order(Case { ..bicycle, offer: 899_99 }).verdict == :pays_more(1)
  expect try_current_order(Case { ..bicycle, offer: 900_00 }).verdict == :explains
  expect try_current_order(Case { ..bicycle, offer: 900_01 }).verdict == :pays_less(1)
  expect explaining(try_every_order(bicycle)).is_empty()
}

test "a missing offer isn't an offer of nothing" {
  case = Case { ..Example.bicycle.case(), excess: 5_000_00, offer: none }
  expect try_every_order(case).all(trial => trial.pays == 0 and trial.verdict == :no_offer)
  expect explaining(try_every_order(Case { ..case, offer: 0 })).size == 6
}

test "the nearest miss may be on either side" {
  (offer, nearest) = each((840_00, 800_00), (860_00, 900_00))
  trials = try_every_order(Case { ..Example.bicycle.case(), offer })
  expect nearest_miss(trials)?.pays == nearest
}

test "an offer that was worked out in some order is traced to it" (case: Case) {
  var insurers = copy case
  insurers.offer = money.Amount.of(try_current_order(insurers).pays) else return
  expect explaining(try_every_order(insurers)).any(trial => trial.order == insurers.order())
}

test "only the first example's offer can be explained, as the menu says" {
  expect Example.all.map(example => explaining(try_every_order(example.case())).size)
    == [2, 0, 0, 0]
}

test "which item gets an odd penny can decide whether an order matches" {
  rug = cases.Item { name: "Rug", claimed: 100_00, wear: 100_00 }
  vase = cases.Item { name: "Vase", claimed: 100_00 }

  // The first item bears the odd penny of the excess. If that's the rug, wear would have taken it.
  case = Case { items: [rug, vase], excess: 50_01, offer: 75_00, arrangement: [:excess, :wear] }
  expect try_current_order(case).verdict == :explains
  expect try_current_order(Case { ..case, items: [vase, rug] }).verdict == :pays_less(1)
}

test "the search has the orders that there are by hand, and what they pay" (seed: u32) {
  case = by_hand.small_case(seed)
  found = Map.of(try_every_order(case), trial => (trial.order, Int(trial.pays)))
  expect found == Map.of(by_hand.orders_of(case), order => (order, by_hand.pays(case, order)))
}
