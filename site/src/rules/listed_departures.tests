import ./by_hand
import ./cases { Item }
import ./departure_words { title_of }
import ./money { Amount, figure }
import ./samples { house_fire, sofa_and_agreed_lamp, sofa_and_lamp, with_agreed, with_clock }

// Each listed departure, with what its steps take.
fn listed(case: Case, offer: Amount?) -> List<Text> {
  list_departures(Search(Case { ..case, offer })).map(found => {
    order = found.order.map(clause => "{clause.name}").join(" ")
    taken = found.ledger(case).steps.map(step => figure(step.taken.sum())).join(" ")
    "{title_of(found.departure, case)}, {found.matches} of {found.tried}: {order}: {taken}"
  })
}

test "a clause or an item may have been left out" {
  case = sofa_and_lamp(none)
  expect listed(case, 1_400_00) == ["Wear left out, 1 of 1: excess: 100.00"]
  expect listed(case, 1_300_00) == ["Excess left out, 1 of 1: wear: 200.00"]
  expect listed(case, 720_00) == ["Lamp left out, 1 of 2: excess wear: 500.00 100.00 180.00"]
}

test "two departures may pay the same, and leave the items differently" {
  case = sofa_and_lamp(1_100_00)
  expect listed(case, 1_100_00) == [
    "Excess doubled, 1 of 2: wear excess: 200.00 200.00",
    "Excess on each item, 1 of 2: wear excess: 200.00 200.00",
  ]
  expect list_departures(Search(case))
      .map(found => found.ledger(case).payable.map(left => figure(left)).join(" "))
    == ["676.92 423.08", "700.00 400.00"]
}

test "nothing is listed for a near miss, an offer that's explained, or no offer" {
  expect listed(sofa_and_lamp(none), each(some(1_100_01), some(1_200_00), none)).is_empty()
}

test "a single clause can be departed from" {
  items = [1_000_00, 500_00, 60_00].map(claimed => Item { name: "Vase", claimed })
  expect listed(Case { items, excess: 100_00 }, 1_300_00)
    == ["Excess on each item, 1 of 1: excess: 260.00"]
}

fn carpet(sum_insured: Amount, full_value: Amount) -> Case {
  Case {
    items: [Item { name: "Carpet", claimed: 10_000_00 }],
    sum_insured,
    full_value,
    excess: 250_00,
  }
}

test "the insurer may have rounded the cover, or dropped the pence" {
  expect listed(each(carpet(35_000_00, 48_000_00), carpet(29_000_00, 40_000_00)), 7_050_00)
    == ["Cover rounded, 1 of 2: underinsurance excess: 2,700.00 250.00"]
  expect listed(carpet(35_000_00, 48_000_00), 7_041_00)
    == ["Pence dropped, 1 of 2: underinsurance excess: 2,708.33 250.00 0.67"]
}

test "the insurer may have rounded the wear once" {
  expect listed(samples.worn_books(40), 361_80) == ["Wear rounded once, 1 of 1: wear: 40.20"]
}

test "with five clauses, the match that's first in a dictionary is shown" {
  expect listed(house_fire(), 29_500_00) == [
    "Wear left out, 6 of 24: underinsurance limits excess sum_insured: 20,000.00 0.00 500.00 0.00",
    "Underinsurance left out, 2 of 24: wear limits sum_insured excess: 11,000.00 4,000.00 5,000.00 500.00",
  ]
  expect listed(house_fire(), 16_900_00) == [
    "Rings left out, 30 of 120: wear limits underinsurance excess sum_insured: "
      + "10,000.00 11,000.00 0.00 11,600.00 500.00 0.00",
  ]
}

test "the sum insured is never left out" {
  expect listed(house_fire(), 34_500_00).is_empty()
  expect listed(samples.kitchen(), 60_000_00).is_empty()
}

test "an item is only left out of fifty or fewer" {
  expect listed(with_clock(49, 490_00), 490_00) == ["Clock left out, 1 of 1: : 75.00"]
  expect listed(with_clock(50, 500_00), 500_00).is_empty()
}

test "a departure spares an agreed item, which is never the one left out" {
  case = sofa_and_agreed_lamp(1_100_00)
  expect listed(case, 1_100_00) == ["Excess doubled, 1 of 2: wear excess: 200.00 200.00"]
  expect list_departures(Search(case))[0].ledger(case).payable == [600_00, 500_00]
  expect listed(case, 500_00) == ["Sofa left out, 2 of 2: wear excess: 1,000.00 0.00 0.00"]
  expect listed(case, 720_00).is_empty()
}

test "cover is rounded on what's in dispute, but the pence that are dropped are the whole total's" {
  case = Case { ..samples.carpet_and_agreed_television(), offer: 7_842_00 }
  expect listed(case, 7_850_50) == ["Cover rounded, 1 of 2: underinsurance excess: 2,700.00 250.00"]
  expect listed(case, 7_842_00)
    == ["Pence dropped, 1 of 2: underinsurance excess: 2,708.33 250.00 0.17"]
  expect list_departures(Search(case))[0].ledger(case).steps[2].taken == [17, 0]
}

test "agreed items count among the fifty" {
  expect listed(with_agreed(with_clock(49, 490_00), ["Cup"]), 490_00).size == 1
  expect listed(with_agreed(with_clock(50, 500_00), ["Cup"]), 500_00).is_empty()
}

test "the departures that are listed are those that are found by hand" (seed: u32) {
  set_time_limit(120s)
  case = by_hand.departed_case(seed)
  expect departures_to_try(case) == by_hand.departures_of(case)
  expect list_departures(Search(case)).map(it => (it.departure, it.order, it.matches, it.tried))
    == by_hand.listed_for(case)
}
