import ./by_hand
import ./cases { Case }
import ./examples { Example }
import ./ledger { settle }
import ./orders { Order }
import ./samples

fn sentences(case: Case) -> List<Text> {
  found = findings_of(Search(case))
  [found.headline] + found.details
}

// The bicycle's orders pay £1,000 twice, £900, £800, £720 and £700.
fn bicycle_offered(offer: money.Amount?) -> Case { Case { ..Example.bicycle.case(), offer } }

test "a single match is spelled out" {
  expect sentences(bicycle_offered(720_00)) == [
    "One of the 6 orders explains the offer of £720.00.",
    "It applies the category limits, then the excess, then the deduction for wear.",
    "Depending on the order, the amount payable runs from £700.00 to £1,000.00, a difference of £300.00.",
  ]
}

test "an offer can show that the excess came off after the sum insured" {
  case = Case { ..samples.kitchen(), full_value: 40_000_00, excess: 250_00, offer: 39_750_00 }
  expect sentences(case)[..2] == [
    "One of the 2 orders explains the offer of £39,750.00.",
    "It applies the sum insured, then the excess.",
  ]
}

test "several matches are described by what they share" {
  expect sentences(bicycle_offered(1_000_00))[..3] == [
    "2 of the 6 orders explain the offer of £1,000.00.",
    "Each of them ends with the category limits.",
    "No order pays the customer more.",
  ]
  expect sentences(Example.burst_pipe.case())[1..3] == [
    "Each of them starts with the category limits and ends with the excess.",
    "No order pays the customer less.",
  ]
}

test "a penny's miss is called a miss" {
  expect sentences(bicycle_offered(899_99)) == [
    "None of the 6 orders explains the offer of £899.99.",
    "The nearest that these terms come is £900.00, which is £0.01 more than the offer.",
    "Depending on the order, the amount payable runs from £700.00 to £1,000.00, a difference of £300.00.",
  ]
}

test "one rounded figure can account for a penny, and no more" {
  items = samples.worn_books(1).items
  expect sentences(Case { items, offer: 9_04 })[..3] == [
    "The only possible calculation does not explain the offer of £9.04.",
    "The nearest that these terms come is £9.05, which is £0.01 more than the offer.",
    "A gap that small could come from rounding, but it is not an exact match.",
  ]
  expect sentences(Case { items, offer: 9_03 })[2]
    == "The offer is less than these terms pay in any order."
}

test "more items leave more room for rounding" {
  items = samples.worn_books(40).items

  // Each book's wear is 100.5p, which the insurer has rounded up.
  expect sentences(Case { items, offer: 361_60 })[2].contains("could come from rounding")
  expect not sentences(Case { items, offer: 361_59 })[2].contains("rounding")
}

test "a gap isn't put down to rounding if nothing was rounded" {
  items = List.filled(350, cases.Item { name: "Book", claimed: 100_00, wear: 10_00 })
  expect sentences(Case { items, excess: 350_00, offer: 31_146_50 })[1..3] == [
    "The nearest that these terms come is £31,150.00, which is £3.50 more than the offer.",
    "The offer is less than these terms pay in any order.",
  ]
}

test "an agreed item leaves no room for rounding" {
  book = samples.worn_books(1).items[0]
  items = [book] + List.filled(9, cases.Item { ..book, is_agreed: true })
  expect sentences(Case { items, offer: 99_49 })[2].contains("could come from rounding")
  expect not sentences(Case { items, offer: 99_48 })[2].contains("rounding")
}

fn blames_rounding(case: Case) -> Bool { sentences(case).any(said => said.contains("rounding")) }

test "a gap isn't put down to rounding that the sum insured or a limit wipes out" {
  insured = Case { ..samples.worn_chairs(5), sum_insured: 3_000_00, offer: 2_999_95 }
  expect sentences(insured)[1]
    == "The nearest that these terms come is £3,000.00, which is £0.05 more than the offer."
  expect not blames_rounding(insured)
  limits: Map<Text, money.Amount> = Map.of_pairs([("Furniture", 3_000_00)])
  expect not blames_rounding(Case { ..samples.worn_chairs(400), limits, offer: 2_996_00 })
}

test "rounding the wear can only pay from £4,500.00 to £4,500.05" {
  offer: money.Amount = each(4_500_00, 4_500_03, 4_500_06, 4_500_10)
  expect blames_rounding(Case { ..samples.worn_chairs(5), offer }) == (offer < 4_500_05)
}

test "rounding the shares of an excess can only pay from £199.98 to £200.01" {
  items = List.filled(3, cases.Item { name: "Lamp", claimed: 100_00 })
  offer: money.Amount = each(199_97, 199_98, 200_01, 200_02)
  expect blames_rounding(Case { items, excess: 100_00, offer }) == (offer is 199_98 | 200_01)
}

test "rounding the shares of a limit beside an agreed item can only pay from £999.98 to £1,000.01" {
  items = [("Ring", 500_00), ("Chain", 300_00), ("Brooch", 300_00), ("Watch", 300_00)].map(
    ((name, claimed)) => cases.Item {
      name,
      category: "Jewellery",
      claimed,
      is_agreed: name == "Ring",
    }
  )
  offer: money.Amount = each(999_97, 999_98, 1_000_01, 1_000_02)
  case = Case { items, limits: Map.of_pairs([("Jewellery", 1_000_00)]), offer }
  expect settle(case, case.order()).payable == [500_00, 166_66, 166_67, 166_67]
  expect blames_rounding(case) == (offer is 999_98 | 1_000_01)
}

test "an offer includes the agreed items" {
  expect sentences(samples.sofa_and_agreed_lamp(1_220_00))[..2] == [
    "One of the 2 orders explains the offer of £1,220.00.",
    "It applies the excess, then the deduction for wear.",
  ]
}

test "an offer is only said to be out of range if it is" {
  expect sentences(bicycle_offered(600_00))[2]
    == "The offer is less than these terms pay in any order."
  expect sentences(bicycle_offered(1_100_00))[1..3] == [
    "The nearest that these terms come is £1,000.00, which is £100.00 less than the offer.",
    "The offer is more than these terms pay in any order.",
  ]
  expect sentences(bicycle_offered(850_00)).size == 3
}

test "with no offer, nothing is explained" {
  expect sentences(bicycle_offered(none))[0] == "There is no offer to compare with."
}

test "one clause has only one order" {
  case = Case { items: [cases.Item { name: "Rug", claimed: 300_00 }], excess: 50_00, offer: 250_00 }
  expect sentences(case) == [
    "The only possible calculation explains the offer of £250.00.",
    "The amount payable is £250.00, whatever the order.",
  ]
}

test "every order may match" {
  case = Case { ..bicycle_offered(0), excess: 2_000_00 }
  expect sentences(case)[0] == "All 6 orders explain the offer of £0.00."
}

test "of two misses that are equally near, the one that pays more is named" {
  expect sentences(bicycle_offered(850_00))[1]
    == "The nearest that these terms come is £900.00, which is £50.00 more than the offer."
}

test how_many_explain {
  0, 1   => "The only possible calculation does not explain"
  1, 1   => "The only possible calculation explains"
  0, 2   => "Neither order explains"
  1, 2   => "One of the 2 orders explains"
  2, 2   => "Both orders explain"
  0, 6   => "None of the 6 orders explains"
  1, 6   => "One of the 6 orders explains"
  2, 6   => "2 of the 6 orders explain"
  23, 24 => "23 of the 24 orders explain"
  24, 24 => "All 24 orders explain"
}

test "the findings are those that settling every order by hand gives" (seed: u32) {
  case = by_hand.small_case(seed)
  orders = by_hand.orders_of(case)
  amounts = orders.map(order => by_hand.pays(case, order)).sorted()
  (least, most) = (amounts[0], amounts[amounts.size - 1])
  var said = sentences(case)
  expect said.pop()
    == if least == most {
      "The amount payable is {pounds(least)}, whatever the order."
    } else {
      "Depending on the order, the amount payable runs from {pounds(least)} to {pounds(most)}, "
        + "a difference of {pounds(most - least)}."
    }

  offer = case.offer else {
    expect said == ["There is no offer to compare with."]
    return
  }

  matches = orders.filter(order => by_hand.pays(case, order) == offer)
  var expected: List<Text> = [
    "{how_many_explain(matches.size, orders.size)} the offer of {pounds(offer)}.",
  ]
  if matches.is_empty() {
    expected.append(miss_by_hand(case, amounts, offer))
  } else if least < most {
    expected.append(likeness_by_hand(matches))
    if offer == least { expected.push("No order pays the customer less.") }
    if offer == most { expected.push("No order pays the customer more.") }
  }

  expect said == expected
}

fn likeness_by_hand(matches: [Order]) -> List<Text> {
  if matches.size == 1 { return ["It applies {in_words(matches[0])}."] }
  starts = matches.map(order => "starts with {order[0].phrase}")
  ends = matches.map(order => "ends with {order[order.size - 1].phrase}")
  match (Set.of(starts).size, Set.of(ends).size) {
    (1, 1) => ["Each of them {starts[0]} and {ends[0]}."]
    (1, _) => ["Each of them {starts[0]}."]
    (_, 1) => ["Each of them {ends[0]}."]
    else => []
  }
}

// `amounts` is sorted.
fn miss_by_hand(case: Case, amounts: [Int], offer: Int) -> List<Text> {
  nearest = amounts.sorted_by(amount => ((amount - offer).abs(), -amount))[0]
  gap = if nearest < offer {
    "{pounds(offer - nearest)} less"
  } else {
    "{pounds(nearest - offer)} more"
  }

  var said: List<Text> = [
    "The nearest that these terms come is {pounds(nearest)}, which is {gap} than the offer.",
  ]
  if is_rounding_by_hand(case, offer, (nearest - offer).abs()) {
    said.push("A gap that small could come from rounding, but it is not an exact match.")
  } else if offer < amounts[0] {
    said.push("The offer is less than these terms pay in any order.")
  } else if offer > amounts[amounts.size - 1] {
    said.push("The offer is more than these terms pay in any order.")
  }

  said
}

// A small case has at most five items, so rounding accounts for 5p at most.
fn is_rounding_by_hand(case: Case, offer: Int, miss: Int) -> Bool {
  0 < miss <= 5 and by_hand.orders_of(case).any(order => {
    if (by_hand.pays(case, order) - offer).abs() != miss { return false }
    totals = by_hand.rounded_totals(case, order).sorted()
    by_hand.roundings(case, order) >= miss and totals[0] <= offer <= totals[1]
  })
}

test "each offer near an order is put down to rounding just if it is by hand" (seed: u32) {
  set_time_limit(120s)
  case = by_hand.small_case(seed)
  amounts = by_hand.orders_of(case).map(order => by_hand.pays(case, order))
  for slip in -6..=6 {
    offer = money.Amount.of(by_hand.pays(case, case.arrangement) + slip) else continue
    miss = amounts.map(amount => (amount - offer).abs()).sorted()[0]
    expect (slip, blames_rounding(Case { ..case, offer }))
      == (slip, is_rounding_by_hand(case, offer, miss))
  }
}
