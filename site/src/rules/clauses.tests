import ./cases { Item }

fn three_items() -> Case {
  Case {
    items: [
      Item { name: "Ring", category: "Jewellery", claimed: 900_00 },
      Item { name: "Laptop", category: "Electronics", claimed: 500_00, wear: 12_50 },
      Item { name: "Watch", category: "Jewellery", claimed: 600_00, wear: 50_00 },
    ],
    limits: Map.of_pairs([("Jewellery", 1000_00), ("Electronics", 500_00)]),
    sum_insured: 30_000_00,
    full_value: 40_000_00,
    excess: 100_00,
  }
}

const as_claimed: List<Pence> = [900_00, 500_00, 600_00]

test "wear is each item's own percentage of what's left of it" {
  expect Clause.wear.deductions(three_items(), as_claimed) == [0, 62_50, 300_00]
  expect Clause.wear.deductions(three_items(), [10_00, 80_00, 1_01]) == [0, 10_00, 50]
}

test "a limit caps a category's items together, and spares one that just reaches it" {
  expect Clause.limits.deductions(three_items(), as_claimed) == [300_00, 0, 200_00]
  expect Clause.limits.deductions(three_items(), [700_00, 500_01, 300_00]) == [0, 1, 0]
}

test "underinsurance takes the uninsured share, and is rounded once" {
  expect Clause.underinsurance.deductions(three_items(), as_claimed) == [225_00, 125_00, 150_00]
  expect Clause.underinsurance.deductions(three_items(), [1, 1, 1]) == [1, 0, 0]
}

test "having enough cover, or more, changes nothing" {
  case = Case { ..three_items(), sum_insured: each(40_000_00, 50_000_00) }
  expect not Clause.underinsurance.is_in_force(case)
  expect Clause.underinsurance.deductions(case, as_claimed) == [0, 0, 0]
}

test "the excess is shared, and stops at what's left" {
  expect Clause.excess.deductions(three_items(), as_claimed) == [45_00, 25_00, 30_00]
  expect Clause.excess.deductions(three_items(), [20_00, 0, 5_00]) == [20_00, 0, 5_00]
}

fn three_chairs(sum_insured: money.Amount?) -> Case {
  Case { items: List.filled(3, Item { name: "Chair", claimed: 100_00 }), sum_insured }
}

test "what's over the sum insured is shared, down to a single penny" {
  chairs: List<Pence> = [100_00, 100_00, 100_00]
  expect Clause.sum_insured.deductions(three_chairs(200_00), chairs) == [33_34, 33_33, 33_33]
  expect Clause.sum_insured.deductions(three_chairs(299_99), chairs) == [1, 0, 0]
  expect Clause.sum_insured.deductions(three_chairs(0), chairs) == chairs
}

test "the sum insured is in force only if the whole claim is more than it" {
  expect three_chairs(each(0, 299_99)).clauses_in_force() == [Clause.sum_insured]
  expect three_chairs(each(300_00, 300_01)).clauses_in_force().is_empty()
  expect three_chairs(none).clauses_in_force().is_empty()
}

test "a clause is in force only if the case has terms for it" {
  expect Clause.all.all(clause => clause.is_in_force(Case {
    ..three_items(),
    sum_insured: 1_999_99,
  }))

  bare = Case {
    items: [Item { name: "Rug", claimed: 80_00 }],
    limits: three_items().limits,
    sum_insured: 30_000_00,
    excess: 0,
  }

  expect not Clause.all.any(clause => clause.is_in_force(bare))
}
