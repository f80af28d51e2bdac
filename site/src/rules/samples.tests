// Cases that the tests of the rules and of the page share.
import ./cases { Case, Item }
import ./money { Amount }

// Wear and then the excess pay £1,200.
pub fn sofa_and_lamp(offer: Amount?) -> Case {
  items = [
    Item { name: "Sofa", claimed: 1_000_00, wear: 20_00 },
    Item { name: "Lamp", claimed: 500_00 },
  ]
  Case { items, excess: 100_00, offer }
}

// All five clauses are in force.
pub fn house_fire() -> Case {
  Case {
    offer: 20_500_00,
    items: [
      Item { name: "Furniture", claimed: 30_000_00, wear: 20_00 },
      Item { name: "Rings", category: "Jewellery", claimed: 10_000_00 },
      Item { name: "Clothes", claimed: 10_000_00, wear: 50_00 },
    ],
    limits: Map.of_pairs([("Jewellery", 6_000_00)]),
    sum_insured: 30_000_00,
    full_value: 50_000_00,
    excess: 500_00,
  }
}

// There are no terms, and each of the other items is £10.
pub fn with_clock(others: Size, offer: Amount) -> Case {
  cups = List.filled(others, Item { name: "Cup", claimed: 10_00 })
  Case { items: cups + [Item { name: "Clock", claimed: 75_00 }], offer }
}

// The claim is £20,000 over the sum insured, and there are no other terms.
pub fn kitchen() -> Case {
  Case { items: [Item { name: "Kitchen", claimed: 60_000_00 }], sum_insured: 40_000_00 }
}

// The wear on each is 100.5p.
pub fn worn_books(count: Size) -> Case {
  Case { items: List.filled(count, Item { name: "Book", claimed: 10_05, wear: 10_00 }) }
}

// The wear on each is a tenth of a penny over £100.
pub fn worn_chairs(count: Size) -> Case {
  chair = Item { name: "Chair", category: "Furniture", claimed: 1_000_01, wear: 10_00 }
  Case { items: List.filled(count, chair) }
}

// Marks the items that have these names.
pub fn with_agreed(take case: Case, names: [Str]) -> Case {
  for edit item in case.items { item.is_agreed = names.has(item.name) }
  case
}

pub fn sofa_and_agreed_lamp(offer: Amount?) -> Case { with_agreed(sofa_and_lamp(offer), ["Lamp"]) }

// Wear and then the excess pay 5p more than the offer.
pub fn sofa_lamp_and_agreed_mirror() -> Case {
  items = [
    Item { name: "Sofa", claimed: 900_40, wear: 25_00 },
    Item { name: "Lamp", claimed: 300_20 },
    Item { name: "Mirror", claimed: 150_55, is_agreed: true },
  ]
  Case { items, excess: 100_00, offer: 1_026_00 }
}

// The limit is £1,500, and the disputed items come to £900.
pub fn jewellery(agreed_ring: Amount) -> Case {
  items = [
    Item { name: "Ring", category: "Jewellery", claimed: agreed_ring, is_agreed: true },
    Item { name: "Necklace", category: "Jewellery", claimed: 600_00 },
    Item { name: "Watch", category: "Jewellery", claimed: 300_00 },
  ]
  Case { items, limits: Map.of_pairs([("Jewellery", 1_500_00)]) }
}

// Underinsurance and then the excess pay £7,842.17.
pub fn carpet_and_agreed_television() -> Case {
  items = [
    Item { name: "Carpet", claimed: 10_000_00 },
    Item { name: "Television", claimed: 800_50, is_agreed: true },
  ]
  Case { items, sum_insured: 35_000_00, full_value: 48_000_00, excess: 250_00 }
}

// The excess is more than what's in dispute.
pub fn agreed_sofa_and_small_lamp() -> Case {
  items = [
    Item { name: "Sofa", claimed: 1_000_00, is_agreed: true },
    Item { name: "Lamp", claimed: 60_00 },
  ]
  Case { items, excess: 100_00 }
}

// The agreed items come to £900, and the disputed ones to £400.
pub fn partly_agreed_study(sum_insured: Amount) -> Case {
  items = [
    Item { name: "Desk", claimed: 600_00, is_agreed: true },
    Item { name: "Rug", claimed: 300_00 },
    Item { name: "Chair", claimed: 300_00, is_agreed: true },
    Item { name: "Lamp", claimed: 100_00 },
  ]
  Case { items, sum_insured }
}

// The ring alone is over the sum insured, which comes first.
pub fn agreed_ring_and_watch() -> Case {
  Case {
    items: [
      Item { name: "Ring", category: "Jewellery", claimed: 1_800_00, is_agreed: true },
      Item { name: "Watch", category: "Jewellery", claimed: 500_00 },
    ],
    limits: Map.of_pairs([("Jewellery", 1_000_00)]),
    sum_insured: 1_500_00,
    full_value: 3_000_00,
    excess: 100_00,
    arrangement: [:sum_insured, :limits, :underinsurance, :excess],
  }
}

// A ring of £3,000, as the browser keeps it. It's written by hand, so `limits` may have a repeat.
pub fn ring_json(category: Str, limits: Str) -> Text {
  ring = `{"name":"Ring","category":"` + category + `","claimed":300000}`
  `{"items":[` + ring + `],"limits":{` + limits + `}}`
}

pub fn ring_file(category: Str, limits: Str) -> Text {
  `{"settlement_case":` + ring_json(category, limits) + `}`
}
