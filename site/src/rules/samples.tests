// Cases that the tests of the rules and of the page share.
import ./cases { Case, Item }
import ./money { Amount }

// Wear and then the excess pay £1,200.
pub fn sofa_and_lamp(offer: Amount?) -> Case {
  items = [
    Item { name: "Sofa", claimed: 1_000_00, wear: 20_00 },
    Item { name: "Lamp", claimed: 500_00 },
  ]
  Case { items, excess: 100_00, offer }
}

// All five clauses are in force.
pub fn house_fire() -> Case {
  Case {
    offer: 20_500_00,
    items: [
      Item { name: "Furniture", claimed: 30_000_00, wear: 20_00 },
      Item { name: "Rings", category: "Jewellery", claimed: 10_000_00 },
      Item { name: "Clothes", claimed: 10_000_00, wear: 50_00 },
    ],
    limits: Map.of_pairs([("Jewellery", 6_000_00)]),
    sum_insured: 30_000_00,
    full_value: 50_000_00,
    excess: 500_00,
  }
}

// There are no terms, and each of the other items is £10.
pub fn with_clock(others: Size, offer: Amount) -> Case {
  cups = List.filled(others, Item { name: "Cup", claimed: 10_00 })
  Case { items: cups + [Item { name: "Clock", claimed: 75_00 }], offer }
}
