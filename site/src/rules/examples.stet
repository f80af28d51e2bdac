// Made-up cases to try the page with. The people and the insurers are fictional.
import ./cases { Case, Item }

pub table Example | title: Str       | lesson: Str {
  burst_pipe      | "Burst pipe"     | "Another order explains the offer"
  burglary        | "Burglary"       | "No order explains the offer"
  bicycle         | "Stolen bicycle" | "A penny out is not a match"
  flood           | "Flooded flat"   | "What the insurer may have done differently"
}

pub fn Example.case(self) -> Case {
  match self {
    :burst_pipe => burst_pipe()
    :burglary => burglary()
    :bicycle => bicycle()
    :flood => flood()
  }
}

fn burst_pipe() -> Case {
  Case {
    reference: "EXAMPLE-1",
    customer: "Mrs Okafor",
    insurer: "Harbourside Mutual",
    offer: 3_970_00,
    items: [
      Item { name: "Sofa", category: "Furniture", claimed: 2_400_00, wear: 25_00 },
      Item { name: "Carpets", category: "Flooring", claimed: 1_600_00, wear: 40_00 },
      Item { name: "Television", category: "Electronics", claimed: 1_500_00, wear: 20_00 },
      Item { name: "Laptop", category: "Electronics", claimed: 1_000_00, wear: 30_00 },
      Item { name: "Oil painting", category: "Valuables", claimed: 2_000_00 },
    ],
    limits: Map.of_pairs([("Electronics", 1_500_00), ("Valuables", 1_500_00)]),
    sum_insured: 40_000_00,
    full_value: 50_000_00,
    excess: 350_00,
  }
}

fn burglary() -> Case {
  Case {
    reference: "EXAMPLE-2",
    customer: "Mr Lindqvist",
    insurer: "Pennant General",
    offer: 2_450_00,
    items: [
      Item { name: "Engagement ring", category: "Jewellery", claimed: 2_750_00 },
      Item { name: "Wristwatch", category: "Jewellery", claimed: 1_195_00, wear: 15_00 },
      Item { name: "Camera", category: "Electronics", claimed: 1_349_99, wear: 35_00 },
      Item { name: "Games console", category: "Electronics", claimed: 479_99, wear: 20_00 },
      Item { name: "Winter coat", category: "Clothing", claimed: 320_00, wear: 50_00 },
      Item { name: "Cash", category: "Money", claimed: 640_00 },
    ],
    limits: Map.of_pairs([("Jewellery", 2_500_00), ("Money", 300_00)]),
    sum_insured: 35_000_00,
    full_value: 48_000_00,
    excess: 250_00,
  }
}

fn bicycle() -> Case {
  Case {
    reference: "EXAMPLE-3",
    customer: "Ms Rahman",
    insurer: "Larkfield Insurance",
    offer: 899_99,
    items: [Item { name: "Touring bicycle", category: "Bicycles", claimed: 1_450_00, wear: 20_00 }],
    limits: Map.of_pairs([("Bicycles", 1_000_00)]),
    excess: 100_00,
  }
}

// Two unrelated departures pay this offer, which shows that a match may be chance.
fn flood() -> Case {
  Case {
    reference: "EXAMPLE-4",
    customer: "Mr Adeyemi",
    insurer: "Tollgate Assurance",
    offer: 2_700_00,
    items: [
      Item { name: "Sofa", category: "Furniture", claimed: 1_800_00, wear: 25_00 },
      Item { name: "Television", category: "Electronics", claimed: 1_200_00, wear: 20_00 },
      Item { name: "Laptop", category: "Electronics", claimed: 900_00, wear: 30_00 },
      Item { name: "Rug", category: "Flooring", claimed: 600_00, wear: 25_00 },
    ],
    limits: Map.of_pairs([("Electronics", 1_500_00)]),
    excess: 150_00,
  }
}
