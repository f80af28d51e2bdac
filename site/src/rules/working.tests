import ./by_hand
import ./cases { Item }
import ./clauses { Clause }
import ./departures { Departure }
import ./examples { Example }
import ./ledger { settle, work_through }
import ./operations { departing_by }
import ./samples { with_agreed }

fn last_working(case: Case, order: [Clause]) -> Working {
  show_working(case, settle(case, order).steps[order.size - 1])
}

test "wear is shown on what was left, for just the items that have any" {
  working = last_working(Example.burst_pipe.case(), [:limits, :wear])
  expect working.sums == [
    "Sofa: 25% of £2,400.00 is £600.00.",
    "Carpets: 40% of £1,600.00 is £640.00.",
    "Television: 20% of £900.00 is £180.00.",
    "Laptop: 30% of £600.00 is £180.00.",
  ]
  expect working.outcome == "Taking £1,600.00 from £7,000.00 leaves £5,400.00."
}

test "each limit is shown, with its shares if it has several items" {
  expect last_working(Example.burst_pipe.case(), [:wear, :limits]).sums == [
    "Electronics: £1,900.00 is £400.00 over the limit of £1,500.00. "
      + "This is shared in proportion: Television £252.63 and Laptop £147.37.",
    "Valuables: £2,000.00 is £500.00 over the limit of £1,500.00.",
  ]
}

test "a limit that isn't reached takes nothing" {
  working = last_working(Case { ..Example.bicycle.case(), excess: 500_00 }, [:excess, :limits])
  expect working.sums == ["Bicycles: £950.00 is within the limit of £1,000.00."]
  expect working.outcome == "Nothing comes off, which leaves £950.00."
}

test "underinsurance is shown as a sum that the reader can repeat" {
  working = last_working(Example.burglary.case(), [:underinsurance])
  expect working.rule
    == "The sum insured was £35,000.00 but the full value was £48,000.00, "
      + "so £13,000.00 (about 27.08%) was uninsured. The claim is reduced in the same proportion."
  expect working.sums[0] == "£6,734.98 × £13,000.00 ÷ £48,000.00 is £1,824.06."
}

test "an excess that's more than what's left is explained" {
  working = last_working(Case { ..Example.bicycle.case(), excess: 1_200_00 }, [:limits, :excess])
  expect working.sums == ["Only £1,000.00 is left, so no more than that comes off."]
  expect working.outcome == "Taking £1,000.00 from £1,000.00 leaves £0.00."
}

test "an excess that's just what's left needs no explaining" {
  working = last_working(Case { ..Example.bicycle.case(), excess: 1_000_00 }, [:limits, :excess])
  expect working.sums.is_empty()
}

test "the sum insured is compared with what's left" {
  case = Case { ..Example.bicycle.case(), sum_insured: 1_000_00 }
  expect last_working(case, [:wear, :sum_insured]) == Working {
    rule: "The policy pays no more than the sum insured of £1,000.00 for all the items together.",
    sums: ["£1,160.00 is £160.00 over the sum insured."],
    outcome: "Taking £160.00 from £1,160.00 leaves £1,000.00.",
  }

  expect last_working(case, [:limits, :sum_insured]).sums
    == ["£1,000.00 is within the sum insured."]
}

test "a shared deduction lists each item's share, down to a single penny" (seed: u32) {
  case = by_hand.small_case(seed)
  for at, clause in case.arrangement {
    if clause is :wear | :limits { continue }
    before = by_hand.left_after(case, case.arrangement[..at])
    after = by_hand.left_after(case, case.arrangement[..at + 1])

    // If the sum insured reaches the agreed items, they share their part among themselves.
    expected = [false, true].filter_map(is_agreed => {
      var shares = List<Text>()
      for i, left in after {
        if left != before[i] and case.items[i].is_agreed == is_agreed {
          shares.push("Item {i} {pounds(before[i] - left)}")
        }
      }

      if shares.size < 2 { none } else { some("This is shared in proportion: {listed(shares)}.") }
    })

    sums = last_working(case, case.arrangement[..at + 1]).sums
    expect sums.filter(sum => sum.contains("shared")) == expected
  }
}

// The working of the step at which this departure differs from the terms.
fn own_working(departure: Departure, case: Case) -> Working {
  steps = work_through(case, departing_by(departure, case.order())).steps
  own = steps.first_where(step => step.operation is :departing(_))
    else panic("it should have a step")
  show_working(case, own)
}

fn two_items() -> Case {
  Case {
    items: [
      Item { name: "Sofa", claimed: 1_000_05, wear: 10_00 },
      Item { name: "Lamp", claimed: 60_06, wear: 10_00 },
    ],
    excess: 100_00,
  }
}

test "a doubled excess says so, and when there's too little left for it" {
  expect own_working(:excess_doubled, Case { ..two_items(), excess: 500_00 }) == Working {
    rule: "The excess of £500.00 is doubled, so the customer bears £1,000.00.",
    sums: [
      "Only £954.10 is left, so no more than that comes off.",
      "This is shared in proportion: Sofa £900.05 and Lamp £54.05.",
    ],
    outcome: "Taking £954.10 from £954.10 leaves £0.00.",
  }
}

test "an excess on each item isn't said to be shared" {
  expect own_working(:excess_on_each_item, two_items()) == Working {
    rule: "Each item bears the whole excess of £100.00, or all that it has left.",
    sums: ["Sofa bears £100.00.", "Lamp bears £54.05, which is all that it has left."],
    outcome: "Taking £154.05 from £954.10 leaves £800.05.",
  }
}

test "rounded cover shows the percentage that was used" {
  items = [Item { name: "Carpet", claimed: 10_000_00 }]
  case = Case { items, sum_insured: 35_000_00, full_value: 48_000_00 }
  expect own_working(:cover_rounded, case) == Working {
    rule: "The sum insured of £35,000.00 was about 72.92% of the full value of £48,000.00. "
      + "That is rounded to 73%, so the claim is reduced by 27%.",
    sums: ["27% of £10,000.00 is £2,700.00."],
    outcome: "Taking £2,700.00 from £10,000.00 leaves £7,300.00.",
  }
}

test "wear that's rounded once gives the total, and what each item bears" {
  working = own_working(:wear_rounded_once, two_items())
  expect working.rule.starts_with(
    "The exact wear on all the items is added up, and rounded once, to £106.01."
  )
  expect working.sums
    == ["Sofa bears £100.00 for 10% wear on £1,000.05.", "Lamp bears £6.01 for 10% wear on £60.06."]
}

test "dropped pence are shared" {
  expect own_working(:pence_dropped, two_items()) == Working {
    rule: "The pence are dropped from the total, so that only whole pounds are paid.",
    sums: ["This is shared in proportion: Sofa £0.09 and Lamp £0.01."],
    outcome: "Taking £0.10 from £854.10 leaves £854.00.",
  }
}

test "an item that's left out is named, with its number if the name could mean something else" {
  (name, called) = each(("Lamp", "Lamp"), ("Sofa", "Sofa (item 2)"), ("Wear", "Wear (item 2)"))
  var case = two_items()
  case.items[1].name = name
  expect own_working(:item_left_out(1), case) == Working {
    rule: "{called} is left out of the claim, so nothing is paid for it.",
    sums: [],
    outcome: "Taking £60.06 from £1,060.11 leaves £1,000.05.",
  }
}

test "wear isn't shown as a sum on an agreed item" {
  case = with_agreed(two_items(), ["Lamp"])
  lamp = "Lamp is agreed, so nothing comes off it."
  expect last_working(case, [:wear]).sums == ["Sofa: 10% of £1,000.05 is £100.00.", lamp]
  once = own_working(:wear_rounded_once, case)
  expect once.sums == ["Sofa bears £100.00 for 10% wear on £1,000.05.", lamp]
  expect once.rule.starts_with("The exact wear on all the disputed items is added up")
}

test "a limit counts what's agreed, and says why it takes less than the category is over by" {
  expect last_working(samples.jewellery(1_200_00), [:limits]).rule
    .ends_with("An agreed item counts towards its limit, but only the disputed items are cut.")
  expect last_working(samples.jewellery(1_200_00), [:limits]).sums == [
    "Jewellery: £2,100.00, of which £1,200.00 is agreed, is £600.00 over the limit of £1,500.00. "
      + "This is shared in proportion: Necklace £400.00 and Watch £200.00.",
  ]
  expect last_working(samples.jewellery(1_800_00), [:limits]).sums == [
    "Jewellery: £2,700.00, of which £1,800.00 is agreed, is £1,200.00 over the limit of £1,500.00. "
      + "Only £900.00 is left in dispute in that category, so no more than that comes off. "
      + "This is shared in proportion: Necklace £600.00 and Watch £300.00.",
  ]
}

test "a category that's all agreed isn't said to be within a limit that it's over" {
  case = with_agreed(Example.burst_pipe.case(), ["Oil painting"])
  expect last_working(case, [:limits]).sums[1]
    == "Valuables: £2,000.00, of which £2,000.00 is agreed, is £500.00 over the limit of £1,500.00. "
      + "Nothing in that category is left in dispute, so nothing comes off."
}

test "underinsurance starts from what's in dispute, with or without rounded cover" {
  case = samples.carpet_and_agreed_television()
  start =
    "This works on the £10,000.00 that is left in dispute, and not on the £800.50 that is agreed."
  expect last_working(case, [:underinsurance]) == Working {
    rule: "The sum insured was £35,000.00 but the full value was £48,000.00, so £13,000.00 (about "
      + "27.08%) was uninsured. The disputed part of the claim is reduced in the same proportion.",
    sums: [start, "£10,000.00 × £13,000.00 ÷ £48,000.00 is £2,708.33."],
    outcome: "Taking £2,708.33 from £10,800.50 leaves £8,092.17.",
  }

  rounded = own_working(:cover_rounded, case)
  expect rounded.sums == [start, "27% of £10,000.00 is £2,700.00."]
  expect rounded.rule.ends_with("so the disputed part of the claim is reduced by 27%.")
}

test "an excess says when there's too little in dispute for it" {
  case = samples.agreed_sofa_and_small_lamp()
  for working in [last_working(case, [:excess]), own_working(:excess_doubled, case)] {
    expect working.sums == [
      "This works on the £60.00 that is left in dispute, and not on the £1,000.00 that is agreed.",
      "Only £60.00 is left in dispute, so no more than that comes off.",
    ]
  }

  settled = last_working(with_agreed(case, ["Sofa", "Lamp"]), [:excess])
  expect settled.sums[1] == "Nothing is left in dispute, so nothing comes off."
  expect settled.outcome == "Nothing comes off, which leaves £1,060.00."
}

test "an excess on each item doesn't say that an agreed one has nothing left" {
  expect own_working(:excess_on_each_item, samples.agreed_sofa_and_small_lamp()) == Working {
    rule: "Each disputed item bears the whole excess of £100.00, or all that it has left.",
    sums: [
      "Sofa is agreed, so nothing comes off it.",
      "Lamp bears £60.00, which is all that it has left.",
    ],
    outcome: "Taking £60.00 from £1,060.00 leaves £1,000.00.",
  }
}

test "dropped pence are the whole total's, and whole pounds aren't promised" {
  items = [
    Item { name: "Sofa", claimed: 1_000_50, is_agreed: true },
    Item { name: "Pin", claimed: 20 },
  ]
  expect own_working(:pence_dropped, Case { items }) == Working {
    rule: "The pence are dropped from the whole total. They come off the disputed items, as far as those go.",
    sums: [
      "The pence in £1,000.70 are £0.70.",
      "Only £0.20 is left in dispute, so no more than that comes off.",
    ],
    outcome: "Taking £0.20 from £1,000.70 leaves £1,000.50.",
  }
}

test "the sum insured says what the disputed items bear, and why any agreed ones do" {
  expect last_working(samples.partly_agreed_study(1_100_00), [:sum_insured]).sums == [
    "£1,300.00 is £200.00 over the sum insured.",
    "£200.00 comes off the £400.00 that is left in dispute.",
    "This is shared in proportion: Rug £150.00 and Lamp £50.00.",
  ]
  expect last_working(samples.partly_agreed_study(600_00), [:sum_insured]).sums == [
    "£1,300.00 is £700.00 over the sum insured.",
    "£400.00 comes off the £400.00 that is left in dispute.",
    "This is shared in proportion: Rug £300.00 and Lamp £100.00.",
    "£300.00 comes off the £900.00 that is agreed, as that alone is over the sum insured.",
    "This is shared in proportion: Desk £200.00 and Chair £100.00.",
  ]
}

test "the agreed figure is still called that until the sum insured has cut it" {
  case = samples.agreed_ring_and_watch()
  steps = settle(case, [:limits, :underinsurance, :excess, :sum_insured]).steps
  said = steps.map(step => show_working(case, step).sums.join(" "))
  expect said[0].contains("of which £1,800.00 is agreed")
  expect said[1..].all(sums => sums.contains("the £1,800.00 that is agreed"))
}

test "a category with nothing in dispute doesn't speak for the others" {
  items = [
    Item { name: "Ring", category: "Jewellery", claimed: 1_800_00, is_agreed: true },
    Item { name: "Sofa", category: "Furniture", claimed: 2_500_00 },
  ]
  case = Case { items, limits: Map.of_pairs([("Jewellery", 1_500_00), ("Furniture", 2_000_00)]) }
  working = last_working(case, [:limits])
  expect working.sums == [
    "Jewellery: £1,800.00, of which £1,800.00 is agreed, is £300.00 over the limit of £1,500.00. "
      + "Nothing in that category is left in dispute, so nothing comes off.",
    "Furniture: £2,500.00 is £500.00 over the limit of £2,000.00.",
  ]
  expect working.outcome == "Taking £500.00 from £4,300.00 leaves £3,800.00."
}

test "a step that works on what's in dispute gives the figures that there are by hand" (seed: u32) {
  case = by_hand.small_case(seed)
  for at, clause in case.arrangement {
    if clause is not :underinsurance | :excess { continue }
    before = by_hand.left_after(case, case.arrangement[..at])
    var disputed = 0
    for i, item in case.items {
      if not item.is_agreed { disputed += before[i] }
    }

    sums = last_working(case, case.arrangement[..at + 1]).sums
    agreed = case.items.filter(item => item.is_agreed).sum(item => Int(item.claimed))
    standing = if before.sum() - disputed < agreed { "left of the agreed items" } else { "agreed" }
    start = "This works on the {pounds(disputed)} that is left in dispute, "
      + "and not on the {pounds(before.sum() - disputed)} that is {standing}."
    expect sums.has(start) == case.items.any(item => item.is_agreed)
    expect if clause == :underinsurance {
      sums.any(sum => sum.starts_with("{pounds(disputed)} × "))
    } else {
      sums.any(sum => sum.ends_with("comes off.")) == (disputed < (case.excess else 0))
    }
  }
}

// The amount that comes just before these words, in each sentence that has them.
fn amounts_before(words: Str, line: Str) -> List<Text> {
  parts = line.split_text(words).list()
  parts[..parts.size - 1].map(part => "{part.cut_last(' ').1 else part}")
}

// A line is about one category only where it says so, or where it breaks down that one's total.
fn expect_true_words(case: Case, step: Step, line: Str) {
  category = line.cut(':').0
  (agreed, left) = (case.items.map(item => Pence(item.claimed)), step.before)
  is_cut = case.only_agreed(left) != case.only_agreed(agreed)
  for (words, amounts) in [
    (" that is agreed", case.only_agreed(agreed)),
    (" is agreed,", case.only_in(category, case.only_agreed(agreed))),
    (" that is left of the agreed items", case.only_agreed(left)),
    (" is what is left of the agreed items", case.only_in(category, case.only_agreed(left))),
    (" that is left in dispute", case.only_disputed(left)),
    (" is left in dispute, so no more", case.only_disputed(left)),
    (" is left in dispute in that category", case.only_in(category, case.only_disputed(left))),
  ] {
    for amount in amounts_before(words, line).filter(amount => amount.starts_with("£")) {
      expect (line, amount) == (line, pounds(amounts.sum()))
      expect not words.contains("agreed") or words.contains("left of") == is_cut
    }
  }

  if line.contains("Nothing is left in dispute") { expect case.only_disputed(left).sum() == 0 }
  if line.contains("Nothing in that category") {
    expect case.only_in(category, case.only_disputed(left)).sum() == 0
  }
}

test "whatever any step calls agreed or in dispute really is" (seed: u32) {
  case = by_hand.small_case(seed)
  departing = by_hand.departures_of(case).map(it => departing_by(it, case.arrangement))
  for operations in departing {
    for step in work_through(case, operations).steps {
      for line in show_working(case, step).sums { expect_true_words(case, step, line) }
    }
  }
}
