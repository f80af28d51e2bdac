import ./by_hand
import ./cases { Item }
import ./clauses { Clause }
import ./departures { Departure }
import ./examples { Example }
import ./ledger { settle, work_through }
import ./operations { departing_by }

fn last_working(case: Case, order: [Clause]) -> Working {
  show_working(case, settle(case, order).steps[order.size - 1])
}

test "wear is shown on what was left, for just the items that have any" {
  working = last_working(Example.burst_pipe.case(), [:limits, :wear])
  expect working.sums == [
    "Sofa: 25% of £2,400.00 is £600.00.",
    "Carpets: 40% of £1,600.00 is £640.00.",
    "Television: 20% of £900.00 is £180.00.",
    "Laptop: 30% of £600.00 is £180.00.",
  ]
  expect working.outcome == "Taking £1,600.00 from £7,000.00 leaves £5,400.00."
}

test "each limit is shown, with its shares if it has several items" {
  expect last_working(Example.burst_pipe.case(), [:wear, :limits]).sums == [
    "Electronics: £1,900.00 is £400.00 over the limit of £1,500.00. "
      + "This is shared in proportion: Television £252.63 and Laptop £147.37.",
    "Valuables: £2,000.00 is £500.00 over the limit of £1,500.00.",
  ]
}

test "a limit that isn't reached takes nothing" {
  working = last_working(Case { ..Example.bicycle.case(), excess: 500_00 }, [:excess, :limits])
  expect working.sums == ["Bicycles: £950.00 is within the limit of £1,000.00."]
  expect working.outcome == "Nothing comes off, which leaves £950.00."
}

test "underinsurance is shown as a sum that the reader can repeat" {
  working = last_working(Example.burglary.case(), [:underinsurance])
  expect working.rule
    == "The sum insured was £35,000.00 but the full value was £48,000.00, "
      + "so £13,000.00 (about 27.08%) was uninsured. The claim is reduced in the same proportion."
  expect working.sums[0] == "£6,734.98 × £13,000.00 ÷ £48,000.00 is £1,824.06."
  expect proportion(1, 8) == "12.5%"
}

test "an excess that's more than what's left is explained" {
  working = last_working(Case { ..Example.bicycle.case(), excess: 1_200_00 }, [:limits, :excess])
  expect working.sums == ["Only £1,000.00 is left, so no more than that comes off."]
  expect working.outcome == "Taking £1,000.00 from £1,000.00 leaves £0.00."
}

test "an excess that's just what's left needs no explaining" {
  working = last_working(Case { ..Example.bicycle.case(), excess: 1_000_00 }, [:limits, :excess])
  expect working.sums.is_empty()
}

test "the sum insured is compared with what's left" {
  case = Case { ..Example.bicycle.case(), sum_insured: 1_000_00 }
  expect last_working(case, [:wear, :sum_insured]) == Working {
    rule: "The policy pays no more than the sum insured of £1,000.00 for all the items together.",
    sums: ["£1,160.00 is £160.00 over the sum insured."],
    outcome: "Taking £160.00 from £1,160.00 leaves £1,000.00.",
  }

  expect last_working(case, [:limits, :sum_insured]).sums
    == ["£1,000.00 is within the sum insured."]
}

test "a shared deduction lists each item's share, down to a single penny" (seed: u32) {
  case = by_hand.small_case(seed)
  for at, clause in case.arrangement {
    if clause is :wear | :limits { continue }
    before = by_hand.left_after(case, case.arrangement[..at])
    after = by_hand.left_after(case, case.arrangement[..at + 1])
    var shares = List<Text>()
    for i, left in after {
      if left != before[i] { shares.push("Item {i} {pounds(before[i] - left)}") }
    }

    sums = last_working(case, case.arrangement[..at + 1]).sums
    said = sums.filter(sum => sum.contains("shared")).join(" ")
    expect said
      == if shares.size < 2 { "" } else { "This is shared in proportion: {listed(shares)}." }
  }
}

// The working of the step at which this departure differs from the terms.
fn own_working(departure: Departure, case: Case) -> Working {
  steps = work_through(case, departing_by(departure, case.order())).steps
  own = steps.first_where(step => step.operation is :departing(_))
    else panic("it should have a step")
  show_working(case, own)
}

fn two_items() -> Case {
  Case {
    items: [
      Item { name: "Sofa", claimed: 1_000_05, wear: 10_00 },
      Item { name: "Lamp", claimed: 60_06, wear: 10_00 },
    ],
    excess: 100_00,
  }
}

test "a doubled excess says so, and when there's too little left for it" {
  expect own_working(:excess_doubled, Case { ..two_items(), excess: 500_00 }) == Working {
    rule: "The excess of £500.00 is doubled, so the customer bears £1,000.00.",
    sums: [
      "Only £954.10 is left, so no more than that comes off.",
      "This is shared in proportion: Sofa £900.05 and Lamp £54.05.",
    ],
    outcome: "Taking £954.10 from £954.10 leaves £0.00.",
  }
}

test "an excess on each item isn't said to be shared" {
  expect own_working(:excess_on_each_item, two_items()) == Working {
    rule: "Each item bears the whole excess of £100.00, or all that it has left.",
    sums: ["Sofa bears £100.00.", "Lamp bears £54.05, which is all that it has left."],
    outcome: "Taking £154.05 from £954.10 leaves £800.05.",
  }
}

test "rounded cover shows the percentage that was used" {
  items = [Item { name: "Carpet", claimed: 10_000_00 }]
  case = Case { items, sum_insured: 35_000_00, full_value: 48_000_00 }
  expect own_working(:cover_rounded, case) == Working {
    rule: "The sum insured of £35,000.00 was about 72.92% of the full value of £48,000.00. "
      + "That is rounded to 73%, so the claim is reduced by 27%.",
    sums: ["27% of £10,000.00 is £2,700.00."],
    outcome: "Taking £2,700.00 from £10,000.00 leaves £7,300.00.",
  }
}

test "wear that's rounded once gives the total, and what each item bears" {
  working = own_working(:wear_rounded_once, two_items())
  expect working.rule.starts_with(
    "The exact wear on all the items is added up, and rounded once, to £106.01."
  )
  expect working.sums
    == ["Sofa bears £100.00 for 10% wear on £1,000.05.", "Lamp bears £6.01 for 10% wear on £60.06."]
}

test "dropped pence are shared" {
  expect own_working(:pence_dropped, two_items()) == Working {
    rule: "The pence are dropped from the total, so that only whole pounds are paid.",
    sums: ["This is shared in proportion: Sofa £0.09 and Lamp £0.01."],
    outcome: "Taking £0.10 from £854.10 leaves £854.00.",
  }
}

test "an item that's left out is named, with its number if the name could mean something else" {
  (name, called) = each(("Lamp", "Lamp"), ("Sofa", "Sofa (item 2)"), ("Wear", "Wear (item 2)"))
  var case = two_items()
  case.items[1].name = name
  expect own_working(:item_left_out(1), case) == Working {
    rule: "{called} is left out of the claim, so nothing is paid for it.",
    sums: [],
    outcome: "Taking £60.06 from £1,060.11 leaves £1,000.05.",
  }
}
