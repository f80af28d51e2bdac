import ./by_hand
import ./clauses { Clause }
import ./examples { Example }
import ./ledger { settle }

fn last_working(case: Case, order: [Clause]) -> Working {
  show_working(case, settle(case, order).steps[order.size - 1])
}

test "wear is shown on what was left, for just the items that have any" {
  working = last_working(Example.burst_pipe.case(), [:limits, :wear])
  expect working.sums == [
    "Sofa: 25% of £2,400.00 is £600.00.",
    "Carpets: 40% of £1,600.00 is £640.00.",
    "Television: 20% of £900.00 is £180.00.",
    "Laptop: 30% of £600.00 is £180.00.",
  ]
  expect working.outcome == "Taking £1,600.00 from £7,000.00 leaves £5,400.00."
}

test "each limit is shown, with its shares if it has several items" {
  expect last_working(Example.burst_pipe.case(), [:wear, :limits]).sums == [
    "Electronics: £1,900.00 is £400.00 over the limit of £1,500.00. "
      + "This is shared in proportion: Television £252.63 and Laptop £147.37.",
    "Valuables: £2,000.00 is £500.00 over the limit of £1,500.00.",
  ]
}

test "a limit that isn't reached takes nothing" {
  working = last_working(Case { ..Example.bicycle.case(), excess: 500_00 }, [:excess, :limits])
  expect working.sums == ["Bicycles: £950.00 is within the limit of £1,000.00."]
  expect working.outcome == "Nothing comes off, which leaves £950.00."
}

test "underinsurance is shown as a sum that the reader can repeat" {
  working = last_working(Example.burglary.case(), [:underinsurance])
  expect working.rule
    == "The sum insured was £35,000.00 but the full value was £48,000.00, "
      + "so £13,000.00 (about 27.08%) was uninsured. The claim is reduced in the same proportion."
  expect working.sums[0] == "£6,734.98 × £13,000.00 ÷ £48,000.00 is £1,824.06."
  expect proportion(1, 8) == "12.5%"
}

test "an excess that's more than what's left is explained" {
  working = last_working(Case { ..Example.bicycle.case(), excess: 1_200_00 }, [:limits, :excess])
  expect working.sums == ["Only £1,000.00 is left, so no more than that comes off."]
  expect working.outcome == "Taking £1,000.00 from £1,000.00 leaves £0.00."
}

test "an excess that's just what's left needs no explaining" {
  working = last_working(Case { ..Example.bicycle.case(), excess: 1_000_00 }, [:limits, :excess])
  expect working.sums.is_empty()
}

test "the sum insured is compared with what's left" {
  case = Case { ..Example.bicycle.case(), sum_insured: 1_000_00 }
  expect last_working(case, [:wear, :sum_insured]) == Working {
    rule: "The policy pays no more than the sum insured of £1,000.00 for all the items together.",
    sums: ["£1,160.00 is £160.00 over the sum insured."],
    outcome: "Taking £160.00 from £1,160.00 leaves £1,000.00.",
  }

  expect last_working(case, [:limits, :sum_insured]).sums
    == ["£1,000.00 is within the sum insured."]
}

test "a shared deduction lists each item's share, down to a single penny" (seed: u32) {
  case = by_hand.small_case(seed)
  for at, clause in case.arrangement {
    if clause is :wear | :limits { continue }
    before = by_hand.left_after(case, case.arrangement[..at])
    after = by_hand.left_after(case, case.arrangement[..at + 1])
    var shares = List<Text>()
    for i, left in after {
      if left != before[i] { shares.push("Item {i} {pounds(before[i] - left)}") }
    }

    sums = last_working(case, case.arrangement[..at + 1]).sums
    said = sums.filter(sum => sum.contains("shared")).join(" ")
    expect said
      == if shares.size < 2 { "" } else { "This is shared in proportion: {listed(shares)}." }
  }
}
