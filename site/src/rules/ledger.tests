import ./by_hand
import ./examples { Example }

test "each clause works on what the last one left" {
  ledger = settle(Example.burst_pipe.case(), [:wear, :limits, :underinsurance, :excess])
  expect ledger.steps.map(step => step.taken.sum()) == [1_840_00, 900_00, 1_152_00, 350_00]
  expect ledger.steps[1].taken == [0, 0, 252_63, 147_37, 500_00]
  expect (ledger.payable.sum(), ledger.deducted()) == (4_258_00, 4_242_00)
}

test "the same clauses in another order pay another amount" {
  ledger = settle(Example.burst_pipe.case(), [:limits, :wear, :underinsurance, :excess])
  expect ledger.steps.map(step => step.taken.sum()) == [1_500_00, 1_600_00, 1_080_00, 350_00]
  expect ledger.payable.sum() == 3_970_00
}

test "a clause that's named twice applies once" {
  ledger = settle(Example.bicycle.case(), [:excess, :wear, :excess])
  expect ledger.order() == [Clause.excess, :wear]
  expect ledger.payable == [1_080_00]
}

test "any case can be settled in any order, and its steps join up" (
  case: Case,
  order: List<Clause>,
) {
  ledger = settle(case, order)
  var balances = copy ledger.claimed
  for step in ledger.steps {
    expect step.before == balances
    balances = step.after()
  }

  expect balances == ledger.payable
  expect ledger.payable.sum() + ledger.deducted() == case.claimed()
}

test "wherever a replay stops, each item has what it would by hand" (seed: u32) {
  case = by_hand.small_case(seed)
  for applied in 0..=case.arrangement.size {
    payable = settle(case, case.order()[..applied]).payable.map(amount => Int(amount))
    expect payable == by_hand.left_after(case, case.arrangement[..applied])
  }
}
