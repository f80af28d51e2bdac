import ./by_hand
import ./examples { Example }
import ./samples { kitchen, sofa_and_agreed_lamp, sofa_and_lamp, with_agreed }

test "each clause works on what the last one left" {
  ledger = settle(Example.burst_pipe.case(), [:wear, :limits, :underinsurance, :excess])
  expect ledger.steps.map(step => step.taken.sum()) == [1_840_00, 900_00, 1_152_00, 350_00]
  expect ledger.steps[1].taken == [0, 0, 252_63, 147_37, 500_00]
  expect (ledger.payable.sum(), ledger.deducted()) == (4_258_00, 4_242_00)
}

test "the same clauses in another order pay another amount" {
  ledger = settle(Example.burst_pipe.case(), [:limits, :wear, :underinsurance, :excess])
  expect ledger.steps.map(step => step.taken.sum()) == [1_500_00, 1_600_00, 1_080_00, 350_00]
  expect ledger.payable.sum() == 3_970_00
}

// What each clause takes, and what's then paid.
fn taken_and_paid(case: Case, order: [Clause]) -> (List<Pence>, Pence) {
  ledger = settle(case, order)
  (ledger.steps.map(step => step.taken.sum()), ledger.payable.sum())
}

test "the excess may come off before or after the sum insured" {
  case = Case { ..kitchen(), full_value: 40_000_00, excess: 250_00 }
  expect case.order() == [Clause.excess, :sum_insured]
  expect taken_and_paid(case, [:excess, :sum_insured]) == ([250_00, 19_750_00], 40_000_00)
  expect taken_and_paid(case, [:sum_insured, :excess]) == ([20_000_00, 250_00], 39_750_00)
}

test "underinsurance and the sum insured both apply, in either order" {
  case = Case { ..kitchen(), full_value: 50_000_00 }
  expect case.order() == [Clause.underinsurance, :sum_insured]
  expect taken_and_paid(case, case.order()) == ([12_000_00, 8_000_00], 40_000_00)
  expect taken_and_paid(case, case.order().reversed()) == ([20_000_00, 8_000_00], 32_000_00)
}

test "the sum insured takes nothing once the claim is within it" {
  items = [cases.Item { name: "Rug", claimed: 1_000_00, wear: 20_00 }]
  case = Case { items, sum_insured: 900_00 }
  expect taken_and_paid(case, [:wear, :sum_insured]) == ([200_00, 0], 800_00)
  expect taken_and_paid(case, [:sum_insured, :wear]) == ([100_00, 180_00], 720_00)
}

test "a clause that's named twice applies once" {
  ledger = settle(Example.bicycle.case(), [:excess, :wear, :excess])
  expect ledger.order() == [Clause.excess, :wear]
  expect ledger.payable == [1_080_00]
}

test "any case can be settled in any order, and its steps join up" (
  case: Case,
  order: List<Clause>,
) {
  ledger = settle(case, order)
  var balances = copy ledger.claimed
  for step in ledger.steps {
    expect step.before == balances
    balances = step.after()
  }

  expect balances == ledger.payable
  expect ledger.payable.sum() + ledger.deducted() == case.claimed()
}

test "wherever a replay stops, each item has what it would by hand" (seed: u32) {
  case = by_hand.small_case(seed)
  for applied in 0..=case.arrangement.size {
    payable = settle(case, case.order()[..applied]).payable.map(amount => Int(amount))
    expect payable == by_hand.left_after(case, case.arrangement[..applied])
  }
}

test "wear and the excess fall on the disputed item, in either order" {
  case = sofa_and_agreed_lamp(none)
  ledger = settle(case, [:wear, :excess])
  expect ledger.steps.map(step => step.taken) == [[200_00, 0], [100_00, 0]]
  expect ledger.payable == [700_00, 500_00]
  expect settle(case, [:excess, :wear]).payable == [720_00, 500_00]
}

test "an agreed item's wear isn't in force" {
  case = with_agreed(sofa_and_lamp(none), ["Sofa"])
  expect case.order() == [Clause.excess]
  expect settle(case, case.order()).payable == [1_000_00, 400_00]
}

test "an agreed item counts towards its limit, which cuts the others as far as they go" {
  expect settle(samples.jewellery(1_200_00), [:limits]).payable == [1_200_00, 200_00, 100_00]
  expect settle(samples.jewellery(1_800_00), [:limits]).payable == [1_800_00, 0, 0]
}

test "a limit isn't in force for agreed items alone" {
  case = with_agreed(samples.jewellery(1_800_00), ["Ring", "Necklace", "Watch"])
  expect case.order().is_empty()
}

test "underinsurance works on what's in dispute" {
  expect taken_and_paid(samples.carpet_and_agreed_television(), [:underinsurance, :excess])
    == ([2_708_33, 250_00], 7_842_17)
}

test "the excess stops at what's in dispute, which may be nothing" {
  case = samples.agreed_sofa_and_small_lamp()
  expect taken_and_paid(case, case.order()) == ([60_00], 1_000_00)
  settled = with_agreed(case, ["Sofa", "Lamp"])
  expect taken_and_paid(settled, settled.order()) == ([0], 1_060_00)
}

test "the sum insured cuts agreed items only if they're over it on their own" {
  paid = [1_100_00, 900_00, 899_99, 600_00].map(insured => {
    settle(samples.partly_agreed_study(insured), [:sum_insured]).payable
  })

  expect paid == [
    [600_00, 150_00, 300_00, 50_00],
    [600_00, 0, 300_00, 0],
    [599_99, 0, 300_00, 0],
    [400_00, 0, 200_00, 0],
  ]
}
