import ./by_hand
import ./cases { Item }
import ./examples { Example }
import ./samples

test "only the figures that aren't exact are counted" {
  // The limit and the wear are shared and taken exactly. Only the excess is split into odd pennies.
  case = Example.burst_pipe.case()
  expect count_rounded(case, [:limits, :wear, :underinsurance]) == 0
  expect count_rounded(case, [:limits, :wear, :underinsurance, :excess]) == 5

  // The television and the laptop share £400 as 12 to 7.
  expect count_rounded(case, [:wear, :limits]) == 2
}

test "as many figures are rounded as there are by hand" (seed: u32) {
  case = by_hand.small_case(seed)
  expect count_rounded(case, case.arrangement) == by_hand.roundings(case, case.arrangement)
}

test "a share of a rounded total counts as rounded, even if the item's own fraction is whole" {
  items = [2_043_422_71, 198_666_10, 227_046_97].map(claimed => Item { name: "Vase", claimed })
  case = Case { items, sum_insured: 2_000_000_00, full_value: 7_000_000_00 }

  // Five sevenths of the first is exactly £1,459,587.65.
  expect settle(case, [:underinsurance]).steps[0].taken[0] == 1_459_587_64
  expect count_rounded(case, [:underinsurance]) == 3
  expect by_hand.roundings(case, [:underinsurance]) == 3
}

fn totals(case: Case) -> List<Int> {
  [Rounding.down, :up].map(way => Int(pays_if_rounded(case, case.order(), way)))
}

test "the two totals round every deduction down, and every one up" {
  lamps = List.filled(3, Item { name: "Lamp", claimed: 100_00 })
  expect totals(Case { items: lamps, excess: 100_00 }) == [200_01, 199_98]
  expect totals(samples.worn_chairs(5)) == [4_500_05, 4_500_00]
  expect totals(Case { ..samples.worn_chairs(5), sum_insured: 3_000_00 }) == [3_000_00, 3_000_00]

  // Each lamp's own third is rounded, and not its share of a total that has been rounded already.
  expect totals(Case { items: lamps[..1], sum_insured: 200_00, full_value: 300_00 })
    == [66_67, 66_66]
}

test "the two totals are those that there are by hand" (seed: u32) {
  case = by_hand.small_case(seed)
  expect totals(case) == by_hand.rounded_totals(case, case.arrangement)
}
