import ./by_hand
import ./examples { Example }

test "only the figures that aren't exact are counted" {
  // The limit and the wear are shared and taken exactly. Only the excess is split into odd pennies.
  case = Example.burst_pipe.case()
  expect count_rounded(case, [:limits, :wear, :underinsurance]) == 0
  expect count_rounded(case, [:limits, :wear, :underinsurance, :excess]) == 5

  // The television and the laptop share £400 as 12 to 7.
  expect count_rounded(case, [:wear, :limits]) == 2
}

test "as many figures are rounded as there are by hand" (seed: u32) {
  case = by_hand.small_case(seed)
  expect count_rounded(case, case.arrangement) == by_hand.roundings(case, case.arrangement)
}
