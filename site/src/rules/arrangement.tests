import ./examples { Example }

test "an old arrangement still gives each clause that's in force, and no other" {
  var case = Example.bicycle.case()
  expect case.order() == [Clause.wear, :limits, :excess]
  case.arrangement = [:excess, :underinsurance, :limits]
  expect case.order() == [Clause.excess, :limits, :wear]
}

test "the sum insured is last until it's moved, even if another clause comes after it was arranged" {
  var case = Case { ..Example.bicycle.case(), sum_insured: 1_200_00 }
  expect case.order() == [Clause.wear, :limits, :excess, :sum_insured]
  case.arrangement = [:excess, :wear, :sum_insured]
  expect case.order() == [Clause.excess, :wear, :limits, :sum_insured]
  case.arrangement = [:excess, :sum_insured, :wear]
  expect case.order() == [Clause.excess, :sum_insured, :wear, :limits]
}
