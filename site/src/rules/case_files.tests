import ./examples { Example }

test "a case reads back from its file" {
  case = Case { ..Example.all[each(0..3)].case(), arrangement: [:excess, :wear] }
  expect read_case(write_case(case)) == case
}

test "other files are refused" {
  expect read_case(each("", "[]", `{}`, `{"name":"package"}`)) is none
}

test "a case with a bad or unknown term is refused" {
  expect read_case(`{"settlement_case":{"excess":100}}`) == Case { excess: 100 }
  term = each(`"excess":-1`, `"excess":1.5`, `"exces":100`, `"limits":{"":5}`)
  expect read_case(`{"settlement_case":{` + term + `}}`) is none
}
