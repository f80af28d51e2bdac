import ./by_hand
import ./examples { Example }
import ./departures { Departure }
import ./samples { ring_file, sofa_and_lamp, with_clock }
import ./search
import ./clauses

test "a case reads back from its file" {
  case = Case { ..Example.all[each(0..4)].case(), arrangement: [:excess, :wear] }
  expect read_case(write_case(case)) == case
}

test "any small case reads back from its file, and from the browser" (seed: u32) {
  case = by_hand.small_case(seed)
  expect read_case(write_case(case)) == case and read_kept_case(json.encode(case)) == case
}

test "a case from before the sum insured was a clause opens with it last" {
  kept = `{"items":[{"name":"Kitchen","claimed":6000000,"wear":1000}],"sum_insured":4000000,`
    + `"full_value":5000000,"excess":25000,"arrangement":["excess","wear"]}`
  for opened in [read_kept_case(kept), read_case(write_kept_text(kept))] {
    expect opened?.order() == [clauses.Clause.excess, :wear, :underinsurance, :sum_insured]
  }
}

test "a case from before an item could be agreed opens with nothing agreed" {
  kept = `{"items":[{"name":"Sofa","category":"","claimed":100000,"wear":2000},`
    + `{"name":"Lamp","category":"","claimed":50000,"wear":0}],"excess":10000}`
  for opened in [read_kept_case(kept), read_case(write_kept_text(kept))] {
    expect opened == sofa_and_lamp(none)
  }
}

test "other files are refused" {
  expect read_case(each("", "[]", `{}`, `{"name":"package"}`)) is none
}

test "a case with a bad or unknown term is refused" {
  expect read_case(`{"settlement_case":{"excess":100}}`) == Case { excess: 100 }
  term = each(`"excess":-1`, `"excess":1.5`, `"exces":100`, `"limits":{"":5}`)
  expect read_case(`{"settlement_case":{` + term + `}}`) is none
}

test "an item in a file comes under its limit, however either is spelled" {
  file = ring_file(
    each("jewellery", "JEWELLERY", " Jewellery "),
    each(`"Jewellery":100000`, `"jewellery ":100000`),
  )
  case = read_case(file) else panic("the file should open")
  expect search.try_current_order(case).pays == 1_000_00
}

test "a file is refused if a category has two different limits, or a limit has no category" {
  limits =
    each(`"Jewellery":1,"jewellery":2`, `"Jewellery":1,"Jewellery":2`, `"Art":1,"Art ":2`, `" ":1`)
  expect read_case(ring_file("Jewellery", limits)) is none
}

test "a file's item comes under its limit with a pasted apostrophe or hyphen, but not with none" {
  (limited, other, pays, categories) = each(
    ("Children's toys", "Children`s toys", 500_00, 1),
    ("Children's toys", "Children\u{b4}s toys", 500_00, 1),
    ("Children's toys", "Children\u{2bc}s toys", 500_00, 1),
    ("Children's toys", "Children\u{201b}s toys", 500_00, 1),
    ("Children's toys", "Children\u{2032}s toys", 500_00, 1),
    ("Hi-fi", "Hi\u{2212}fi", 500_00, 1),
    ("Children's toys", "Childrens toys", 800_00, 2),
  )
  items = [limited, other].map(category => cases.Item { name: "Gift", category, claimed: 400_00 })
  file = write_case(Case { items, limits: Map.of_pairs([(limited, 500_00)]) })
  case = read_case(file) else panic("the file should open")
  expect search.try_current_order(case).pays == pays and case.known_categories().size == categories
}

test "a file is refused if two styles of hyphen have different limits" {
  expect read_case(ring_file("Hi-fi", `"Hi-fi":50000,"Hi−fi":60000`)) is none
}

test "a limit that's repeated in the same spelling is refused, even for the same amount" {
  (once, twice) = (`{"limits":{"Art":50000}}`, `{"limits":{"Art":50000,"Art":50000}}`)
  expect read_kept_case(once) is not none and read_case(write_kept_text(once)) is not none
  expect read_kept_case(twice) is none and read_case(write_kept_text(twice)) is none
}

test "a case that has the same limit under two spellings opens, with one limit" {
  items = ["Fine art", "Fine  art"].map(category => cases.Item {
    name: "Print",
    category,
    claimed: 400_00,
  })

  saved = Case { items, limits: Map.of(items, item => (item.category, 500_00)) }
  for opened in [read_case(write_case(saved)), read_kept_case(json.encode(saved))] {
    case = opened else panic("the case should open")
    expect case.known_categories() == ["Fine art"] and search.try_current_order(case).pays == 500_00
  }
}

test "a file's items share one spelling, so a limit that's set later covers them all" {
  items = ["Café", "CAFÉ", " ", "cafe\u{301}", "Cafe"].map(category => cases.Item {
    name: "Cup",
    category,
    claimed: 10_00,
  })

  var case = read_case(write_case(Case { items })) else panic("the file should open")
  expect case.known_categories() == ["Café", "Cafe"]
  case.set_limit("Café", 5_00)
  expect search.try_current_order(case).pays == 25_00
}

test "a file keeps its choice just if that would be listed" (seed: u32, other: Departure) {
  case = by_hand.departed_case(seed)
  listed = by_hand.listed_for(case).map(((departure, _, _, _)) => departure)
  for choice in listed + [other] {
    kept: Departure? = if listed.has(choice) { choice } else { none }
    expect read_case(write_case(Case { ..case, choice })) == Case { ..case, choice: kept }
  }
}

test "a choice that pays the offer is still dropped if it wouldn't be tried" {
  case = each(
    Case { ..with_clock(50, 500_00), choice: :item_left_out(50) },
    Case { ..with_clock(1, 85_00), sum_insured: 50_00, choice: :clause_left_out(:sum_insured) },
    Case { ..sofa_and_lamp(1_200_00), choice: :pence_dropped },
    Case { ..samples.sofa_and_agreed_lamp(720_00), choice: :item_left_out(1) },
  )
  expect read_case(write_case(case)) == Case { ..case, choice: none }
}

test "a choice that makes no sense is dropped, but doesn't excuse anything else" {
  choice = `{"settlement_case":{"choice":` + each(`"a later one"`, `{"item_left_out":-1}`, "7")
  expect read_case(choice + `,"excess":100}}`) == Case { excess: 100 }
  for bad in [`"exces":100`, `"limits":{"Art":1,"Art":2}`, `"excess":1,"excess":2`] {
    expect read_case(choice + `,` + bad + `}}`) is none
  }
}
