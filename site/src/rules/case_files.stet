// A case as a file, to keep with the complaint or pass to a colleague.
import json { Json }
import ./cases { Case }
import ./listed_departures { listing_for, should_be_listed }
import ./search { Search }

// Every field of a Case has a default. This one hasn't, so `{}` isn't taken for an empty case.
data CaseFile is Json { settlement_case: Case }

pub fn write_case(case: Case) -> Text {
  json.pretty(json.encode(CaseFile { settlement_case: case }))
}

// Makes a file of what the browser keeps, without reading it, so that someone can mend it.
pub fn write_kept_text(kept: Str) -> Text { `{"settlement_case":` + kept + `}` }

// A field that isn't known is refused, since to skip it might drop one of the policy's terms.
pub fn read_case(text: Str) -> Case? {
  claim if result is some(case) { case.is_spelled_one_way() }
  claim if result is some(case) and case.choice is some(choice) { should_be_listed(choice, case) }

  file = try (read_file(text) else read_file(try without_choice(text)))
  case = try file.settlement_case.without_repeated_limits().as_if_typed()
  if case.choice is some(choice) and listing_for(choice, Search(case)) is none {
    return Case { ..case, choice: none }
  }

  case
}

fn read_file(text: Str) -> CaseFile? {
  json.decode_strict<CaseFile>(text) catch _ { return none }
}

// A choice that can't even be read wouldn't be listed, and it isn't one of the terms.
fn without_choice(text: Str) -> Text? {
  var file = json.parse(text).tree() catch _ { return none }
  _ = try file.remove_at(["settlement_case", "choice"])
  file.json()
}

// Reads the case that the browser keeps, which may have come from a file that was never respelled.
// This runs before every change, so it doesn't search to see whether the choice is listed.
pub fn read_kept_case(text: Str) -> Case? {
  claim if result is some(case) { case.is_spelled_one_way() }

  (try json.try_decode<Case>(text)).without_repeated_limits().as_if_typed()
}

// A name for the case's downloads, with only the characters that every system allows.
pub fn download_name(case: Case) -> Text {
  var words = "settlement "
  for letter in case.reference.first_bytes(60).chars {
    words.push_char(if letter is 'a'..='z' | 'A'..='Z' | '0'..='9' { letter } else { ' ' })
  }

  words.words().map(word => "{word}").join("-")
}
