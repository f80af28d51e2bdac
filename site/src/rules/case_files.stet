// A case as a file, to keep with the complaint or pass to a colleague.
import json { Json }
import ./cases { Case }

// Every field of a Case has a default. This one hasn't, so `{}` isn't taken for an empty case.
data CaseFile is Json { settlement_case: Case }

pub fn write_case(case: Case) -> Text {
  json.pretty(json.encode(CaseFile { settlement_case: case }))
}

// Makes a file of what the browser keeps, without reading it, so that someone can mend it.
pub fn write_kept_text(kept: Str) -> Text { `{"settlement_case":` + kept + `}` }

// A field that isn't known is refused, since to skip it might drop one of the policy's terms.
pub fn read_case(text: Str) -> Case? {
  claim if result is some(case) { case.is_spelled_one_way() }

  file = json.decode_strict<CaseFile>(text) catch _ { return none }
  file.settlement_case.without_repeated_limits().as_if_typed()
}

// Reads the case that the browser keeps, which may have come from a file that was never respelled.
pub fn read_kept_case(text: Str) -> Case? {
  claim if result is some(case) { case.is_spelled_one_way() }

  (try json.try_decode<Case>(text)).without_repeated_limits().as_if_typed()
}
