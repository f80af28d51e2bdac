// A case as a file, to keep with the complaint or pass to a colleague.
import json { Json }
import ./cases { Case }

// Every field of a Case has a default. This one hasn't, so `{}` isn't taken for an empty case.
data CaseFile is Json { settlement_case: Case }

pub fn write_case(case: Case) -> Text {
  json.pretty(json.encode(CaseFile { settlement_case: case }))
}

// A field that isn't known is refused, since to skip it might drop one of the policy's terms.
pub fn read_case(text: Str) -> Case? {
  file = json.decode_strict<CaseFile>(text) catch _ { return none }

  // The page has no way to show a limit on the items that have no category.
  if file.settlement_case.limits.has("") { none } else { file.settlement_case }
}
