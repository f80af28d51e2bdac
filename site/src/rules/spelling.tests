import json
import random
import ./case_files { read_case, read_kept_case, write_case }
import ./item_drafts { ItemDraft }
import ./search

const category = "Children's high-risk items"

// The marks that README.md lists.
const apostrophes = "'`\u{b4}\u{2bc}\u{2018}\u{2019}\u{201b}\u{2032}"
const hyphens = "-\u{2010}\u{2011}\u{2012}\u{2013}\u{2014}\u{2015}\u{2212}"

// What an item of £300 in this category is paid under a limit of £100, by each way into a case.
fn paid_in(spelling: Str) -> List<Int> {
  empty = Case { limits: Map.of_pairs([(category, 100_00)]) }
  draft = ItemDraft { name: "Violin", category: spelling, claimed: "300" }
  var typed = copy empty
  typed.insert_item(0, draft.item() else panic("the draft is complete"))
  outside = Case { ..empty, items: [Item { name: "Violin", category: spelling, claimed: 300_00 }] }
  [some(typed), read_case(write_case(outside)), read_kept_case(json.encode(outside))].filter_map(
    case => Int(search.try_current_order(try case).pays)
  )
}

// Writes the text as it might come from a keyboard, a word processor or a PDF.
fn disguised(text: Str, seed: u32) -> Text {
  var rng = random.new(seed), written = ""
  for letter in " {text} ".chars {
    forms: List<Text> = match letter {
      ' ' => [" ", "  ", "\t", "\n", "\u{a0}", "\u{2009}", "\u{202f}", " \u{200b} "]
      '\'' => apostrophes.chars.list().map(mark => "{mark}")
      '-' => hyphens.chars.list().map(mark => "{mark}")
      else => ["{letter}", unicode.upper("{letter}")]
    }

    written.add(forms[rng.below(forms.size)])
    unseen = ["\u{ad}", "\u{200b}", "\u{200e}", "\u{2060}", "\u{feff}"]
    if rng.below(12) == 0 { written.add(unseen[rng.below(unseen.size)]) }
  }

  written
}

test "an item comes under its limit if its category reads the same" (seed: u32) {
  expect paid_in(disguised(category, seed)) == [100_00, 100_00, 100_00]
}

test "an item doesn't come under the limit of a category that reads differently" (seed: u32) {
  at = Int(seed) % category.size
  other = "{category[..at]}{each("", "é", "2")}{category[at + 1..]}"
  expect paid_in(disguised(other, seed)) == [300_00, 300_00, 300_00]
}

// Unicode itself makes a few characters the same as a listed mark, such as U+1FEF and U+0060.
test "a character counts as an apostrophe or a hyphen just if it's a listed one" {
  set_time_limit(120s)
  (plain, marks) = each(("'", apostrophes), ("-", hyphens))
  for code in 0..=0xffff {
    letter = Char.of(u32(code)) else continue
    is_listed = marks.chars.list().any(mark => "{mark}" == unicode.name_key("{letter}"))
    expect (letter, is_same_category("a{plain}b", "a{letter}b")) == (letter, is_listed)
  }
}

test "counting the marks never parts two spellings that are the same name" {
  expect is_same_category("Foto\u{149} lens", "Foto\u{2bc}N lens")
}
