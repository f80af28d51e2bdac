// Puts a step's arithmetic into plain words, for both the replay and the letter.
import ./cases { Case }
import ./departure_words { item_name }
import ./departures { rounded_cover }
import ./ledger { Step }
import ./money { Pence, fraction_of, percentage, pounds, whole_rate }

// `rule` says what the clause does, `sums` show the arithmetic, and `outcome` says what's left.
pub data Working { rule: Text, sums: List<Text>, outcome: Text }

pub fn show_working(case: Case, step: Step) -> Working {
  (rule, sums) = match step.operation {
    :by_terms(:wear) => about_wear(case, step)
    :by_terms(:limits) => about_limits(case, step)
    :by_terms(:underinsurance) => about_underinsurance(case, step)
    :by_terms(:excess) => about_excess(case, step)
    :by_terms(:sum_insured) => about_sum_insured(case, step)
    :departing(:clause_left_out(_)) => panic("a clause that's left out has no step")
    :departing(:excess_doubled) => about_doubled_excess(case, step)
    :departing(:excess_on_each_item) => about_excess_on_each(case, step)
    :departing(:cover_rounded) => about_rounded_cover(case, step)
    :departing(:wear_rounded_once) => about_wear_rounded_once(case, step)
    :departing(:pence_dropped) => about_dropped_pence(case, step)
    :departing(:item_left_out(position)) => about_item_left_out(case, position)
  }

  Working { rule, sums, outcome: outcome_of(step) }
}

// Writes "a", "a and b" or "a, b and c".
pub fn listed(parts: [Text]) -> Text {
  if parts.size < 2 { return parts.join("") }
  "{parts[..parts.size - 1].join(", ")} and {parts[parts.size - 1]}"
}

fn outcome_of(step: Step) -> Text {
  (before, taken) = (step.before.sum(), step.taken.sum())
  if taken == 0 { return "Nothing comes off, which leaves {pounds(before)}." }
  "Taking {pounds(taken)} from {pounds(before)} leaves {pounds(step.after().sum())}."
}

fn about_wear(case: Case, step: Step) -> (Text, List<Text>) {
  var sums = List<Text>()
  for i, item in case.items {
    if item.wear == 0 { continue }
    (before, taken) = (pounds(step.before[i]), pounds(step.taken[i]))
    sums.push("{item.name}: {percentage(item.wear)}% of {before} is {taken}.")
  }

  ("The policy takes off a percentage for the wear that an item already had.", sums)
}

fn about_limits(case: Case, step: Step) -> (Text, List<Text>) {
  sums = case.categories().filter_map(category => {
    about_limit(case, step, category, try case.limits.get(category))
  })

  ("The policy pays no more than a set amount for some categories of item.", sums)
}

fn about_limit(case: Case, step: Step, category: Str, limit: Pence) -> Text {
  start = "{category}: {pounds(case.only_in(category, step.before).sum())}"
  taken = case.only_in(category, step.taken)
  if taken.sum() == 0 { return "{start} is within the limit of {pounds(limit)}." }
  over = "{start} is {pounds(taken.sum())} over the limit of {pounds(limit)}."
  if how_shared(case, taken) is some(shared) { "{over} {shared}" } else { over }
}

fn about_underinsurance(case: Case, step: Step) -> (Text, List<Text>) {
  cover = case.underinsurance() else panic("underinsurance isn't in force")
  (value, uninsured) = (cover.full_value, cover.full_value - cover.sum_insured)
  rule = "The sum insured was {pounds(cover.sum_insured)} but the full value was {pounds(value)}, "
    + "so {pounds(uninsured)} ({proportion(uninsured, value)}) was uninsured. "
    + "The claim is reduced in the same proportion."
  (before, taken) = (pounds(step.before.sum()), pounds(step.taken.sum()))
  var sums: List<Text> = ["{before} × {pounds(uninsured)} ÷ {pounds(value)} is {taken}."]
  if how_shared(case, step.taken) is some(shared) { sums.push(shared) }
  (rule, sums)
}

fn about_excess(case: Case, step: Step) -> (Text, List<Text>) {
  excess = case.excess else panic("the excess isn't in force")
  rule = "The customer bears an excess of {pounds(excess)}, once for the whole claim."
  (rule, how_borne(excess, case, step))
}

fn how_borne(excess: Pence, case: Case, step: Step) -> List<Text> {
  var sums = List<Text>()
  if step.before.sum() < excess {
    sums.push("Only {pounds(step.before.sum())} is left, so no more than that comes off.")
  }

  if how_shared(case, step.taken) is some(shared) { sums.push(shared) }
  sums
}

fn about_sum_insured(case: Case, step: Step) -> (Text, List<Text>) {
  insured = pounds(case.ceiling() else panic("the sum insured isn't in force"))
  (before, taken) = (pounds(step.before.sum()), step.taken.sum())
  standing = if taken == 0 { "within" } else { "{pounds(taken)} over" }
  var sums: List<Text> = ["{before} is {standing} the sum insured."]
  if how_shared(case, step.taken) is some(shared) { sums.push(shared) }
  ("The policy pays no more than the sum insured of {insured} for all the items together.", sums)
}

fn about_doubled_excess(case: Case, step: Step) -> (Text, List<Text>) {
  excess: Pence = case.excess else panic("the excess isn't in force")
  rule = "The excess of {pounds(excess)} is doubled, so the customer bears {pounds(2 * excess)}."
  (rule, how_borne(2 * excess, case, step))
}

fn about_excess_on_each(case: Case, step: Step) -> (Text, List<Text>) {
  excess = case.excess else panic("the excess isn't in force")
  sums = List.filled_by(case.items.size, i => {
    reason = if step.taken[i] < excess { ", which is all that it has left" } else { "" }
    "{case.items[i].name} bears {pounds(step.taken[i])}{reason}."
  })

  ("Each item bears the whole excess of {pounds(excess)}, or all that it has left.", sums)
}

fn about_rounded_cover(case: Case, step: Step) -> (Text, List<Text>) {
  cover = case.underinsurance() else panic("underinsurance isn't in force")
  (insured, value, percent) = (cover.sum_insured, cover.full_value, rounded_cover(case))
  rule = "The sum insured of {pounds(insured)} was {proportion(insured, value)} of the full value "
    + "of {pounds(value)}. That is rounded to {percent}%, so the claim is reduced by {100 - percent}%."
  (before, taken) = (pounds(step.before.sum()), pounds(step.taken.sum()))
  var sums: List<Text> = ["{100 - percent}% of {before} is {taken}."]
  if how_shared(case, step.taken) is some(shared) { sums.push(shared) }
  (rule, sums)
}

fn about_wear_rounded_once(case: Case, step: Step) -> (Text, List<Text>) {
  var sums = List<Text>()
  for i, item in case.items {
    if item.wear == 0 { continue }
    (before, taken) = (pounds(step.before[i]), pounds(step.taken[i]))
    sums.push("{item.name} bears {taken} for {percentage(item.wear)}% wear on {before}.")
  }

  rule =
    "The exact wear on all the items is added up, and rounded once, to {pounds(step.taken.sum())}. "
      + "Each item bears its own wear, rounded down. Any odd pennies go to the items that were "
      + "rounded down most, and then to the earliest."
  (rule, sums)
}

fn about_dropped_pence(case: Case, step: Step) -> (Text, List<Text>) {
  sums: List<Text> = if how_shared(case, step.taken) is some(shared) { [shared] } else { [] }
  ("The pence are dropped from the total, so that only whole pounds are paid.", sums)
}

fn about_item_left_out(case: Case, position: Size) -> (Text, List<Text>) {
  ("{item_name(case, position)} is left out of the claim, so nothing is paid for it.", [])
}

// Writes "20%", or "about 27.08%" if that isn't exact.
pub fn proportion(part: Pence, whole: Pence) -> Text {
  require part <= whole and whole > 0

  rounded = "{percentage(fraction_of(whole_rate, part, whole))}%"
  if whole_rate * part % whole == 0 { rounded } else { "about {rounded}" }
}

// Returns none unless several items bear the deduction.
fn how_shared(case: Case, taken: [Pence]) -> Text? {
  var shares = List<Text>()
  for i, item in case.items {
    if taken[i] > 0 { shares.push("{item.name} {pounds(taken[i])}") }
  }

  if shares.size < 2 { none } else { "This is shared in proportion: {listed(shares)}." }
}
