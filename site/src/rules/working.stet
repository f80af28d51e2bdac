// Puts a step's arithmetic into plain words, for both the replay and the letter.
import ./cases { Case, Item }
import ./departures { rounded_cover }
import ./ledger { Step }
import ./money { Pence, percentage, pounds }
import ./phrases { disputed_if_needed, distinct_name, listed, proportion, what_is_reduced }

// `rule` says what the clause does, `sums` show the arithmetic, and `outcome` says what's left.
pub data Working { rule: Text, sums: List<Text>, outcome: Text }

// Which items a sentence speaks of.
type Scope = whole_claim | one_category

pub fn show_working(case: Case, step: Step) -> Working {
  (rule, sums) = match step.operation {
    :by_terms(:wear) => about_wear(case, step)
    :by_terms(:limits) => about_limits(case, step)
    :by_terms(:underinsurance) => about_underinsurance(case, step)
    :by_terms(:excess) => about_excess(case, step)
    :by_terms(:sum_insured) => about_sum_insured(case, step)
    :departing(:clause_left_out(_)) => panic("a clause that's left out has no step")
    :departing(:excess_doubled) => about_excess(case, step, is_doubled: true)
    :departing(:excess_on_each_item) => about_excess_on_each(case, step)
    :departing(:cover_rounded) => about_underinsurance(case, step, is_cover_rounded: true)
    :departing(:wear_rounded_once) => about_wear(case, step, is_rounded_once: true)
    :departing(:pence_dropped) => about_dropped_pence(case, step)
    :departing(:item_left_out(position)) => about_item_left_out(case, position)
  }

  Working { rule, sums, outcome: outcome_of(step) }
}

fn outcome_of(step: Step) -> Text {
  (before, taken) = (step.before.sum(), step.taken.sum())
  if taken == 0 { return "Nothing comes off, which leaves {pounds(before)}." }
  "Taking {pounds(taken)} from {pounds(before)} leaves {pounds(step.after().sum())}."
}

fn about_wear(case: Case, step: Step, is_rounded_once: Bool = false) -> (Text, List<Text>) {
  var sums = List<Text>()
  for i, item in case.items {
    if item.wear == 0 { continue }
    (wear, before, taken) = (percentage(item.wear), pounds(step.before[i]), pounds(step.taken[i]))
    sums.push(
      if item.is_agreed {
        spared(item)
      } else if is_rounded_once {
        "{item.name} bears {taken} for {wear}% wear on {before}."
      } else {
        "{item.name}: {wear}% of {before} is {taken}."
      }
    )
  }

  if not is_rounded_once {
    return ("The policy takes off a percentage for the wear that an item already had.", sums)
  }

  (disputed, total) = (disputed_if_needed(case), pounds(step.taken.sum()))
  rule = "The exact wear on all the {disputed}items is added up, and rounded once, to {total}. "
    + "Each {disputed}item bears its own wear, rounded down. Any odd pennies go to the items that "
    + "were rounded down most, and then to the earliest."
  (rule, sums)
}

fn about_limits(case: Case, step: Step) -> (Text, List<Text>) {
  agreed_as = name_for_agreed(case, step, :one_category)
  sums = case.categories().filter_map(category => {
    about_limit(case, step, category, try case.limits.get(category), agreed_as)
  })

  var rule = "The policy pays no more than a set amount for some categories of item."
  if case.items.any(item => item.is_agreed and case.limits.has(item.category)) {
    rule.add(" An agreed item counts towards its limit, but only the disputed items are cut.")
  }

  (rule, sums)
}

fn about_limit(case: Case, step: Step, category: Str, limit: Pence, agreed_as: Str) -> Text {
  before = case.only_in(category, step.before)
  (total, agreed) = (before.sum(), case.only_agreed(before).sum())
  part = if agreed == 0 { "" } else { ", of which {pounds(agreed)} is {agreed_as}," }
  start = "{category}: {pounds(total)}{part}"
  if total <= limit { return "{start} is within the limit of {pounds(limit)}." }
  over = "{start} is {pounds(total - limit)} over the limit of {pounds(limit)}."
  taken = case.only_in(category, step.taken)
  ([over] + how_borne(total - limit, case, taken, :one_category)).join(" ")
}

fn about_underinsurance(
  case: Case,
  step: Step,
  is_cover_rounded: Bool = false,
) -> (Text, List<Text>) {
  cover = case.underinsurance() else panic("underinsurance isn't in force")
  (insured, value, reduced) = (cover.sum_insured, cover.full_value, what_is_reduced(case))
  (before, taken) = (pounds(left_in_dispute(case, step)), pounds(step.taken.sum()))
  (rule, sum) = if is_cover_rounded {
    percent = rounded_cover(case)
    (
      "The sum insured of {pounds(insured)} was {proportion(insured, value)} of the full value "
        + "of {pounds(value)}. That is rounded to {percent}%, "
        + "so the {reduced} is reduced by {100 - percent}%.",
      "{100 - percent}% of {before} is {taken}.",
    )
  } else {
    uninsured = value - insured
    (
      "The sum insured was {pounds(insured)} but the full value was {pounds(value)}, "
        + "so {pounds(uninsured)} ({proportion(uninsured, value)}) was uninsured. "
        + "The {reduced} is reduced in the same proportion.",
      "{before} × {pounds(uninsured)} ÷ {pounds(value)} is {taken}.",
    )
  }

  (rule, what_it_works_on(case, step) + [sum] + how_shared(case, step.taken))
}

fn about_excess(case: Case, step: Step, is_doubled: Bool = false) -> (Text, List<Text>) {
  excess: Pence = case.excess else panic("the excess isn't in force")
  due = if is_doubled { 2 * excess } else { excess }
  rule = if is_doubled {
    "The excess of {pounds(excess)} is doubled, so the customer bears {pounds(due)}."
  } else {
    "The customer bears an excess of {pounds(excess)}, once for the whole claim."
  }

  (rule, what_it_works_on(case, step) + how_borne(due, case, step.taken, :whole_claim))
}

fn about_sum_insured(case: Case, step: Step) -> (Text, List<Text>) {
  insured = pounds(case.ceiling() else panic("the sum insured isn't in force"))
  (before, taken) = (pounds(step.before.sum()), step.taken.sum())
  comparison = if taken == 0 { "within" } else { "{pounds(taken)} over" }
  var sums: List<Text> = ["{before} is {comparison} the sum insured."]
  (from_disputed, from_agreed) = (case.only_disputed(step.taken), case.only_agreed(step.taken))
  if case.has_agreed_items() and from_disputed.sum() > 0 {
    (cut, left) = (pounds(from_disputed.sum()), pounds(left_in_dispute(case, step)))
    sums.push("{cut} comes off the {left} that is left in dispute.")
  }

  sums.append(how_shared(case, from_disputed))
  if from_agreed.sum() > 0 {
    (cut, agreed) = (pounds(from_agreed.sum()), pounds(left_of_agreed(case, step)))
    sums.push("{cut} comes off the {agreed} that is agreed, as that alone is over the sum insured.")
    sums.append(how_shared(case, from_agreed))
  }

  ("The policy pays no more than the sum insured of {insured} for all the items together.", sums)
}

fn about_excess_on_each(case: Case, step: Step) -> (Text, List<Text>) {
  excess = case.excess else panic("the excess isn't in force")
  sums = List.filled_by(case.items.size, i => {
    if case.items[i].is_agreed { return spared(case.items[i]) }
    reason = if step.taken[i] < excess { ", which is all that it has left" } else { "" }
    "{case.items[i].name} bears {pounds(step.taken[i])}{reason}."
  })

  bearer = "Each {disputed_if_needed(case)}item"
  ("{bearer} bears the whole excess of {pounds(excess)}, or all that it has left.", sums)
}

fn about_dropped_pence(case: Case, step: Step) -> (Text, List<Text>) {
  (total, pence) = (step.before.sum(), step.before.sum() % 100)
  sums = how_borne(pence, case, step.taken, :whole_claim)
  if not case.has_agreed_items() {
    return ("The pence are dropped from the total, so that only whole pounds are paid.", sums)
  }

  (
    "The pence are dropped from the whole total. They come off the disputed items, as far as those go.",
    ["The pence in {pounds(total)} are {pounds(pence)}."] + sums,
  )
}

fn about_item_left_out(case: Case, position: Size) -> (Text, List<Text>) {
  ("{distinct_name(case, position)} is left out of the claim, so nothing is paid for it.", [])
}

// If less was taken than was due, that's all that the disputed items had.
fn how_borne(due: Pence, case: Case, taken: [Pence], scope: Scope) -> List<Text> {
  shared = how_shared(case, taken)
  if taken.sum() >= due { return shared }
  within = if scope == :one_category { " in that category" } else { "" }
  shortfall = match (case.has_agreed_items(), taken.sum()) {
    (false, left) => "Only {pounds(left)} is left, so no more than that comes off."
    (true, 0) => "Nothing{within} is left in dispute, so nothing comes off."
    (true, left) =>
      "Only {pounds(left)} is left in dispute{within}, so no more than that comes off."
  }

  [shortfall] + shared
}

// Returns no line unless several items bear the deduction.
fn how_shared(case: Case, taken: [Pence]) -> List<Text> {
  var shares = List<Text>()
  for i, item in case.items {
    if taken[i] > 0 { shares.push("{item.name} {pounds(taken[i])}") }
  }

  if shares.size < 2 { [] } else { ["This is shared in proportion: {listed(shares)}."] }
}

// `outcome` gives the whole total, so a step that works on less has to say so first.
fn what_it_works_on(case: Case, step: Step) -> List<Text> {
  if not case.has_agreed_items() { return [] }
  (disputed, agreed) = (pounds(left_in_dispute(case, step)), pounds(left_of_agreed(case, step)))
  [
    "This works on the {disputed} that is left in dispute, "
      + "and not on the {agreed} that is {name_for_agreed(case, step, :whole_claim)}.",
  ]
}

// Once the sum insured has cut the agreed items, their figure is no longer the one that was agreed.
fn name_for_agreed(case: Case, step: Step, scope: Scope) -> Str {
  if case.only_agreed(step.before) == case.only_agreed(case.amounts_claimed()) { return "agreed" }
  match scope {
    :whole_claim => "left of the agreed items"
    :one_category => "what is left of the agreed items in that category"
  }
}

fn left_in_dispute(case: Case, step: Step) -> Pence { case.only_disputed(step.before).sum() }
fn left_of_agreed(case: Case, step: Step) -> Pence { case.only_agreed(step.before).sum() }

fn spared(item: Item) -> Text { "{item.name} is agreed, so nothing comes off it." }
