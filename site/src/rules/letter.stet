// The calculation for the decision letter. It gives the arithmetic and what the search found, and
// leaves the question of which order is fair to the caseworker.
import ./cases { Case, Item }
import ./conclusions { way_to_offer }
import ./departure_words { step_title, what_was_done }
import ./findings { findings_of, in_words }
import ./listed_departures { listing_for, should_be_listed }
import ./ledger { Ledger, settle }
import ./money { Pence, pounds }
import ./search { Search, try_current_order }
import ./working { show_working }

pub type Block = title(Text) | heading(Text) | paragraph(Text) | bullets(List<Text>)

const rounding_note = "Deductions are rounded to the nearest penny, and an exact half penny stays "
  + "with the customer. Any wear is rounded item by item. Where several items bear one deduction, "
  + "it is shared in proportion to what was left of each, in whole pennies that add up to it."

pub fn write_letter(case: Case) -> List<Block> {
  claim terminates

  settled = settle(case, case.order())
  var blocks = opening(case)
  blocks.append(the_claim(case))
  blocks.append(what_was_agreed(case))
  blocks.append(the_missing_figure(case))
  blocks.append(the_steps(case, settled))
  blocks.append(the_amount_payable(case, settled))
  blocks.append(the_offer(case))
  blocks.append([:heading("Rounding"), :paragraph(rounding_note)])
  blocks
}

// The letter as it's copied or downloaded.
pub fn plain_text(blocks: [Block]) -> Text {
  parts = blocks.map(block => match block {
    :title(text) | :heading(text) | :paragraph(text) => "{text}\n"
    :bullets(lines) => lines.map(line => "- {line}\n").join("")
  })

  parts.join("\n")
}

fn opening(case: Case) -> List<Block> {
  var blocks: List<Block> = [:title("How the settlement is worked out")]
  particulars = [
    ("Reference", case.reference[..]),
    ("Customer", case.customer[..]),
    ("Insurer", case.insurer[..]),
  ]
  given = particulars.filter(((_, text)) => text != "").map(((label, text)) => "{label}: {text}")
  if not given.is_empty() { blocks.push(:bullets(given)) }
  blocks
}

fn the_claim(case: Case) -> List<Block> {
  order = case.order()
  terms = match order.size {
    0 => "None of the policy’s deductions applies."
    1 => "One of the policy’s terms applies: {in_words(order)}."
    else =>
      "This calculation applies {in_words(order)}. Each works on what the one before it has left."
  }

  [
    :heading("The claim"),
    :paragraph(
      "The claim is for {case.items.size.with_noun("item", "items")} and comes to {pounds(case.claimed())}."
    ),
    :bullets(case.items.map(item => claimed_for(item))),
    :paragraph(terms),
  ]
}

fn claimed_for(item: Item) -> Text {
  category = if item.category == "" { "" } else { " ({item.category})" }
  "{item.name}{category}: {pounds(item.claimed)}{if item.is_agreed { " (agreed)" } else { "" }}"
}

fn paid_for(item: Item, paid: Pence) -> Text {
  line = "{item.name}: {pounds(paid)}"
  if not item.is_agreed { return line }
  if paid == item.claimed { return "{line} (agreed)" }
  "{line} (agreed at {pounds(item.claimed)}, and cut by the sum insured)"
}

fn what_was_agreed(case: Case) -> List<Block> {
  if not case.has_agreed_items() { return [] }
  agreed = case.items.filter(item => item.is_agreed).sum(item => Int(item.claimed))
  effect = if case.sum_insured is some(insured) and agreed > insured {
    "That is more than the sum insured, so it cannot all be paid. No other deduction comes off it."
  } else {
    "That is paid in full, and any deductions fall on what is still in dispute."
  }

  [:paragraph("Of the claim, {pounds(agreed)} has been agreed. {effect}")]
}

// With only one of its two figures, underinsurance is skipped, and the reader should know that.
fn the_missing_figure(case: Case) -> List<Block> {
  missing = match (case.sum_insured, case.full_value) {
    (some(_), none) => "the full value"
    (none, some(_)) => "the sum insured"
    else => return []
  }

  [:paragraph("No reduction is made for underinsurance, because {missing} has not been given.")]
}

fn the_steps(case: Case, settled: Ledger) -> List<Block> {
  var blocks = List<Block>()
  for at, step in settled.steps {
    shown = show_working(case, step)
    blocks.append([
      :heading("Step {at + 1}: {step_title(step.operation, case)}"),
      :paragraph(shown.rule),
    ])
    if not shown.sums.is_empty() { blocks.push(:bullets(shown.sums)) }
    blocks.push(:paragraph(shown.outcome))
  }

  blocks
}

fn the_amount_payable(case: Case, settled: Ledger) -> List<Block> {
  [
    :heading("The amount payable"),
    :paragraph(
      "The deductions come to {pounds(settled.deducted())}. Taking them from the claim of "
        + "{pounds(case.claimed())} leaves {pounds(settled.payable.sum())} to be paid."
    ),
    :bullets(List.filled_by(case.items.size, i => paid_for(case.items[i], settled.payable[i]))),
  ]
}

fn the_offer(case: Case) -> List<Block> {
  offer = case.offer else return []
  verdict = try_current_order(case).verdict
  comparison = match verdict {
    :no_offer => return []
    :explains => "This calculation reproduces that figure exactly."
    :pays_more(gap) => "That is {pounds(gap)} less than this calculation gives."
    :pays_less(gap) => "That is {pounds(gap)} more than this calculation gives."
  }

  var blocks: List<Block> = [
    :heading("The insurer’s offer"),
    :paragraph("The insurer offered {pounds(offer)}. {comparison}"),
  ]
  searched = Search(case)
  if case.order().size > 1 {
    blocks.append(the_other_orders(searched, is_explained: verdict == :explains))
  }

  blocks.append(the_departure(searched))
  blocks
}

fn the_other_orders(searched: Search, is_explained: Bool) -> List<Block> {
  found = findings_of(searched)
  var blocks: List<Block> = [
    :paragraph("The terms were also tried in every possible order:"),
    :bullets([found.headline] + found.details),
  ]
  if not is_explained and way_to_offer(searched) is some(way) {
    blocks.append([
      :paragraph(
        "The offer can be reached as follows, though that does not prove that the insurer worked this way."
      ),
      :bullets(in_brief(way, searched.case)),
    ])
  }

  blocks
}

fn the_departure(searched: Search) -> List<Block> {
  claim (result.size > 0)
    == (searched.case.choice is some(chosen) and should_be_listed(chosen, searched.case))

  case = searched.case
  choice = case.choice else return []
  listed = listing_for(choice, searched) else return []
  finding = Block.paragraph(
    "The offer can be reached exactly by {what_was_done(choice, case)}. That does not follow the "
      + "policy’s terms as entered, and it does not prove that the insurer worked this way."
  )
  (lines, claimed) = (in_brief(listed.ledger(case), case), pounds(case.claimed()))
  if lines.is_empty() {
    return [finding, :paragraph("Nothing would then come off the claim of {claimed}.")]
  }

  [
    finding,
    :paragraph("Starting from the claim of {claimed}, the steps would be:"),
    :bullets(lines),
  ]
}

// A line for each step, with what it takes and leaves.
fn in_brief(way: Ledger, case: Case) -> List<Text> {
  way.steps.map(step => {
    (taken, left) = (pounds(step.taken.sum()), pounds(step.after().sum()))
    "{step_title(step.operation, case)}: {taken} comes off, leaving {left}."
  })
}
