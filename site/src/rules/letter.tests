import ./by_hand
import ./clauses { Clause }
import ./departures { Departure }
import ./examples { Example }
import ./samples { sofa_and_lamp }

fn bicycle_letter(offer: money.Amount?) -> Text {
  plain_text(write_letter(Case { ..Example.bicycle.case(), offer }))
}

test "a whole letter" {
  expect bicycle_letter(700_00) == """
    How the settlement is worked out

    - Reference: EXAMPLE-3
    - Customer: Ms Rahman
    - Insurer: Larkfield Insurance

    The claim

    The claim is for 1 item and comes to £1,450.00.

    - Touring bicycle (Bicycles): £1,450.00

    This calculation applies the deduction for wear, then the category limits, then the excess. Each works on what the one before it has left.

    Step 1: Wear

    The policy takes off a percentage for the wear that an item already had.

    - Touring bicycle: 20% of £1,450.00 is £290.00.

    Taking £290.00 from £1,450.00 leaves £1,160.00.

    Step 2: Category limits

    The policy pays no more than a set amount for some categories of item.

    - Bicycles: £1,160.00 is £160.00 over the limit of £1,000.00.

    Taking £160.00 from £1,160.00 leaves £1,000.00.

    Step 3: Excess

    The customer bears an excess of £100.00, once for the whole claim.

    Taking £100.00 from £1,000.00 leaves £900.00.

    The amount payable

    The deductions come to £550.00. Taking them from the claim of £1,450.00 leaves £900.00 to be paid.

    - Touring bicycle: £900.00

    The insurer’s offer

    The insurer offered £700.00. That is £200.00 less than this calculation gives.

    The terms were also tried in every possible order:

    - One of the 6 orders explains the offer of £700.00.
    - It applies the category limits, then the deduction for wear, then the excess.
    - No order pays the customer less.
    - Depending on the order, the amount payable runs from £700.00 to £1,000.00, a difference of £300.00.

    The offer can be reached as follows, though that does not prove that the insurer worked this way.

    - Category limits: £450.00 comes off, leaving £1,000.00.
    - Wear: £200.00 comes off, leaving £800.00.
    - Excess: £100.00 comes off, leaving £700.00.

    Rounding

    {rounding_note}

    """
}

test "the letter says that the offer is reproduced only when it is" {
  expect bicycle_letter(900_00).contains("reproduces that figure exactly")
  expect not bicycle_letter(900_00).contains("can be reached")
  expect bicycle_letter(900_01).contains("That is £0.01 more than this calculation gives.")
  expect not bicycle_letter(each(899_99, 900_01)).contains(each("reproduces", "can be reached"))
}

test "with no offer, the letter doesn't mention one" {
  expect not bicycle_letter(none).contains("offer")
}

test "a letter for one clause, or for none, says so" {
  case = Case { items: [Item { name: "Rug", claimed: 300_00 }] }
  expect write_letter(case).has(:paragraph("None of the policy’s deductions applies."))
  expect write_letter(Case { ..case, excess: 50_00 })
    .has(:paragraph("One of the policy’s terms applies: the excess."))
}

test "a claim that's over the sum insured is paid that much, and the letter says why" {
  letter = write_letter(Case { ..samples.kitchen(), offer: 40_000_00 })
  expect plain_text(letter[4..10]) == """
    One of the policy’s terms applies: the sum insured.

    No reduction is made for underinsurance, because the full value has not been given.

    Step 1: Sum insured

    The policy pays no more than the sum insured of £40,000.00 for all the items together.

    - £60,000.00 is £20,000.00 over the sum insured.

    Taking £20,000.00 from £60,000.00 leaves £40,000.00.

    """
  expect letter.has(
    :paragraph("The insurer offered £40,000.00. This calculation reproduces that figure exactly.")
  )
}

test "the letter says which items are agreed, and pays them in full" {
  expect plain_text(write_letter(samples.sofa_and_agreed_lamp(none))[2..17]) == """
    The claim is for 2 items and comes to £1,500.00.

    - Sofa: £1,000.00
    - Lamp: £500.00 (agreed)

    This calculation applies the deduction for wear, then the excess. Each works on what the one before it has left.

    Of the claim, £500.00 has been agreed. That is paid in full, and any deductions fall on what is still in dispute.

    Step 1: Wear

    The policy takes off a percentage for the wear that an item already had.

    - Sofa: 20% of £1,000.00 is £200.00.

    Taking £200.00 from £1,500.00 leaves £1,300.00.

    Step 2: Excess

    The customer bears an excess of £100.00, once for the whole claim.

    - This works on the £800.00 that is left in dispute, and not on the £500.00 that is agreed.

    Taking £100.00 from £1,300.00 leaves £1,200.00.

    The amount payable

    The deductions come to £300.00. Taking them from the claim of £1,500.00 leaves £1,200.00 to be paid.

    - Sofa: £700.00
    - Lamp: £500.00 (agreed)

    """
}

test "the letter says when the sum insured cuts an agreed item" {
  letter = write_letter(samples.partly_agreed_study(600_00))
  expect letter.has(
    :paragraph(
      "Of the claim, £900.00 has been agreed. That is more than the sum insured, so it cannot all "
        + "be paid. No other deduction comes off it."
    )
  )
  expect letter.has(:bullets([
    "Desk: £400.00 (agreed at £600.00, and cut by the sum insured)",
    "Rug: £0.00",
    "Chair: £200.00 (agreed at £300.00, and cut by the sum insured)",
    "Lamp: £0.00",
  ]))
}

test "the letter names a missing figure of underinsurance before any step, if just one is" (
  seed: u32,
) {
  var case = by_hand.small_case(seed)
  (has_sum, has_value) = (each(true, false), each(true, false))
  case.sum_insured = if has_sum { case.sum_insured else 0 } else { none }
  case.full_value = if has_value { case.full_value else 0 } else { none }
  text = plain_text(write_letter(case))
  if has_sum == has_value {
    expect not text.contains("No reduction is made")
  } else {
    figure = if has_sum { "full value" } else { "sum insured" }
    sentence = "No reduction is made for underinsurance, because the {figure} has not been given."
    expect text.lines().filter(line => line.contains("No reduction")).join("\n") == sentence
    expect text.cut_text("Step 1").0.contains(sentence)
  }
}

test "any case has a letter, which gives what its order pays" (case: Case) {
  expect plain_text(write_letter(case))
    .contains("leaves {pounds(try_current_order(case).pays)} to be paid")
}

// The block that comes after this paragraph, or none if the letter doesn't have the paragraph.
fn block_after(letter: [Block], paragraph: Str) -> Block? {
  letter[(try letter.find(:paragraph(paragraph))) + 1]
}

// What each clause starts from, and what it leaves.
fn steps_by_hand(case: Case, order: [Clause]) -> List<(Clause, Int, Int)> {
  List.filled_by(
    order.size,
    at => (order[at], by_hand.pays(case, order[..at]), by_hand.pays(case, order[..at + 1])),
  )
}

test "the letter's steps and totals are those that are worked out by hand" (seed: u32) {
  case = by_hand.small_case(seed)
  letter = write_letter(case)
  outcomes = plain_text(letter)
    .lines()
    .filter(line => line.starts_with("Taking") or line.starts_with("Nothing"))
  expect outcomes.join(" ")
    == steps_by_hand(case, case.arrangement)
      .map(((_, before, after)) => {
        if before == after { return "Nothing comes off, which leaves {pounds(after)}." }
        "Taking {pounds(before - after)} from {pounds(before)} leaves {pounds(after)}."
      })
      .join(" ")

  (claimed, left) = (by_hand.pays(case, []), by_hand.left_after(case, case.arrangement))
  totals = "The deductions come to {pounds(claimed - left.sum())}. Taking them from the claim of "
    + "{pounds(claimed)} leaves {pounds(left.sum())} to be paid."
  lines = List.filled_by(left.size, i => {
    item = case.items[i]
    cut = if left[i] < item.claimed {
      " at {pounds(item.claimed)}, and cut by the sum insured"
    } else {
      ""
    }

    "Item {i}: {pounds(left[i])}{if item.is_agreed { " (agreed{cut})" } else { "" }}"
  })

  expect block_after(letter, totals) == :bullets(lines)
  text = plain_text(letter)
  expect text.contains("is paid in full")
    == (text.contains("(agreed") and not text.contains("cut by"))
  expect text.contains("greed") == case.items.any(item => item.is_agreed)
}

test "the letter shows a way to the offer just when only another order has one" (seed: u32) {
  case = by_hand.small_case(seed)
  matches = by_hand.orders_of(case)
    .filter(order => case.offer is some(offer) and by_hand.pays(case, order) == offer)
  shown = block_after(
    write_letter(case),
    "The offer can be reached as follows, though that does not prove that the insurer worked this way.",
  )
  if matches.is_empty() or matches.has(case.arrangement) {
    expect shown is none
  } else {
    lines = steps_by_hand(case, matches[0]).map(((clause, before, after)) => {
      "{clause.title}: {pounds(before - after)} comes off, leaving {pounds(after)}."
    })

    expect shown == :bullets(lines)
  }
}

test "the letter has the findings whenever there's an offer and a choice of order" (seed: u32) {
  case = by_hand.small_case(seed)
  shown = block_after(write_letter(case), "The terms were also tried in every possible order:")
  if case.offer is none or by_hand.orders_of(case).size == 1 {
    expect shown is none
  } else {
    found = findings_of(Search(case))
    expect shown == :bullets([found.headline] + found.details)
  }
}

const caveat = "That does not follow the policy’s terms as entered, and it does not prove that the insurer worked this way."

test "a chosen departure is added to the part on the offer, and nothing else changes" {
  plain = write_letter(sofa_and_lamp(720_00))
  letter = write_letter(Case { ..sofa_and_lamp(720_00), choice: :item_left_out(1) })
  end = plain.size - 2
  expect letter[..end] + letter[end + 3..] == plain
  expect plain_text(letter[end..end + 3]) == """
    The offer can be reached exactly by leaving one item, Lamp, out of the claim. {caveat}

    Starting from the claim of £1,500.00, the steps would be:

    - Lamp left out: £500.00 comes off, leaving £1,000.00.
    - Excess: £100.00 comes off, leaving £900.00.
    - Wear: £180.00 comes off, leaving £720.00.

    """
}

test "the letter gives a departure though there's only one clause, which may be left out" {
  items = [1_000_00, 500_00, 60_00].map(claimed => Item { name: "Vase", claimed })
  case = Case { items, excess: 100_00, offer: 1_300_00, choice: :excess_on_each_item }
  expect write_letter(case)
    .has(:bullets(["Excess on each item: £260.00 comes off, leaving £1,300.00."]))
  whole = write_letter(Case { ..case, offer: 1_560_00, choice: :clause_left_out(:excess) })
  expect block_after(whole, "The offer can be reached exactly by leaving out the excess. {caveat}")
    == :paragraph("Nothing would then come off the claim of £1,560.00.")
}

test "the letter gives a choice just if it's listed, with the steps that there are by hand" (
  seed: u32,
  other: Departure,
) {
  set_time_limit(120s)
  case = by_hand.departed_case(seed)
  (listed, plain) = (by_hand.listed_for(case), write_letter(case))
  expect not plain_text(plain).contains(caveat)
  if not listed.any(((departure, _, _, _)) => departure == other) {
    expect write_letter(Case { ..case, choice: other }) == plain
  }

  for (choice, order, _, _) in listed {
    text = plain_text(write_letter(Case { ..case, choice }))
    part = text.cut_text(caveat).1 else panic("the letter should give the choice")
    totals = by_hand.trail(choice, case, order).map(left => left.sum())
    expect part.lines().filter_map(line => "{try line.cut_text(": ").1}") == List.filled_by(
      totals.size - 1,
      at => "{pounds(totals[at] - totals[at + 1])} comes off, leaving {pounds(totals[at + 1])}.",
    )
    expect text.split_text("xplain").list().size
      == plain_text(plain).split_text("xplain").list().size
  }
}
