import ./by_hand
import ./clauses { Clause }
import ./examples { Example }

fn bicycle_letter(offer: money.Amount?) -> Text {
  plain_text(write_letter(Case { ..Example.bicycle.case(), offer }))
}

test "a whole letter" {
  expect bicycle_letter(700_00) == """
    How the settlement is worked out

    - Reference: EXAMPLE-3
    - Customer: Ms Rahman
    - Insurer: Larkfield Insurance

    The claim

    The claim is for 1 item and comes to £1,450.00.

    - Touring bicycle (Bicycles): £1,450.00

    This calculation applies the deduction for wear, then the category limits, then the excess. Each works on what the one before it has left.

    Step 1: Wear

    The policy takes off a percentage for the wear that an item already had.

    - Touring bicycle: 20% of £1,450.00 is £290.00.

    Taking £290.00 from £1,450.00 leaves £1,160.00.

    Step 2: Category limits

    The policy pays no more than a set amount for some categories of item.

    - Bicycles: £1,160.00 is £160.00 over the limit of £1,000.00.

    Taking £160.00 from £1,160.00 leaves £1,000.00.

    Step 3: Excess

    The customer bears an excess of £100.00, once for the whole claim.

    Taking £100.00 from £1,000.00 leaves £900.00.

    The amount payable

    The deductions come to £550.00. Taking them from the claim of £1,450.00 leaves £900.00 to be paid.

    - Touring bicycle: £900.00

    The insurer’s offer

    The insurer offered £700.00. That is £200.00 less than this calculation gives.

    The terms were also tried in every possible order:

    - One of the 6 orders explains the offer of £700.00.
    - It applies the category limits, then the deduction for wear, then the excess.
    - No order pays the customer less.
    - Depending on the order, the amount payable runs from £700.00 to £1,000.00, a difference of £300.00.

    The offer can be reached as follows, though that does not prove that the insurer worked this way.

    - Category limits: £450.00 comes off, leaving £1,000.00.
    - Wear: £200.00 comes off, leaving £800.00.
    - Excess: £100.00 comes off, leaving £700.00.

    Rounding

    {rounding_note}

    """
}

test "the letter says that the offer is reproduced only when it is" {
  expect bicycle_letter(900_00).contains("reproduces that figure exactly")
  expect not bicycle_letter(900_00).contains("can be reached")
  expect bicycle_letter(900_01).contains("That is £0.01 more than this calculation gives.")
  expect not bicycle_letter(each(899_99, 900_01)).contains(each("reproduces", "can be reached"))
}

test "with no offer, the letter doesn't mention one" {
  expect not bicycle_letter(none).contains("offer")
}

test "a letter for one clause, or for none, says so" {
  case = Case { items: [Item { name: "Rug", claimed: 300_00 }] }
  expect write_letter(case).has(:paragraph("None of the policy’s deductions applies."))
  expect write_letter(Case { ..case, excess: 50_00 })
    .has(:paragraph("One of the policy’s terms applies: the excess."))
}

test "a claim that's over the sum insured is paid that much, and the letter says why" {
  items = [Item { name: "Kitchen", claimed: 60_000_00 }]
  letter = write_letter(Case { items, sum_insured: 40_000_00, offer: 40_000_00 })
  expect plain_text(letter[4..10]) == """
    One of the policy’s terms applies: the sum insured.

    No reduction is made for underinsurance, because the full value has not been given.

    Step 1: Sum insured

    The policy pays no more than the sum insured of £40,000.00 for all the items together.

    - £60,000.00 is £20,000.00 over the sum insured.

    Taking £20,000.00 from £60,000.00 leaves £40,000.00.

    """
  expect letter.has(
    :paragraph("The insurer offered £40,000.00. This calculation reproduces that figure exactly.")
  )
}

test "the letter names a missing figure of underinsurance before any step, if just one is" (
  seed: u32,
) {
  var case = by_hand.small_case(seed)
  (has_sum, has_value) = (each(true, false), each(true, false))
  case.sum_insured = if has_sum { case.sum_insured else 0 } else { none }
  case.full_value = if has_value { case.full_value else 0 } else { none }
  text = plain_text(write_letter(case))
  if has_sum == has_value {
    expect not text.contains("No reduction is made")
  } else {
    figure = if has_sum { "full value" } else { "sum insured" }
    sentence = "No reduction is made for underinsurance, because the {figure} has not been given."
    expect text.lines().filter(line => line.contains("No reduction")).join("\n") == sentence
    expect text.cut_text("Step 1").0.contains(sentence)
  }
}

test "any case has a letter, which gives what its order pays" (case: Case) {
  expect plain_text(write_letter(case))
    .contains("leaves {pounds(try_current_order(case).pays)} to be paid")
}

// The block that comes after this paragraph, or none if the letter doesn't have the paragraph.
fn block_after(letter: [Block], paragraph: Str) -> Block? {
  letter[(try letter.find(:paragraph(paragraph))) + 1]
}

// What each clause starts from, and what it leaves.
fn steps_by_hand(case: Case, order: [Clause]) -> List<(Clause, Int, Int)> {
  List.filled_by(
    order.size,
    at => (order[at], by_hand.pays(case, order[..at]), by_hand.pays(case, order[..at + 1])),
  )
}

test "the letter's steps and totals are those that are worked out by hand" (seed: u32) {
  case = by_hand.small_case(seed)
  letter = write_letter(case)
  outcomes = plain_text(letter)
    .lines()
    .filter(line => line.starts_with("Taking") or line.starts_with("Nothing"))
  expect outcomes.join(" ")
    == steps_by_hand(case, case.arrangement)
      .map(((_, before, after)) => {
        if before == after { return "Nothing comes off, which leaves {pounds(after)}." }
        "Taking {pounds(before - after)} from {pounds(before)} leaves {pounds(after)}."
      })
      .join(" ")

  (claimed, left) = (by_hand.pays(case, []), by_hand.left_after(case, case.arrangement))
  totals = "The deductions come to {pounds(claimed - left.sum())}. Taking them from the claim of "
    + "{pounds(claimed)} leaves {pounds(left.sum())} to be paid."
  expect block_after(letter, totals)
    == :bullets(List.filled_by(left.size, i => "Item {i}: {pounds(left[i])}"))
}

test "the letter shows a way to the offer just when only another order has one" (seed: u32) {
  case = by_hand.small_case(seed)
  matches = by_hand.orders_of(case)
    .filter(order => case.offer is some(offer) and by_hand.pays(case, order) == offer)
  shown = block_after(
    write_letter(case),
    "The offer can be reached as follows, though that does not prove that the insurer worked this way.",
  )
  if matches.is_empty() or matches.has(case.arrangement) {
    expect shown is none
  } else {
    lines = steps_by_hand(case, matches[0]).map(((clause, before, after)) => {
      "{clause.title}: {pounds(before - after)} comes off, leaving {pounds(after)}."
    })

    expect shown == :bullets(lines)
  }
}

test "the letter has the findings whenever there's an offer and a choice of order" (seed: u32) {
  case = by_hand.small_case(seed)
  shown = block_after(write_letter(case), "The terms were also tried in every possible order:")
  if case.offer is none or by_hand.orders_of(case).size == 1 {
    expect shown is none
  } else {
    found = findings_of(Search(case))
    expect shown == :bullets([found.headline] + found.details)
  }
}
