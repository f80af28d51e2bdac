import test_tabs { css, open_tab, wait }
import ../rules/cases { Case }
import ../rules/clauses { Clause }
import ../rules/examples { Example }
import ../rules/samples { house_fire, with_agreed }
import ./helpers { open_with, row, summary }

with test_tabs

test "the page opens on a whole calculation" {
  tab = open_tab("/")
  expect summary(tab) == ["£8,500.00", "£3,970.00", "£4,258.00", "£288.00 above the offer"]
  expect row(tab, 3)
    == "Television | £1,500.00 | −£300.00 | −£252.63 | −£189.47 | −£57.57 | £700.33"
  expect row(tab, 6)
    == "Total | £8,500.00 | −£1,840.00 | −£900.00 | −£1,152.00 | −£350.00 | £4,258.00"
  expect tab.is_disabled("Next clause")
}

test "each step applies one clause, and the sums balance after each" {
  tab = open_tab("/")
  tab.click("Rewind")
  expect tab.is_disabled("Back") and tab.is_visible("The claim as it was made")
  expect row(tab, 1) == "Sofa | £2,400.00 | · | · | · | · | £2,400.00"
  for (heading, payable, deducted) in [
    ("Step 1: Wear", "£6,660.00", "£1,840.00"),
    ("Step 2: Category limits", "£5,760.00", "£2,740.00"),
    ("Step 3: Underinsurance", "£4,608.00", "£3,892.00"),
    ("Step 4: Excess", "£4,258.00", "£4,242.00"),
  ] {
    tab.click("Next clause")
    expect tab.is_visible(heading)
    expect tab.is_visible("{payable} payable + {deducted} deducted = £8,500.00 claimed")
  }
}

test "the sum insured is the fifth step, and can be moved like the others" {
  tab = open_with(house_fire())
  expect tab.is_visible("5 of 5 clauses applied") and tab.is_visible("Step 5: Sum insured")
  expect row(tab, 4)
    == "Total | £50,000.00 | −£11,000.00 | −£4,000.00 | −£14,000.00 | −£500.00 | £0.00 | £20,500.00"
  tab.press_in("Move Sum insured", "space")
  for key in ["left", "left", "space"] { tab.press(key) }
  tab.reload()
  expect tab.is_visible("3. Sum insured")
  expect row(tab, 4)
    == "Total | £50,000.00 | −£11,000.00 | −£4,000.00 | −£5,000.00 | −£12,000.00 | −£500.00 | £17,500.00"
}

test "five clauses' cards and columns fit, from a phone to a desk" {
  set_time_limit(120s)
  tab = open_with(each(house_fire(), with_agreed(house_fire(), ["Furniture"])))
  for width in [360, 768, 769, 912, 960, 1024, 1088, 1152, 1280] {
    tab.resize(width, 900)
    expect (width, tab.overflows_horizontally(css(".ledger"))) == (width, false)

    // A card whose title or figure had to wrap would be taller than the others.
    heights =
      Clause.all.map(it => tab.bounding_box(css(".clause-card[data-clause={it.name}]")).height)
    expect (width, heights.min()) == (width, heights.max())
  }
}

test "with five clauses, the ledger's bars give way on a narrower screen" {
  tab = open_with(Case { ..Example.burst_pipe.case(), sum_insured: 8_000_00 })
  tab.resize(1151, 900)
  expect tab.is_visible(css("th", text: "Where it goes"))
  tab.resize(960, 900)
  expect not tab.is_visible(css("th", text: "Where it goes"))
}

test "going back returns the money to each item, and to its bar" {
  tab = open_tab("/")
  tab.click("Back")
  tab.click("Back")
  expect row(tab, 1) == "Sofa | £2,400.00 | −£600.00 | £0.00 | · | · | £1,800.00"
  expect tab.is_visible("Taking £900.00 from £6,660.00 leaves £5,760.00.")
  widths =
    [1, 2, 3].map(n => tab.attribute(css("tr:has(.total) .bar :nth-child({n})"), "style") else "")
  expect widths == ["flex-grow: 576000;", "flex-grow: 90000;", "flex-grow: 184000;"]
}

test "a step shows its working, and marks just the cards that have been applied" {
  tab = open_tab("/")
  tab.click("Back")
  expect tab.texts(css(".working li")) == [
    "£5,760.00 × £10,000.00 ÷ £50,000.00 is £1,152.00.",
    "This is shared in proportion: Sofa £360.00, Carpets £192.00, Television £189.47, "
      + "Laptop £110.53 and Oil painting £300.00.",
  ]
  expect tab.texts(css(".clause-card:not(.applied) > *")) == ["4. Excess", "…", "not applied yet"]
}

test "Play starts again from the claim, and stops at the end" {
  tab = open_tab("/")
  tab.click("Play")
  expect tab.is_visible("0 of 4 clauses applied")
  wait(4s)
  expect tab.is_visible("2 of 4 clauses applied")
  wait(4s)
  expect tab.is_visible("4 of 4 clauses applied") and tab.is_visible("Play")
}

test "playing stops when it's paused, or a step is taken by hand" {
  (button, applied) = each(("Pause", 1), ("Back", 0), ("Next clause", 2))
  tab = open_tab("/")
  tab.click("Play")
  wait(2s)
  tab.click(button)
  wait(10s)
  expect tab.is_visible("{applied} of 4 clauses applied")
}
