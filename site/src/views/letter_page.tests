import test_tabs { css, open_tab }
import ../rules/cases { Case, Item }
import ../rules/samples { agreed_ring_and_watch, sofa_lamp_and_agreed_mirror, worn_chairs }
import ./helpers { enter, open_case_form, open_orders_of, open_with, summary }

with test_tabs

test "the letter has every step of the chosen order, wherever the replay has got to" {
  tab = open_tab("/")
  tab.click("Every order")
  tab.click(css("tbody tr:has(.verdict) + tr:has(.verdict.success) button"))
  tab.click("Letter")
  expect tab.texts(css(".letter h3"))[1..5]
    == ["Step 1: Category limits", "Step 2: Underinsurance", "Step 3: Wear", "Step 4: Excess"]
  expect tab.is_visible("Sofa: 25% of £1,920.00 is £480.00.") and tab.is_visible("Sofa: £1,323.33")
  expect tab.is_visible(
    "The insurer offered £3,970.00. This calculation reproduces that figure exactly."
  )
}

test "what's copied is what's shown" {
  tab = open_tab("/")
  tab.click("Letter")
  tab.click("Copy the text")
  lines = (tab.copied() else "").lines()
    .filter(line => line != "")
    .map(line => "{line.strip_prefix("- ") else line}")
  expect lines == tab.texts(css(".letter :is(h2, h3, p, li)"))
  expect tab.is_visible("The calculation is copied.")
}

test "the download is named after the case" {
  tab = open_case_form()
  enter(tab, "Reference", "PNX/17 b")
  tab.click("Letter")
  tab.click("Download")
  [file] = tab.downloads() else panic("there should be one download")
  expect file.name == "settlement-PNX-17-b.txt"
  expect file.body.contains("leaves £4,258.00 to be paid.")
}

test "a download's name has only the plain letters and digits of the reference, up to a length" {
  (reference, name) = each(
    ("", "settlement"),
    ("Zoë/2027 ///x", "settlement-Zo-2027-x"),
    ("A".repeat(70), "settlement-{"A".repeat(60)}"),
  )
  tab = open_case_form()
  enter(tab, "Reference", reference)
  for button in ["Save file", "Letter", "Download"] { tab.click(button) }
  expect tab.downloads().map(file => file.name) == ["{name}.json", "{name}.txt"]
}

test "both buttons beside the letter lead back to the departure that it gives" {
  tab = open_orders_of(sofa_lamp_and_agreed_mirror())
  tab.click("Use in letter: Pence dropped")
  tab.click("Letter")
  expect tab.is_visible("Pence dropped: £0.05 comes off, leaving £1,026.00.")
  tab.click(each("Change the choice", "Choose another order"))
  expect tab.texts(css("[role=tab][aria-selected=true]")) == ["Every order"]
  expect tab.texts(css(".departure :is(b, .chosen)")) == ["Pence dropped", "In the letter"]
}

test "half-entered underinsurance gets a warning beside the letter" {
  tab = open_case_form()
  enter(tab, "Sum insured", "")
  tab.click("Letter")
  expect tab.is_visible("Underinsurance is left out, as only one of its two figures is entered.")
}

test "the letter names a missing figure, whether it's shown, copied, downloaded or printed" {
  items = [Item { name: "Sofa", claimed: 2_000_00, wear: 20_00 }]
  tab = open_with(Case { items, excess: 100_00, full_value: 50_000_00 })
  sentence = "No reduction is made for underinsurance, because the sum insured has not been given."
  tab.click("Letter")
  expect summary(tab)[2] == "£1,500.00" and tab.is_visible(sentence)
  tab.click("Copy the text")
  tab.click("Download")
  expect (tab.copied() else "").contains(sentence) and tab.downloads()[0].body.contains(sentence)
  tab.set_printing(true)
  expect tab.is_visible(sentence)
}

test "a printout has the letter and nothing else" {
  tab = open_tab("/")
  tab.click("Letter")
  others = ["Settlement Replay", "Your order pays", "Copy the text"]
  expect others.all(text => tab.is_visible(text))
  tab.set_printing(true)
  expect tab.is_visible("How the settlement is worked out")
  expect not others.any(text => tab.is_visible(text))
}

test "the letter and Every order only blame rounding that could reach the offer" {
  // The nearest order ends with the sum insured, or else with an excess of 20p for each chair.
  (case, is_blamed) = each(
    (Case { ..worn_chairs(5), sum_insured: 3_000_00, offer: 2_999_95 }, false),
    (Case { ..worn_chairs(5), excess: 1_00, offer: 4_499_00 }, true),
  )
  tab = open_orders_of(case)
  expect tab.has_text(css(".findings"), "which is £0.05 more than the offer")
  expect tab.has_text(css(".findings"), "could come from rounding") == is_blamed
  tab.click("Letter")
  expect tab.has_text(css(".letter"), "could come from rounding") == is_blamed
}

test "after the sum insured has cut the agreed items, the steps speak of what is left of them" {
  limit = "Jewellery: £1,500.00, of which £1,500.00 is what is left of the agreed items in that "
    + "category, is £500.00 over the limit of £1,000.00. "
    + "Nothing in that category is left in dispute, so nothing comes off."
  spared = "This works on the £0.00 that is left in dispute, "
    + "and not on the £1,500.00 that is left of the agreed items."
  tab = open_with(agreed_ring_and_watch())
  expect summary(tab)[2] == "£1,500.00"
  for line in [spared, spared, limit] {
    expect tab.is_visible(line)
    tab.click("Back")
  }

  tab.click("Letter")
  expect tab.texts(css(".letter li")).filter(line => line.contains("left of the agreed"))
    == [limit, spared, spared]
}
