import test_tabs { css }
import ./helpers { enter, open_case_form, summary }

with test_tabs

test "the verdict follows the offer, to the penny" {
  tab = open_case_form()
  for (typed, verdict) in [
    ("£4,258", "Explains the offer"),
    ("4257.99", "£0.01 above the offer"),
    ("4258.01", "£0.01 below the offer"),
    ("0", "£4,258.00 above the offer"),
    ("", "No offer entered"),
  ] {
    enter(tab, "Insurer’s offer", typed)
    expect summary(tab)[3] == verdict
  }
}

test "each term changes what's paid" {
  tab = open_case_form()
  for (label, typed, pays) in [
    ("Excess", "500", "£4,108.00"),
    ("Excess", "9,000", "£0.00"),
    ("Sum insured", "25,000", "£2,530.00"),
    ("Full value", "40,000", "£5,410.00"),
    ("Limit for Valuables", "", "£4,658.00"),
    ("Limit for Furniture", "0", "£2,818.00"),
  ] {
    before = tab.value(label)
    enter(tab, label, typed)
    expect summary(tab)[2] == pays
    enter(tab, label, before)
  }
}

test "the names head the page" {
  tab = open_case_form()
  enter(tab, "Reference", "R-17")
  enter(tab, "Customer", " Mr Ash ")
  enter(tab, "Insurer", "Beech Ltd")
  expect tab.texts(css("hgroup > *"))[..2] == ["R-17", "Mr Ash and Beech Ltd"]
}

test "a mistyped amount is turned down, with a notice that outlasts the screen" {
  tab = open_case_form()
  tab.type("Excess", "12,50")
  tab.click("Replay")
  expect tab.has_text(css(".toast"), "Excess was not changed to “12,50”.")
  tab.click("The case")
  enter(tab, "Excess", "-4")
  expect tab.value("Excess") == "350.00" and summary(tab)[2] == "£4,258.00"
}

test "an amount is kept if the screen is left straight after typing it" {
  tab = open_case_form()
  tab.type("Excess", "")
  tab.click("Replay")
  expect tab.is_visible("3 of 3 clauses applied") and summary(tab)[2] == "£4,608.00"
}

test "underinsurance needs both of its figures" {
  tab = open_case_form()
  expect tab.is_visible("£10,000.00 was uninsured, so the claim is reduced by 20%.")
  enter(tab, "Full value", "")
  expect tab.is_visible("There is no reduction until both figures are entered.")
  expect tab.texts(css(".term .badge")) == ["Applies", "Doesn’t apply", "Doesn’t apply", "Applies"]
}

test "enough cover, or neither of its figures, needs no warning, but one figure alone does" {
  (sum_insured, full_value, note, is_warned) = each(
    ("40,000", "40,000", "The sum insured was enough, so there is no reduction.", false),
    ("", "", "The full value is what everything insured was really worth.", false),
    ("40,000", "", "There is no reduction until both figures are entered.", true),
  )
  tab = open_case_form()
  enter(tab, "Full value", full_value)
  enter(tab, "Sum insured", sum_insured)
  expect tab.is_visible(note) and summary(tab)[2] == "£5,410.00"
  tab.click("Letter")
  expect tab.has_text(css(".letter"), "nderinsurance") == is_warned
  expect tab.is_visible(css("aside .warning")) == is_warned
}

test "the sum insured applies once the claim is over it, and needs no full value" {
  tab = open_case_form()
  badge = css(".term[data-clause=sum_insured] .badge")
  enter(tab, "Full value", "")
  enter(tab, "Sum insured", "8,500")
  expect tab.texts(badge) == ["Doesn’t apply"] and summary(tab)[2] == "£5,410.00"
  enter(tab, "Sum insured", "5,000")
  expect tab.texts(badge) == ["Applies"] and summary(tab)[2] == "£5,000.00"
  expect tab.is_visible("The claim is £3,500.00 over this, the most that the policy pays.")
}

test "a replay that was part way through copes with losing clauses" {
  tab = open_case_form()
  tab.click("Replay")
  tab.click("Back")
  tab.click("The case")
  enter(tab, "Excess", "")
  enter(tab, "Sum insured", "")
  tab.click("Replay")
  expect tab.is_visible("£5,760.00 payable + £2,740.00 deducted = £8,500.00 claimed")
}
