import test_tabs { BrowserTab, css }
import ../rules/samples { sofa_and_lamp }
import ./helpers { enter, field, open_case_form, open_with, row, summary, toggle_agreed, type_item }

with test_tabs

fn add_item(tab: BrowserTab, name: Str, category: Str, claimed: Str, wear: Str) {
  type_item(tab, name, category, claimed, wear)
  tab.click("Add item")
}

test "an added item joins the claim, and the form is ready for the next" {
  tab = open_case_form()
  add_item(tab, "Lamp", "", "£80", "12.5")
  expect row(tab, 6) == "Lamp | £80.00 | 12.5%"
  expect summary(tab)[..3] == ["£8,580.00", "£3,970.00", "£4,314.00"]
  expect tab.value(field("Item")) == "" and tab.is_focused(field("Item"))
  tab.click("Add item")
  expect summary(tab)[0] == "£8,580.00"
}

test "a category that's typed in another case still comes under its limit" {
  tab = open_case_form()
  add_item(tab, "Vase", " valuables", "300", "")
  expect row(tab, 6) == "Vase | Valuables | £300.00 | 0%"
  expect summary(tab)[2] == "£4,258.00"
}

test "a category that looks the same comes under its limit" {
  tab = open_case_form()
  add_item(tab, "Print", "Fine art", "1,000", "")
  enter(tab, "Limit for Fine art", "500")
  add_item(tab, "Bust", each("Fine  art", "Fine\u{a0}art", "Fine art\u{200b}"), "1,000", "")
  expect summary(tab)[2] == "£4,658.00"
}

test "a category with a pasted apostrophe or hyphen comes under its limit" {
  set_time_limit(120s)
  (limited, pasted) = each(("Children's toys", "Children\u{2bc}s toys"), ("Hi-fi", "Hi\u{2212}fi"))
  tab = open_case_form()
  tab.click("New case")
  add_item(tab, "Bike", limited, "400", "")
  enter(tab, "Limit for {limited}", "500")
  add_item(tab, "Console", pasted, "400", "")
  expect summary(tab)[2] == "£500.00" and tab.count(css("[data-clause=limits] input")) == 1
}

test "each mistake is pointed out, and nothing is added until they're mended" {
  tab = open_case_form()
  add_item(tab, " ", "", "-80", "101")
  expect tab.count(css("form [role=alert]")) == 3 and summary(tab)[0] == "£8,500.00"
  add_item(tab, "Lamp", "", "80", "100")
  expect tab.count(css("form [role=alert]")) == 0 and summary(tab)[0] == "£8,580.00"
}

test "a half-typed item is still there after a look at another screen" {
  tab = open_case_form()
  tab.type(field("Item"), "Lamp")
  tab.click("Replay")
  tab.click("The case")
  expect tab.value(field("Item")) == "Lamp"
}

test "an edit is only kept if it's saved" {
  (button, expected) = each(("Save", "£1,750.25"), ("Cancel", "£1,600.00"))
  tab = open_case_form()
  tab.click("Edit Carpets")
  tab.type(field("Claimed (£)", within: "dialog"), "1750.25")
  tab.click(button)
  expect row(tab, 2) == "Carpets | Flooring | {expected} | 40%"
  expect tab.count(css("dialog")) == 0 and tab.count(css(".toast")) == 0
}

test "an item that's moved to a category comes under its limit, however that's typed" {
  tab = open_case_form()
  tab.click("Edit Sofa")
  tab.type(field("Category", within: "dialog"), "VALUABLES")
  tab.click("Save")
  expect row(tab, 1) == "Sofa | Valuables | £2,400.00 | 25%"
  expect summary(tab)[2] == "£2,818.00"
}

test "an edit respells a category, unless a limit or another item has the old spelling" {
  tab = open_case_form()
  for (name, category) in [("Sofa", "FURNITURE"), ("Oil painting", "VALUABLES")] {
    tab.click("Edit {name}")
    tab.type(field("Category", within: "dialog"), category)
    tab.click("Save")
  }

  expect row(tab, 1) == "Sofa | FURNITURE | £2,400.00 | 25%"
  expect tab.value("Limit for FURNITURE") == ""
  expect row(tab, 5) == "Oil painting | Valuables | £2,000.00 | 0%"
  expect summary(tab)[2] == "£4,258.00"
}

test "the right item is removed from a sorted table, and its limit stays in sight" {
  tab = open_case_form()
  tab.click(css("th button", text: "Claimed"))
  tab.click("Remove Oil painting")
  expect summary(tab)[0] == "£6,500.00"
  expect tab.value("Limit for Valuables") == "1,500.00"
  expect tab.is_visible("No item is in this category.")
}

test "a double click removes one item" {
  tab = open_case_form()
  tab.double_click("Remove Sofa")
  expect summary(tab)[0] == "£6,100.00"
}

test "a case with no items, and then no deductions, says so" {
  tab = open_case_form()
  for name in ["Sofa", "Carpets", "Television", "Laptop", "Oil painting"] {
    tab.click("Remove {name}")
  }

  tab.click("Every order")
  tab.click("Enter the items")
  enter(tab, "Excess", "")
  enter(tab, "Sum insured", "")
  add_item(tab, "Lamp", "", "80", "")
  tab.click("Replay")
  expect tab.is_visible("None of the policy’s deductions applies, so the whole claim is payable.")
  expect row(tab, 1) == "Lamp | £80.00 | £80.00" and tab.is_disabled("Play")
}

test "an item can be agreed as it's added, and the next one isn't" {
  tab = open_case_form()
  tab.click("Agreed")
  add_item(tab, "Lamp", "", "80", "12.5")
  expect row(tab, 6) == "Lamp Agreed | £80.00 | 12.5%" and not tab.is_checked("Agreed")
  expect summary(tab)[..3] == ["£8,580.00", "£3,970.00", "£4,338.00"]
  expect tab.is_visible(
    "£10,000.00 was uninsured, so the disputed part of the claim is reduced by 20%."
  )
}

test "an agreed item is marked in the ledger, and has its wear again when the mark comes off" {
  tab = open_with(sofa_and_lamp(none))
  toggle_agreed(tab, "Sofa")
  expect row(tab, 1) == "Sofa Agreed | £1,000.00 | 20%" and row(tab, 2) == "Lamp | £500.00 | 0%"
  tab.click("Replay")
  expect [1, 2, 3].map(number => row(tab, number)) == [
    "Sofa Agreed | £1,000.00 | £0.00 | £1,000.00",
    "Lamp | £500.00 | −£100.00 | £400.00",
    "Total | £1,500.00 | −£100.00 | £1,400.00",
  ]
  toggle_agreed(tab, "Sofa")
  tab.click("Replay")
  expect row(tab, 3) == "Total | £1,500.00 | −£200.00 | −£100.00 | £1,200.00"
  expect tab.count(css(".agreed")) == 0
}

test "the mark outlasts an edit of something else, and one that's cancelled" {
  tab = open_case_form()
  toggle_agreed(tab, "Sofa")
  tab.click("Edit Sofa")
  tab.type(field("Claimed (£)", within: "dialog"), "2000")
  for target in ["Save", "Edit Sofa", css("dialog input[type=checkbox]"), "Cancel"] {
    tab.click(target)
  }

  expect row(tab, 1) == "Sofa Agreed | Furniture | £2,000.00 | 25%"
}
