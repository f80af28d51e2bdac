import test_tabs { css }
import ../views/helpers { field, open_case_form }

with test_tabs

test "a half-typed item isn't lost to a reload without asking" {
  tab = open_case_form()
  tab.type(css("#new-item"), "Lamp")
  tab.reload()
  expect tab.browser_messages() == ["Leave site?"]
}

test "a half-typed item isn't lost to another case without asking" {
  tab = open_case_form()
  tab.type(css("#new-item"), "Lamp")
  tab.click("New case")
  expect tab.is_visible("Replace this case?")
  tab.click("Cancel")
  expect tab.value(css("#new-item")) == "Lamp"
}

test "an edit that another tab interrupts is quoted, so that it can be made again" {
  (first, second) = (open_case_form(), open_case_form())
  first.click("Edit Carpets")
  first.type(field("Claimed (£)", within: "dialog"), "1750.25")
  second.click("Remove Sofa")
  expect first.has_text(css(".toast"), "Carpets, Flooring, £1750.25, 40% wear")
}

test "a half-typed item doesn't get in the way of saving a file" {
  tab = open_case_form()
  tab.type(css("#new-item"), "Lamp")
  tab.click("Save file")
  expect tab.downloads().size == 1 and tab.browser_messages().is_empty()
}
