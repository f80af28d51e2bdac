import test_tabs { BrowserTab, css, wait }
import ./helpers { open_case_form, summary, type_item }

with test_tabs

const customer = "Mr and Mrs Okafor-Lindqvist"
const insurer = "Harbourside Mutual Insurance Society"

// A person aims once, and lets go in the same place a moment later, whatever has moved since.
fn click_by_hand(tab: BrowserTab, target: Str) {
  tab.hover(target)
  tab.pointer_down()
  wait(150ms)
  tab.pointer_up()
}

fn open_new_case(width: Int) -> BrowserTab {
  tab = open_case_form()
  tab.resize(width, 1000)
  tab.click("New case")
  tab
}

test "a click on Agreed straight after a long name ticks it" {
  set_time_limit(120s)
  tab = open_new_case(each(1024, 1280, 1920))
  tab.type("Customer", customer)
  tab.type("Insurer", insurer)
  click_by_hand(tab, "Agreed")
  expect tab.is_checked("Agreed") and tab.texts(css("h1")) == ["{customer} and {insurer}"]
  type_item(tab, "Lamp", "", "500", "20")
  tab.click("Add item")
  expect summary(tab)[2] == "£500.00"
}

test "a click on Add item straight after a long name adds the item" {
  set_time_limit(120s)
  tab = open_new_case(each(1024, 1280, 1920))
  type_item(tab, "Lamp", "", "500", "20")
  tab.type("Customer", customer)
  tab.type("Insurer", insurer)
  click_by_hand(tab, "Add item")
  expect summary(tab)[0] == "£500.00" and tab.texts(css("h1")) == ["{customer} and {insurer}"]
}

test "a click on Agreed straight after a long offer ticks it" {
  tab = open_case_form()
  tab.resize(1024, 1000)
  tab.type("Insurer’s offer", "12,345,678.90")
  click_by_hand(tab, "Agreed")
  expect tab.is_checked("Agreed") and summary(tab)[1] == "£12,345,678.90"
}
