import test_tabs { BrowserTab, css, open_blank_tab, open_tab, role, wait }
import ../rules/examples { Example }
import ./helpers { enter, field, open_case_form, open_with, summary, type_item }

with test_tabs

const customer = "Mr and Mrs Okafor-Lindqvist"
const insurer = "Harbourside Mutual Insurance Society"

// A person aims once, and lets go in the same place a moment later, whatever has moved since.
fn click_by_hand(tab: BrowserTab, target: Str) {
  tab.hover(target)
  tab.pointer_down()
  wait(150ms)
  tab.pointer_up()
}

fn open_new_case(width: Int) -> BrowserTab {
  tab = open_case_form()
  tab.resize(width, 1000)
  tab.click("New case")
  tab
}

test "a click on Agreed straight after a long name ticks it" {
  set_time_limit(120s)
  tab = open_new_case(each(1024, 1280, 1920))
  tab.type("Customer", customer)
  tab.type("Insurer", insurer)
  click_by_hand(tab, "Agreed")
  expect tab.is_checked("Agreed") and tab.texts(css("h1")) == ["{customer} and {insurer}"]
  type_item(tab, "Lamp", "", "500", "20")
  tab.click("Add item")
  expect summary(tab)[2] == "£500.00"
}

test "a click on Add item straight after a long name adds the item" {
  set_time_limit(120s)
  tab = open_new_case(each(1024, 1280, 1920))
  type_item(tab, "Lamp", "", "500", "20")
  tab.type("Customer", customer)
  tab.type("Insurer", insurer)
  click_by_hand(tab, "Add item")
  expect summary(tab)[0] == "£500.00" and tab.texts(css("h1")) == ["{customer} and {insurer}"]
}

test "a click on Agreed straight after a long offer ticks it" {
  tab = open_case_form()
  tab.resize(1024, 1000)
  tab.type("Insurer’s offer", "12,345,678.90")
  click_by_hand(tab, "Agreed")
  expect tab.is_checked("Agreed") and summary(tab)[1] == "£12,345,678.90"
}

// Holds the button down on a heading, and lets go.
fn expect_still_under_press(tab: BrowserTab, label: Str) {
  controls = css("input, button, .toast")
  tab.hover(css("h2", text: "Excess"))
  aimed_at = tab.bounding_boxes(controls)
  tab.pointer_down()
  wait(150ms)
  expect (label, tab.bounding_boxes(controls)) == (label, aimed_at)
  tab.pointer_up()
}

test "nothing moves under a click from any field, and what was typed takes effect" {
  set_time_limit(4m)
  (width, typed) = (each(360, 700, 1024, 1920), each("12,345,678.90", ""))

  // A limit with no items loses its field when it's cleared.
  var case = Example.burst_pipe.case()
  case.set_limit("Wine", 100_00)
  tab = open_with(case)
  tab.resize(width, 3000)
  tab.click("The case")
  for text in tab.texts(css(".case-form label:has(input):not(form *)")) {
    label = text.strip_suffix(" £") else text
    entry = if label == text { typed.repeat(8) } else { "{typed}" }
    is_change = tab.value(role(:field, label)) != entry
    saved = tab.stored(:local, "case")
    tab.type(role(:field, label), entry)
    expect_still_under_press(tab, label)
    expect (label, tab.stored(:local, "case") != saved) == (label, is_change)
  }
}

test "no notice comes or goes under a click" {
  tab = open_tab("/")
  tab.store(:local, "case", "damaged")
  tab.reload()
  tab.click("The case")
  (typed, notices) = each(("12,50", (1, 1)), ("100", (0, 0)))
  tab.type("Excess", typed)
  expect_still_under_press(tab, "Excess")
  expect (tab.count(css(".toast")), tab.count(css("main > .alert"))) == notices
}

test "a click straight from a field acts on the case as it was typed" {
  set_time_limit(120s)
  tab = open_case_form()
  enter(tab, "Excess", "100")
  tab.type("Insurer", insurer)
  target = each("Save file", "Undo", "Letter", "Examples", "Remove Sofa", "Customer")
  click_by_hand(tab, target)
  expect tab.has_text(css("h1"), insurer) == (target != "Undo")
  expect match target {
    "Save file" => tab.downloads()[0].text().contains(insurer)
    "Undo" => tab.value("Excess") == "100.00"
    "Letter" => tab.has_text(css(".letter"), insurer)
    "Examples" => tab.is_visible(css("[role=menu]"))
    "Remove Sofa" => summary(tab)[0] == "£6,100.00"
    else => tab.is_focused(target)
  }
}

test "a click straight from any field of a new item adds it" {
  set_time_limit(120s)
  tab = open_case_form()
  tab.resize(each(360, 1024), 3000)
  for at, (label, text) in [("Item", "Vase"), ("Category", "Wine"), ("Wear (%)", "5")] {
    type_item(tab, "Lamp", "", "100", "")
    tab.type(field(label), text)
    click_by_hand(tab, "Add item")
    expect summary(tab)[0] == "£8,{6 + at}00.00"
  }
}

test "a tap straight from a field reaches its target" {
  tab = open_blank_tab()
  tab.add_touch_screen()
  tab.visit("/")
  tab.resize(800, 1200)
  tab.tap("The case")
  tab.type("Insurer", insurer.repeat(3))
  tab.tap("Agreed")
  expect tab.is_checked("Agreed") and tab.has_text(css("h1"), insurer.repeat(3))
}

test "what was typed takes effect if the press isn't a click" {
  set_time_limit(120s)
  tab = open_case_form()
  tab.resize(1920, 1000)
  tab.type("Insurer", insurer)
  heading = css("h2", text: "The complaint")

  // The press is the right button's, or ends on Redo, which is disabled, or in the margin.
  if each(none, some(-16.0), some(600.0)) is some(x) {
    tab.hover(heading)
    tab.pointer_down()
    tab.point_at("New case", x, 16.0)
    tab.pointer_up()
  } else {
    tab.right_click(heading)
  }

  expect tab.has_text(css("h1"), insurer)
}

test "Enter works even if a release is never heard" {
  tab = open_case_form()
  tab.hover("Insurer")
  tab.pointer_down()
  tab.press("x")
  tab.press("enter")
  expect tab.texts(css("h1")) == ["Mrs Okafor and Harbourside Mutualx"]
}
