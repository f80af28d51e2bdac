import test_tabs { BrowserTab, css, open_tab, wait }
import ../rules/samples { ring_file, ring_json }
import ../views/helpers { choose_example, choose_file, enter, field, open_case_form, summary }

with test_tabs

const limited_ring = ring_file("jewellery", `"Jewellery":100000`)

test "a case can be entered from nothing, and its offer traced to an order" {
  tab = open_tab("/")
  tab.click("New case")
  expect summary(tab) == ["£0.00", "—", "£0.00"]
  tab.type("Item", "Piano")
  tab.type("Claimed (£)", "3,000")
  enter(tab, "Wear (%)", "10")
  enter(tab, "Excess", "200")
  enter(tab, "Insurer’s offer", "2,520")
  expect summary(tab)[2..] == ["£2,500.00", "£20.00 below the offer"]
  tab.click("Every order")
  expect tab.is_visible("One of the 2 orders explains the offer of £2,520.00.")
  tab.click("Replay the excess, then the deduction for wear")
  expect summary(tab)[2..] == ["£2,520.00", "Explains the offer"]
}

test "another case doesn't inherit a replay or a half-typed item" {
  tab = open_case_form()
  tab.type(css("#new-item"), "Lamp")
  tab.click("Replay")
  tab.click("Play")
  choose_example(tab, "Stolen bicycle")
  tab.click("Replace")
  wait(1s)
  expect summary(tab) == ["£1,450.00", "£899.99", "£900.00", "£0.01 above the offer"]
  expect tab.is_visible("3 of 3 clauses applied") and tab.is_visible("Play")
  tab.click("The case")
  expect tab.value(css("#new-item")) == ""
}

// How many fields of the form for a new item are marked as wrong.
fn marks(tab: BrowserTab) -> Int { tab.count(css(".item-form [role=alert]")) }

test "a new case doesn't start with the last one's red marks" {
  tab = open_case_form()
  tab.click("Add item")
  tab.click("New case")
  expect marks(tab) == 0
  tab.click("Add item")
  expect marks(tab) == 2
  choose_example(tab, "Burglary")
  tab.click("The case")
  expect marks(tab) == 0
}

type Replacement = new_case | example | empty_file | full_file | undo | redo

fn replace_by(way: Replacement, tab: BrowserTab) {
  match way {
    :new_case => tab.click("New case")
    :example => choose_example(tab, "Burglary")
    :empty_file => choose_file(tab, `{"settlement_case":{"reference":"R-2"}}`)
    :full_file => choose_file(tab, limited_ring)
    :undo => tab.click("Undo")
    :redo => tab.press_in("Add item", "ctrl+shift+z")
  }
}

// The form's words and marks, and what's in each of its fields.
fn form_of(tab: BrowserTab) -> List<Text> {
  tab.texts(css(".item-form")) + ["Item", "Category", "Claimed (£)", "Wear (%)"].map(label => {
    input = field(label, within: ".item-form")
    "{tab.value(input)} {tab.attribute(input, "aria-invalid") else ""}"
  })
}

test "however another case replaces the open one, the form is as it was when the page opened" {
  set_time_limit(4m)
  (way, is_typed) = (each(Replacement.all), each(false, true))
  tab = open_case_form()
  fresh = form_of(tab)
  if way is :undo | :redo { tab.click("New case") }
  if way == :redo { tab.click("Undo") }
  if is_typed { tab.type("Wear (%)", "101") }
  tab.click("Add item")
  expect form_of(tab) != fresh
  replace_by(way, tab)
  if is_typed { tab.click("Replace") }
  tab.click("The case")
  expect form_of(tab) == fresh
}

test "another tab's case takes the marks off the form, but can't ask to empty it" {
  (first, second) = (open_case_form(), open_case_form())
  first.type(css("#new-item"), "Lamp")
  first.click("Add item")
  expect marks(first) == 1
  second.click("New case")
  expect marks(first) == 0 and first.value(css("#new-item")) == "Lamp"
}

test "the form is left alone while the case stays the same one" {
  tab = open_case_form()
  tab.click("New case")
  tab.type("Item", "Lamp")
  tab.click("Add item")
  refused = form_of(tab)
  enter(tab, "Excess", "100")
  for button in ["Undo", "Redo", "Undo", "Undo", "Cancel"] { tab.click(button) }
  expect form_of(tab) == refused and summary(tab)[0] == "£0.00"
}

test "work isn't replaced without asking, and can be got back if it is" {
  tab = open_case_form()
  enter(tab, "Excess", "100")
  tab.click("New case")
  tab.click("Cancel")
  expect tab.value("Excess") == "100.00"
  tab.click("New case")
  tab.click("Replace")
  expect tab.value("Excess") == ""
  tab.click("Undo")
  expect tab.value("Excess") == "100.00"
}

test "a case that's saved to a file can be put away and opened again" {
  tab = open_case_form()
  enter(tab, "Excess", "100")
  tab.click("Save file")
  tab.click("New case")
  expect summary(tab)[0] == "£0.00"
  choose_file(tab, tab.downloads()[0].body)
  expect summary(tab)[..3] == ["£8,500.00", "£3,970.00", "£4,508.00"]
}

test "the wrong file changes nothing" {
  tab = open_tab("/")
  choose_file(tab, `{"items":[]}`)
  expect tab.is_visible(
    "That file isn’t a case, or is damaged, or has two limits for one category. Nothing has changed."
  )
  expect summary(tab)[0] == "£8,500.00"
}

test "a file's item comes under a limit that's spelled another way" {
  tab = open_tab("/")
  choose_file(tab, limited_ring)
  expect summary(tab)[..3] == ["£3,000.00", "—", "£1,000.00"]
}

test "a file doesn't replace work that was done since the last save without asking" {
  (button, pays) = each(("Cancel", "£4,508.00"), ("Replace", "£1,000.00"))
  tab = open_case_form()
  tab.click("Save file")
  enter(tab, "Excess", "100")
  choose_file(tab, limited_ring)
  tab.click(button)
  expect summary(tab)[2] == pays
}

test "a saved case that's refused can be downloaded, mended and opened" {
  tab = open_tab("/")
  tab.store(:local, "case", ring_json("Art", `"Art":100000,"art":5`))
  tab.reload()
  tab.click("Download it")
  choose_file(tab, tab.downloads()[0].text().replace(`,"art":5`, ""))
  expect summary(tab)[..3] == ["£3,000.00", "—", "£1,000.00"]
}

test "whatever the browser had saved and the page can't read, none of it is lost" {
  kept = each(
    `{"items":[{"name":"Rug","claimed":-5}]}`,
    `{"limits":{" ":1}}`,
    `{"arrangement":["a clause from a later version"]}`,
    `{"customer":"Ms Zoë Cut-Sho`,
  )
  tab = open_tab("/")
  tab.store(:local, "case", kept)
  tab.reload()
  expect tab.has_text(css(".alert"), "Your next change will replace it.")
  tab.click("Download it")
  expect tab.downloads()[0].text().contains(kept) and tab.stored(:local, "case") == kept
}
