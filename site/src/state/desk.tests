import test_tabs { BrowserTab, css, open_tab }
import ../rules/samples { ring_json, sofa_and_lamp }
import ../views/helpers { enter, open_case_form, open_orders_of, summary }

with test_tabs

test "the case and its order outlast a reload" {
  tab = open_case_form()
  enter(tab, "Excess", "250")
  enter(tab, "Insurer’s offer", "4,070")
  tab.click("Every order")
  tab.click(css("tr:has(.success) + tr:has(.success) button"))
  tab.reload()
  expect summary(tab) == ["£8,500.00", "£4,070.00", "£4,070.00", "Explains the offer"]
}

test "changes are undone and redone one at a time" {
  tab = open_case_form()
  expect tab.is_disabled("Undo")
  tab.click("Remove Sofa")
  enter(tab, "Excess", "100")
  tab.click("Undo")
  expect tab.value("Excess") == "350.00" and summary(tab)[0] == "£6,100.00"
  tab.click("Undo")
  expect summary(tab)[0] == "£8,500.00" and tab.is_disabled("Undo")
  tab.click("Redo")
  tab.reload()
  expect summary(tab)[0] == "£6,100.00"
}

test "two tabs keep each other's changes, and neither can undo the other's" {
  (first, second) = (open_case_form(), open_case_form())
  first.type("Excess", "100")
  enter(second, "Insurer’s offer", "4,508")
  first.press_in("Excess", "enter")
  expect summary(second)[1..] == ["£4,508.00", "£4,508.00", "Explains the offer"]
  expect second.is_disabled("Undo")
}

const rug_case = `{"items":[{"name":"Rug","claimed":50000}]}`

test "a tab that was asleep doesn't write over what another has saved" {
  tab = open_case_form()
  tab.store(:local, "case", rug_case, is_heard: false)
  enter(tab, "Excess", "100")
  tab.reload()
  expect summary(tab)[0] == "£500.00"
}

type Change = name | amount | limit | add | amend | remove | reorder | undo | redo | replace

fn make(change: Change, tab: BrowserTab) {
  match change {
    :name => enter(tab, "Customer", "Mr Ash")
    :amount => enter(tab, "Excess", "100")
    :limit => enter(tab, "Limit for Furniture", "100")
    :add => {
      tab.type("Claimed (£)", "80")
      enter(tab, css("#new-item"), "Lamp")
    }
    :amend => {
      tab.click("Edit Sofa")
      enter(tab, css("#edited-item"), "Settee")
    }
    :remove => tab.click("Remove Sofa")
    :reorder => {
      tab.click("Every order")
      tab.click(css(".dot:last-of-type"))
    }
    :undo => tab.click("Undo")
    :redo => tab.click("Redo")
    :replace => {
      tab.click("Save file")
      tab.click("New case")
    }
  }
}

test "no change is made to a case that the person hasn't seen" {
  set_time_limit(120s)
  tab = open_case_form()
  enter(tab, "Reference", "R-1")
  enter(tab, "Reference", "R-2")
  tab.click("Undo")
  tab.store(:local, "case", rug_case, is_heard: false)
  make(each(Change.all), tab)
  expect tab.stored(:local, "case") == rug_case and summary(tab)[0] == "£500.00"
  expect tab.is_disabled("Undo") and tab.is_disabled("Redo")
  expect tab.has_text(css(".toast"), "The case was changed in another tab")
}

test "an item that a tab couldn't add, as it was behind, can be added without typing it again" {
  tab = open_case_form()
  tab.store(:local, "case", rug_case, is_heard: false)
  make(:add, tab)
  tab.click("Add item")
  expect summary(tab)[0] == "£580.00"
}

test "a tab that's behind can't choose a departure for another case" {
  tab = open_orders_of(sofa_and_lamp(720_00))
  tab.store(:local, "case", rug_case, is_heard: false)
  tab.click("Use in letter: Lamp left out")
  expect tab.stored(:local, "case") == rug_case
}

test "changes that the browser can't store are kept in the page, and stored once it can" {
  tab = open_case_form()
  enter(tab, "Reference", "R-1")
  tab.set_storage_full(true)
  enter(tab, "Excess", "100")
  tab.click("Remove Sofa")
  tab.click("Undo")
  tab.set_storage_full(false)
  enter(tab, "Insurer’s offer", "4,508")
  tab.reload()
  expect summary(tab) == ["£8,500.00", "£4,508.00", "£4,508.00", "Explains the offer"]
}

test "an edit can't land on the wrong item after another tab has removed one" {
  (first, second) = (open_case_form(), open_case_form())
  first.click("Edit Carpets")
  second.click("Remove Sofa")
  expect first.count(css("dialog")) == 0
  expect first.is_visible(
    "The items were changed in another tab, so your edit was not saved: Carpets, Flooring, £1,600.00, 40% wear."
  )
}

test "a saved case that can't be read is reported" {
  tab = open_tab("/")
  tab.store(:local, "case", `{"items":[{"name":"Rug","claimed":-5}]}`)
  tab.reload()
  expect tab.is_visible(
    "The case that this browser had saved can’t be read, so this is an example."
  )
}

test "a saved item comes under its limit, however it's spelled" {
  tab = open_tab("/")
  tab.store(:local, "case", ring_json("jewellery", `"Jewellery":100000`))
  tab.reload()
  expect summary(tab)[..3] == ["£3,000.00", "—", "£1,000.00"]
}
