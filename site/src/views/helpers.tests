// Ways of using and reading the page that several files of tests share.
import json
import test_tabs { BrowserTab, css, open_tab }
import ../rules/cases { Case }

// What's claimed, what's offered, what the order pays, and the verdict.
pub fn summary(tab: BrowserTab) -> List<Text> { tab.texts(css(".summary dd")) }

// One row's cells, from the table that's showing. Rows count from 1.
pub fn row(tab: BrowserTab, number: Int) -> Text {
  width = tab.count(css("thead th"))
  cells = tab.texts(css("tbody tr:has(span) > *"))
  cells.chunk(number - 1, width).filter(cell => cell != "").join(" | ")
}

pub fn open_with(case: Case) -> BrowserTab {
  tab = open_tab("/")
  tab.store(:local, "case", json.encode(case))
  tab.reload()
  tab
}

pub fn open_orders_of(case: Case) -> BrowserTab {
  tab = open_with(case)
  tab.click("Every order")
  tab
}

pub fn open_case_form() -> BrowserTab {
  tab = open_tab("/")
  tab.click("The case")
  tab
}

pub fn enter(tab: BrowserTab, label: Str, text: Str) {
  tab.type(label, text)
  tab.press("enter")
}

pub fn field(label: Str, within: Str = "form") -> Text {
  css("{within} input[aria-label='{label}']")
}

pub fn type_item(tab: BrowserTab, name: Str, category: Str, claimed: Str, wear: Str) {
  tab.type(field("Item"), name)
  tab.type(field("Category"), category)
  tab.type(field("Claimed (£)"), claimed)
  tab.type(field("Wear (%)"), wear)
}

pub fn choose_file(tab: BrowserTab, body: [u8]) {
  tab.add_file("case.json", "application/json", body)
  tab.type(css("input[type=file]"), "case.json")
}

// Sets or removes an item's mark, by editing it.
pub fn toggle_agreed(tab: BrowserTab, name: Str) {
  for target in ["The case", "Edit {name}", css("dialog input[type=checkbox]"), "Save"] {
    tab.click(target)
  }
}

pub fn choose_example(tab: BrowserTab, title: Str) {
  tab.click("Examples")
  tab.click(css("[role=menuitem] b", text: title))
}
