// Ways of using and reading the page that several files of tests share.
import json
import test_tabs { BrowserTab, css, open_tab }
import ../rules/cases { Case, Item }

// What's claimed, what's offered, what the order pays, and the verdict.
pub fn summary(tab: BrowserTab) -> List<Text> { tab.texts(css(".summary dd")) }

// One row's cells, from the table that's showing. Rows count from 1.
pub fn row(tab: BrowserTab, number: Int) -> Text {
  width = tab.count(css("thead th"))
  cells = tab.texts(css("tbody tr:has(span) > *"))
  cells.chunk(number - 1, width).filter(cell => cell != "").join(" | ")
}

// All five clauses are in force.
pub fn house_fire() -> Case {
  Case {
    offer: 20_500_00,
    items: [
      Item { name: "Furniture", claimed: 30_000_00, wear: 20_00 },
      Item { name: "Rings", category: "Jewellery", claimed: 10_000_00 },
      Item { name: "Clothes", claimed: 10_000_00, wear: 50_00 },
    ],
    limits: Map.of_pairs([("Jewellery", 6_000_00)]),
    sum_insured: 30_000_00,
    full_value: 50_000_00,
    excess: 500_00,
  }
}

pub fn open_with(case: Case) -> BrowserTab {
  tab = open_tab("/")
  tab.store(:local, "case", json.encode(case))
  tab.reload()
  tab
}

pub fn open_case_form() -> BrowserTab {
  tab = open_tab("/")
  tab.click("The case")
  tab
}

pub fn enter(tab: BrowserTab, label: Str, text: Str) {
  tab.type(label, text)
  tab.press("enter")
}
