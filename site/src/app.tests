import test_tabs { BrowserTab, css, open_tab, role }
import ./rules/by_hand
import ./rules/cases { Case, Item }
import ./rules/departures { Departure }
import ./rules/examples { Example }
import ./rules/money { Amount }
import ./views/helpers {
  choose_example, enter, open_case_form, open_orders_of, open_with, row, summary, type_item,
}

with test_tabs

test "README.md's first case shows what it says, from New case to the letter" {
  tab = open_tab("/")
  tab.click("New case")
  enter(tab, "Insurer’s offer", "1,350")
  for (name, category, claimed, wear) in [
    ("Television", "Electronics", "2,000", "25"),
    ("Rug", "", "400", ""),
  ] {
    type_item(tab, name, category, claimed, wear)
    tab.click("Add item")
  }

  enter(tab, "Limit for Electronics", "1,400")
  enter(tab, "Excess", "100")
  expect summary(tab) == ["£2,400.00", "£1,350.00", "£1,700.00", "£350.00 above the offer"]
  for button in ["Replay", "Rewind", "Next clause", "Next clause", "Next clause"] {
    tab.click(button)
  }

  expect row(tab, 3) == "Total | £2,400.00 | −£500.00 | −£100.00 | −£100.00 | £1,700.00"
  tab.click("Every order")
  expect tab.is_visible("One of the 6 orders explains the offer of £1,350.00.")
  expect tab.has_text(
    css(".findings"),
    "It applies the category limits, then the deduction for wear, then the excess.",
  )
  tab.click("Letter")
  expect tab.has_text(css(".letter"), "leaves £1,700.00 to be paid.")
  expect tab.texts(css(".letter ul:last-of-type li")) == [
    "Category limits: £600.00 comes off, leaving £1,800.00.",
    "Wear: £350.00 comes off, leaving £1,450.00.",
    "Excess: £100.00 comes off, leaving £1,350.00.",
  ]
}

test "every screen fits a phone, even with long names and the largest amounts" {
  var case = Example.burst_pipe.case()
  long = "Chesterfield".repeat(8)
  case.items.push(Item { name: long, category: long, claimed: 99_999_999_99, wear: 33_33 })
  case.items.push(Item { name: long, category: long, claimed: 99_999_999_99, is_agreed: true })
  tab = open_with(Case { ..case, customer: long })
  tab.resize(360, 740)
  for screen in Screen.all {
    tab.click(css("[role=tab]", text: screen.title))
    expect not tab.overflows_horizontally(css("html"))
  }
}

test "the flooded flat shows two departures, from the list to the letter, on a phone" {
  set_time_limit(120s)
  tab = open_tab("/")
  tab.resize(360, 740)
  choose_example(tab, "Flooded flat")
  tab.click("Every order")
  expect tab.texts(css(".departures :is(b, .tally)"))
    == ["Excess on each item", "1 of 6 orders", "Rug left out", "1 of 6 orders"]
  for button in ["Use in letter: Rug left out", "Replay Excess on each item", "Letter"] {
    tab.click(button)
    expect (button, tab.overflows_horizontally(css("html"))) == (button, false)
  }

  expect tab.is_visible("Rug left out: £600.00 comes off, leaving £3,900.00.")
}

test "a tablet shows all of the ledger's figures" {
  tab = open_tab("/")
  tab.resize(800, 1000)
  expect not tab.overflows_horizontally(css(".ledger"))
}

test "a whole house's contents can be tried in every order" {
  set_time_limit(120s)
  items = List.filled_by(400, i => Item { name: "Book {i}", claimed: 100_00, wear: 10_00 })
  tab = open_with(Case { ..Example.burst_pipe.case(), items, offer: 28_548_00 })
  expect summary(tab)[..3] == ["£40,000.00", "£28,548.00", "£28,450.00"]
  expect row(tab, 401) == "Total | £40,000.00 | −£4,000.00 | −£7,200.00 | −£350.00 | £28,450.00"
  tab.click("Every order")

  // Wear is rounded for each book. So with wear second, a quarter of a penny on each adds up to £1,
  // of which underinsurance leaves 80p.
  expect tab.texts(css(".amount"))[..2] == ["£28,548.00", "£28,548.80"]
  expect tab.has_text(css(".findings"), "It applies the excess, then the reduction for under")
}

test "a whole house's contents can be tried in all 120 orders" {
  set_time_limit(120s)
  items = List.filled_by(400, i => {
    Item { name: "Book {i}", category: "Electronics", claimed: 100_00 + i, wear: 10_00 }
  })

  case = Case { ..Example.burst_pipe.case(), items, sum_insured: 1_000_00, full_value: 1_250_00 }
  tab = open_with(Case { ..case, offer: 1_000_00 })

  // The limit leaves £1,500, underinsurance £1,200 and the excess £850.
  expect summary(tab)[..3] == ["£40,798.00", "£1,000.00", "£850.00"]
  tab.click("Every order")
  expect tab.texts(css(".ends span"))[1] == "£1,000.00"
  tab.click("Letter")
  expect tab.has_text(css(".letter"), "of the 120 orders explain the offer of £1,000.00.")
}

test "a whole house's contents can be half agreed" {
  set_time_limit(120s)
  items = List.filled_by(400, i => {
    Item { name: "Book {i}", claimed: 100_00, wear: 10_00, is_agreed: i % 2 == 0 }
  })

  // Of the £20,000 in dispute, wear leaves £18,000, underinsurance £14,400 and the excess £14,050.
  tab = open_with(Case { ..Example.burst_pipe.case(), items, offer: 33_700_00 })
  expect row(tab, 401) == "Total | £40,000.00 | −£2,000.00 | −£3,600.00 | −£350.00 | £34,050.00"
  expect tab.count(css(".ledger .agreed")) == 200
  for button in ["Every order", "Use in letter: Excess doubled", "Letter"] { tab.click(button) }
  expect tab.is_visible("Excess doubled: £700.00 comes off, leaving £33,700.00.")
}

// The worst that's known for speed: every item has a limit of its own, and all five clauses apply.
fn own_limits(count: Size, departure: Departure) -> Case {
  items = List.filled_by(count, i => {
    Item { name: "Book {i}", category: "Shelf {i}", claimed: 300_00 + 79 * i, wear: 5_00 + 7 * i }
  })

  limits: Map<Text, Amount> = Map.of(items, item => (item.category, 200_00))
  case = Case {
    items,
    limits,
    sum_insured: 250_00 * count,
    full_value: 333_33 * count,
    excess: 50_33,
  }

  Case { ..case, offer: by_hand.trail(departure, case, case.order()).reversed()[0].sum() }
}

// `stet profile` on this test times the search, and shows that nothing after it searches again.
test "departures are found, chosen and replayed for 50 items and for 400" {
  set_time_limit(4m)
  (case, title) = each(
    (own_limits(50, :item_left_out(49)), "Book 49 left out"),
    (own_limits(400, :excess_on_each_item), "Excess on each item"),
  )
  tab = open_with(case)
  tab.click("Every order")
  tab.click("Use in letter: {title}")
  tab.click("Replay {title}")
  tab.click("Next step")
  expect tab.is_visible("The insurer’s possible working: {title}")
  tab.click("The case")
  enter(tab, "Customer", "Mr Ash")
  tab.click("Letter")
  expect tab.has_text(css(".letter"), "The offer can be reached exactly by")
}

test "random use of departures breaks nothing" {
  set_time_limit(120s)
  tab = open_orders_of(Case { ..Example.flood.case(), choice: :item_left_out(3) })
  if each(false, true) { tab.click("Replay Rug left out") }
  tab.run_random_steps(40)
}

test "random use breaks nothing" {
  set_time_limit(120s)
  tab = open_tab("/")
  tab.click(each("Replay", "The case"))
  tab.run_random_steps(60)
}

// Reloads the page, and goes back to the case.
fn asks_before_reload(tab: BrowserTab) -> Bool {
  asked = tab.browser_messages().size
  tab.reload()

  // Until someone scrolls, the browser goes back to the old place as soon as the page is that tall.
  tab.scroll_by(css(".replay"), 0, -2000)
  tab.click("The case")
  tab.browser_messages().size > asked
}

test "the browser asks before it loses what's being typed in any field" {
  set_time_limit(120s)
  tab = open_case_form()
  labels = tab.texts(css(".case-form label"))
  expect labels.size == tab.count(css(".case-form input"))
  for label in labels {
    if label == "Agreed" {
      tab.click(label)
    } else {
      tab.type(role(:field, label.strip_suffix(" £") else label), "7")
    }

    expect (label, asks_before_reload(tab)) == (label, true)
  }
}

test "the browser asks about an edit until it's saved or given up" {
  tab = open_case_form()
  tab.click("Edit Sofa")
  tab.type(css("#edited-item"), "Settee")
  tab.press("tab")
  expect asks_before_reload(tab)
  tab.click("Edit Sofa")
  tab.type(css("#edited-item"), "Couch")
  tab.click(each("Save", "Cancel"))
  expect not asks_before_reload(tab)
}

test "the browser asks about a change only if it's neither stored nor in a file" {
  (is_full, is_filed) = each((false, false), (true, false), (true, true))
  tab = open_case_form()
  tab.set_storage_full(is_full)
  enter(tab, "Excess", "100")
  if is_filed { tab.click("Save file") }
  expect asks_before_reload(tab) == (is_full and not is_filed)
}
