import test_tabs { BrowserTab, css, open_tab }
import ./helpers { row, summary }

with test_tabs

// Picks up the first card by its handle, and moves it one place along.
fn nudge_first_card(tab: BrowserTab) {
  tab.press_in(css(".clause-cards li:first-child button"), "space")
  tab.press("right")
}

test "moving a clause by the keys works the settlement out again" {
  tab = open_tab("/")
  nudge_first_card(tab)
  tab.press("space")
  expect tab.texts(css(".clause-card > *")) == [
    "1. Category limits", "−£1,500.00", "leaves £7,000.00",
    "2. Wear", "−£1,600.00", "leaves £5,400.00",
    "3. Underinsurance", "−£1,080.00", "leaves £4,320.00",
    "4. Excess", "−£350.00", "leaves £3,970.00",
  ]
  expect summary(tab)[2..] == ["£3,970.00", "Explains the offer"]
}

test "a clause can be dragged" {
  tab = open_tab("/")
  tab.drag(css(".clause-card[data-clause=excess]"), css(".clause-card[data-clause=underinsurance]"))
  expect tab.is_visible("3. Excess")
  expect summary(tab)[2..] == ["£4,328.00", "£358.00 above the offer"]
}

test "a move that's given up changes nothing" {
  tab = open_tab("/")
  nudge_first_card(tab)
  tab.press("escape")
  expect tab.is_visible("1. Wear") and summary(tab)[2] == "£4,258.00"
}

test "a clause that's moved past the current step is no longer applied" {
  tab = open_tab("/")
  tab.click("Rewind")
  tab.click("Next clause")
  nudge_first_card(tab)
  tab.press("space")
  expect row(tab, 6) == "Total | £8,500.00 | −£1,500.00 | · | · | · | £7,000.00"
  tab.click("Next clause")
  expect row(tab, 6) == "Total | £8,500.00 | −£1,500.00 | −£1,600.00 | · | · | £5,400.00"
}
