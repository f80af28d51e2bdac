import test_tabs { BrowserTab, css }
import ../rules/cases { Case }
import ../rules/samples { house_fire, sofa_and_agreed_lamp, sofa_and_lamp, with_clock }
import ./helpers { open_orders_of }

with test_tabs

fn said(tab: BrowserTab) -> List<Text> { tab.texts(css(".departures > :is(h2, p)")) }

// Each line's name, its count and the clauses of its order.
fn listed(tab: BrowserTab) -> List<Text> {
  tab.texts(css(".departures :is(b, .tally, [data-clause])"))
}

test "each departure that pays the offer is listed, with its count and one order" {
  tab = open_orders_of(Case { ..house_fire(), offer: 29_500_00 })
  expect said(tab)[0] == "2 departures from the terms each pay exactly the offer."
  expect listed(tab) == [
    "Wear left out", "6 of 24 orders", "Underinsurance", "Category limits", "Excess", "Sum insured",
    "Underinsurance left out", "2 of 24 orders", "Wear", "Category limits", "Sum insured", "Excess",
  ]
}

test "the order that's shown follows the caseworker's" {
  case = Case {
    ..house_fire(),
    offer: 29_500_00,
    arrangement: [:limits, :sum_insured, :excess, :underinsurance, :wear],
  }

  expect listed(open_orders_of(case))[..6] == [
    "Wear left out", "6 of 24 orders", "Underinsurance", "Category limits", "Sum insured", "Excess",
  ]
}

test "a departure isn't said to explain the offer, and the orders' findings stand" {
  tab = open_orders_of(sofa_and_lamp(1_100_00))
  expect listed(tab) == [
    "Excess doubled", "1 of 2 orders", "Wear", "Excess",
    "Excess on each item", "1 of 2 orders", "Wear", "Excess",
  ]
  expect tab.is_visible("Neither order explains the offer of £1,100.00.")
  expect not tab.has_text(css(".departures"), "xplain")
    and tab.count(css(".success, .explains")) == 0
}

test "if nothing matches, the page says what was tried" {
  tab = open_orders_of(sofa_and_lamp(1_100_01))
  expect said(tab) == [
    "None of the departures that were tried pays the offer.",
    "Tried one at a time, in every order of the clauses: Wear left out; Excess left out; "
      + "Excess doubled; Excess on each item; Wear rounded once; Pence dropped; Each item left out in turn.",
  ]
  expect listed(tab).is_empty()
}

test "the page doesn't say that an agreed item was left out" {
  tab = open_orders_of(sofa_and_agreed_lamp(720_00))
  expect listed(tab).is_empty() and said(tab)[1].ends_with("Each disputed item left out in turn.")
}

test "nothing is said of departures if an order explains the offer, or there is none" {
  tab = open_orders_of(sofa_and_lamp(each(some(1_200_00), some(1_213_33), none)))
  expect tab.count(css(".departures")) == 0 and not tab.screen().contains("eparture")
}

test "with over fifty items, the page says that none was left out, whatever else matches" {
  not_tried = "Leaving out an item wasn’t tried, as there are more than 50 items."
  tab = open_orders_of(with_clock(49, 490_00))
  expect listed(tab) == ["Clock left out", "1 of 1 order"] and not said(tab)[1].contains("tried")
  expect said(open_orders_of(with_clock(50, 500_00))) == [
    "None of the departures that were tried pays the offer.",
    "Tried one at a time, in every order of the clauses: Pence dropped. {not_tried}",
  ]
  with_match = open_orders_of(Case { ..with_clock(50, 575_00), excess: 1_00 })
  expect listed(with_match)[0] == "Excess left out" and said(with_match)[1].ends_with(not_tried)
}

test "every one of many like items is listed, and told apart by its number" {
  titles = open_orders_of(with_clock(49, 555_00)).texts(css(".departures b"))
  expect titles == List.filled_by(49, i => "Cup (item {i + 1}) left out")
}
