import json
import test_tabs { BrowserTab, css, open_tab, wait }
import ../rules/by_hand
import ../rules/cases { Case }
import ../rules/samples { house_fire }
import ./helpers { choose_example, enter, open_case_form, open_orders_of, summary }

with test_tabs

const insurers_order = "the category limits, then the deduction for wear, "
  + "then the reduction for underinsurance, then the excess"

fn open_orders() -> BrowserTab {
  tab = open_tab("/")
  tab.click("Try every order")
  tab
}

// These were worked out apart from the page, with exact fractions. A letter is a clause's initial.
test "all 24 orders are listed with what they pay, from the nearest to the offer" {
  tab = open_orders()
  initials = tab.texts(css(".chain [data-clause]")).map(title => "{title.first_bytes(1)}")
  amounts = tab.texts(css(".amount"))
  expect List.filled_by(amounts.size, i => "{initials.chunk(i, 4).join("")} {amounts[i]}") == [
    "CWUE £3,970.00", "CUWE £3,970.00", "CWEU £4,040.00", "CUEW £4,050.00", "CEWU £4,104.00",
    "CEUW £4,104.00", "ECWU £4,229.09", "ECUW £4,229.09", "WCUE £4,258.00", "WCEU £4,328.00",
    "WECU £4,491.97", "UCWE £4,498.00", "EWCU £4,517.09", "UCEW £4,574.32", "UECW £4,734.36",
    "EUCW £4,757.09", "WUCE £4,858.00", "UWCE £4,858.00", "WUEC £4,978.00", "UWEC £4,978.00",
    "WEUC £5,032.09", "UEWC £5,036.11", "EWUC £5,074.49", "EUWC £5,074.49",
  ]
  expect tab.texts(css("td .verdict"))[..3]
    == ["Explains the offer", "Explains the offer", "£70.00 above the offer"]
  expect tab.count(css("td .verdict.success")) == 2
  expect tab.is_visible("2 of the 24 orders explain the offer of £3,970.00.")
}

test "neither an order nor a departure pays the burglary's offer" {
  tab = open_tab("/")
  choose_example(tab, "Burglary")
  expect summary(tab)[2..] == ["£2,828.16", "£378.16 above the offer"]
  tab.click("Every order")
  expect tab.is_visible("None of the 24 orders explains the offer of £2,450.00.")
  expect tab.has_text(css(".findings"), "runs from £2,745.34 to £3,798.03,")
  expect tab.is_visible("None of the departures that were tried pays the offer.")
}

test "all 120 orders can be read, a page at a time" {
  set_time_limit(120s)
  tab = open_orders_of(house_fire())
  expect tab.is_visible("7 of the 120 orders explain the offer of £20,500.00.")
  expect tab.has_text(css(".findings"), "runs from £13,195.65 to £23,166.00")
  expect tab.count(css("td .verdict.success")) == 7
  var listed = List<(Text, Text)>()
  for page in 1..=5 {
    if page > 1 { tab.click("Next page") }
    titles = tab.texts(css(".chain [data-clause]"))
    for i, amount in tab.texts(css(".amount")) {
      listed.push((titles.chunk(i, 5).join(" "), amount))
    }
  }

  expected = by_hand.orders_of(house_fire()).map(order => {
    (order.map(clause => "{clause.title}").join(" "), pounds(by_hand.pays(house_fire(), order)))
  })

  expect listed.sorted() == expected.sorted()
}

// Goes back to the first page, and counts the different orders from there to the last.
fn count_reachable(tab: BrowserTab) -> Int {
  while can_press(tab, "Previous page") { tab.click("Previous page") }
  var orders = Set.of(tab.texts(css(".orders .chain")))
  while can_press(tab, "Next page") {
    tab.click("Next page")
    for order in tab.texts(css(".orders .chain")) { orders.add(order) }
  }

  orders.size
}

fn can_press(tab: BrowserTab, button: Str) -> Bool {
  tab.is_visible(button) and tab.is_enabled(button)
}

test "with 10 rows to a page, every order can be reached after Undo and Redo" {
  set_time_limit(120s)
  tab = open_case_form()
  enter(tab, "Sum insured", "8,000")
  tab.click("Every order")
  tab.type("Rows per page", "10")
  tab.click("Undo")
  expect count_reachable(tab) == 24
  tab.click("Redo")
  expect count_reachable(tab) == 120
}

test "every order can be reached, from any size of page, however their number changes" {
  set_time_limit(4m)
  five = house_fire()
  four = Case { ..five, excess: none }
  three = Case { ..four, full_value: none }
  two = Case { ..three, sum_insured: none }
  one = Case { ..two, limits: Map() }
  tab = open_orders_of(five)
  sizes = tab.texts(css("option")).filter(text => text.to_int() is not none)
  expect sizes == ["10", "25", "50", "100"]
  tab.type("Rows per page", sizes[each(0..4)])

  // Each count ends on the last page, which the next case may not have.
  for case in [five, four, three, four, one, two, five] {
    tab.store(:local, "case", json.encode(case))
    expect count_reachable(tab) == by_hand.orders_of(case).size
  }
}

test "the dots are placed by what they pay" {
  tab = open_orders()
  expect (tab.count(css(".dot")), tab.count(css(".dot.explains"))) == (24, 2)
  expect tab.texts(css(".ends span")) == ["£3,970.00", "£5,074.49"]
  expect tab.attribute(css(".spread .offer"), "style") == "left: 0%;"

  // This order is £288 along a line of £1,104.49.
  expect (tab.attribute(css(".dot.current"), "style") else "").starts_with("left: 26.08%;")
}

test "the line stretches to reach the offer, and equal orders are stacked" {
  tab = open_case_form()
  enter(tab, "Insurer’s offer", "5,970")
  tab.click("Every order")
  expect tab.texts(css(".ends span")) == ["£3,970.00", "£5,970.00"]
  expect tab.attribute(css(".spread .offer"), "style") == "left: 100%;"
  expect tab.count(css(".dot.explains")) == 0
  lowest = [2, 1].map(n => tab.attribute(css(".dot:nth-last-child({n})"), "style") else "")
  expect lowest == ["left: 0%; --height: 0;", "left: 0%; --height: 1;"]
}

test "120 orders share dots that count them, and only the matches have the tick" {
  tab = open_orders_of(house_fire())
  expect tab.attribute(css(".dot.explains.current"), "aria-label") == "7 orders pay £20,500.00"

  // These were worked out apart from the page. The second 3 miss the offer by only £119.57.
  expect tab.texts(css(".dot")).reversed()
    == ["18", "22", "2", "3", "4", "11", "✓", "3", "10", "32", "8"]
  tab.click("32 orders pay from £22,900.00 to £23,100.00")
  expect summary(tab)[2] == "£23,100.00"
}

test "the dots of 120 orders fit on a phone's screen, however they bunch" {
  set_time_limit(120s)
  case = each(
    house_fire(),
    Case { ..house_fire(), sum_insured: 0 },
    Case { ..house_fire(), offer: 9_000_000_00 },
  )
  tab = open_orders_of(case)
  tab.resize(360, 740)
  expect tab.bounding_box(css(".plot")).height < 250.0
  expect not tab.overflows_horizontally(css("html"))
}

test "an order can be replayed from its row or its dot" {
  tab = open_orders()
  tab.click(each("Replay {insurers_order}", "£3,970.00: {insurers_order}"))
  expect tab.is_visible("1. Category limits")
  expect summary(tab)[2..] == ["£3,970.00", "Explains the offer"]
  expect tab.is_visible("0 of 4 clauses applied")
  wait(8s)
  expect tab.is_visible("4 of 4 clauses applied")
}

test "choosing an order while another is playing starts from the claim" {
  tab = open_tab("/")
  tab.click("Play")
  wait(4s)
  tab.click("Every order")
  tab.click("Replay {insurers_order}")
  wait(2s)
  expect tab.is_visible("1 of 4 clauses applied")
}
