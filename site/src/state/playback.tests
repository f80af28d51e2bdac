import test_tabs { BrowserTab, css, open_tab, wait }
import ../rules/cases { Item }
import ../rules/samples {
  house_fire, sofa_and_lamp, sofa_lamp_and_agreed_mirror, with_agreed, with_clock,
}
import ../views/helpers { enter, open_orders_of, row, summary, toggle_agreed }

with test_tabs

const lamp_banner = "The insurer’s possible working: Lamp left out"

fn replay_lamp() -> BrowserTab {
  tab = open_orders_of(sofa_and_lamp(720_00))
  tab.click("Replay Lamp left out")
  tab
}

test "a departure is stepped through on the cards, the river, the ledger and the working" {
  tab = replay_lamp()
  expect tab.is_visible(lamp_banner) and tab.is_visible("0 of 3 steps applied")
  tab.click("Next step")
  expect tab.texts(css(".working > *")) == [
    "Step 1: Lamp left out",
    "Lamp is left out of the claim, so nothing is paid for it.",
    "Taking £500.00 from £1,500.00 leaves £1,000.00.",
  ]
  expect row(tab, 2) == "Lamp | £500.00 | −£500.00 | · | · | £0.00"
  expect tab.count(css(".river svg")) == 3 and tab.count(css(".waiting")) == 2
  for key in ["n", "n"] { tab.press(key) }
  expect tab.texts(css(".clause-card > *")) == [
    "1. Lamp left out", "−£500.00", "leaves £1,000.00",
    "2. Excess", "−£100.00", "leaves £900.00",
    "3. Wear", "−£180.00", "leaves £720.00",
  ]
  expect tab.texts(css(".outflow b")) == ["£720.00"]
  expect tab.is_visible("£720.00 payable + £780.00 deducted = £1,500.00 claimed")
}

test "replaying a departure changes nothing, and its cards can't be moved" {
  tab = open_orders_of(sofa_and_lamp(720_00))
  stored = tab.stored(:local, "case")
  tab.click("Replay Lamp left out")
  wait(10s)
  expect tab.count(css(".clause-cards button")) == 0 and not tab.screen().contains("Drag")
  expect summary(tab)[2..] == ["£1,200.00", "£480.00 above the offer"]
  expect tab.is_disabled("Undo") and tab.stored(:local, "case") == stored
  tab.click("Letter")
  expect not tab.has_text(css(".letter"), "can be reached")
  tab.click("Replay")
  expect tab.is_visible(lamp_banner)
}

type Return = button | same_order | name | item | mark | undone | other_tab

test "the button returns to the caseworker's order, and so does any change to the case" {
  set_time_limit(120s)
  way = each(Return.all)
  tab = replay_lamp()
  if way is :name | :item | :undone { tab.click("The case") }
  match way {
    :button => tab.click("Return to your order")
    :same_order => {
      tab.click("List the departures")
      tab.click("Replay the deduction for wear, then the excess")
      wait(10s)
    }
    :name => enter(tab, "Customer", "Mr Ash")
    :item => tab.click("Remove Lamp")
    :mark => toggle_agreed(tab, "Lamp")
    :undone => for button in ["Remove Lamp", "Undo"] { tab.click(button) }
    :other_tab => {
      other = open_tab("/")
      other.click("The case")
      other.click("Remove Lamp")
    }
  }

  tab.click("Replay")
  expect not tab.is_visible(lamp_banner) and tab.is_visible("2 of 2 clauses applied")
  expect tab.texts(css(".clause-card .title")) == ["1. Wear", "2. Excess"]
  expect tab.count(css(".clause-cards button")) == 2
}

test "wear that's rounded once spares an agreed item, and a tie for the odd penny goes by place" {
  items = [
    Item { name: "Coat", claimed: 100_03, wear: 10_00 },
    Item { name: "Clock", claimed: 200_00, wear: 10_00, is_agreed: true },
    Item { name: "Boots", claimed: 80_04, wear: 10_00 },
    Item { name: "Hat", claimed: 20_04, wear: 10_00 },
  ]
  tab = open_orders_of(Case { items, offer: 380_10 })
  expect summary(tab)[2] == "£380.11" and tab.texts(css(".departures b")) == ["Wear rounded once"]
  tab.click("Replay Wear rounded once")
  tab.click("Next step")
  expect [1, 2, 3, 4].map(number => row(tab, number)) == [
    "Coat | £100.03 | −£10.00 | £90.03",
    "Clock Agreed | £200.00 | £0.00 | £200.00",
    "Boots | £80.04 | −£8.01 | £72.03",
    "Hat | £20.04 | −£2.00 | £18.04",
  ]
  expect tab.has_text(css(".working"), "is added up, and rounded once, to £20.01.")
  expect tab.is_visible("Clock is agreed, so nothing comes off it.")
}

test "dropped pence are a third step, which the disputed items share" {
  tab = open_orders_of(sofa_lamp_and_agreed_mirror())
  expect tab.texts(css(".departures :is(b, .tally)")) == ["Pence dropped", "1 of 2 orders"]
  tab.click("Replay Pence dropped")
  for _ in 0..3 { tab.click("Next step") }
  expect tab.is_visible("Step 3: Pence dropped")
  expect [1, 2, 3].map(number => row(tab, number)) == [
    "Sofa | £900.40 | −£225.10 | −£69.23 | −£0.03 | £606.04",
    "Lamp | £300.20 | £0.00 | −£30.77 | −£0.02 | £269.41",
    "Mirror Agreed | £150.55 | £0.00 | £0.00 | £0.00 | £150.55",
  ]
}

test "five clauses and an item left out make six steps" {
  tab = open_orders_of(Case { ..house_fire(), offer: 16_900_00 })
  tab.click("Replay Rings left out")
  wait(12s)
  expect tab.is_visible("6 of 6 steps applied")
  expect row(tab, 4)
    == "Total | £50,000.00 | −£10,000.00 | −£11,000.00 | £0.00 | −£11,600.00 | −£500.00 | £0.00 | £16,900.00"
}

test "a departure may be the only step, or leave none" {
  tab = open_orders_of(with_clock(2, 20_00))
  tab.click("Replay Clock left out")
  wait(2s)
  expect row(tab, 4) == "Total | £95.00 | −£75.00 | £20.00"
  bare = open_orders_of(Case {
    items: [Item { name: "Rug", claimed: 80_00 }],
    excess: 5_00,
    offer: 80_00,
  })

  bare.click("Replay Excess left out")
  expect bare.is_visible("With its only deduction left out, the whole claim is paid.")
  expect row(bare, 1) == "Rug | £80.00 | £80.00" and bare.is_disabled("Play")
}

test "a departure's list and replay fit, from a phone to a desk, even with six steps and a long name" {
  set_time_limit(120s)
  var case = Case { ..house_fire(), offer: 16_900_00 }
  case.items[1].name = "Rings".repeat(12)
  tab = open_orders_of(case)
  tab.resize(360, 740)
  expect not tab.overflows_horizontally(css("html"))
  tab.click("Replay {case.items[1].name} left out")
  for _ in 0..6 { tab.press("n") }
  for width in [360, 768, 769, 912, 1024, 1152, 1280] {
    tab.resize(width, 900)
    expect (width, tab.overflows_horizontally(css("html"))) == (width, false)
  }
}

test "a departure's ledger shows all its figures, with a sixth column or a long heading" {
  set_time_limit(120s)
  (case, title) = each(
    (Case { ..house_fire(), offer: 16_900_00 }, "Rings left out"),
    (Case { ..house_fire(), full_value: 49_900_00 }, "Cover rounded"),
    (Case { ..with_agreed(house_fire(), ["Clothes"]), offer: 23_900_00 }, "Rings left out"),
  )
  tab = open_orders_of(case)
  tab.click("Replay {title}")
  for _ in 0..6 { tab.press("n") }
  for width in [360, 769, 912, 960, 1024, 1088, 1152, 1280] {
    tab.resize(width, 900)
    expect (width, tab.overflows_horizontally(css(".ledger"))) == (width, false)
  }
}
