import test_tabs { BrowserTab, css, open_tab }
import ../rules/cases { Case }
import ../rules/clauses { Clause }
import ../rules/examples { Example }
import ./helpers { open_with }

with test_tabs

fn path(tab: BrowserTab, clause: Clause, group: Str, item: Int) -> Text? {
  tab.attribute(css("svg[data-clause={clause.name}] .{group} path:nth-child({item})"), "d")
}

// The claim of £8,500 is 86 deep, so a level is 100 - 86 × pounds ÷ 8,500.
test "the river is drawn to scale" {
  tab = open_tab("/")

  // The television meets the limits from £3,900 down to £2,700, and loses £252.63 of the £900.
  expect path(tab, :limits, "ribbons", 3)
    == "M0,60.54 Q50.45,60.54 50.45,0 L53.00,0 Q53.00,63.10 0,63.10 Z"

  // It leaves them from £3,000 down to £2,052.63.
  expect path(tab, :limits, "bands", 3)
    == "M0,63.10 C50,63.10 50,69.65 100,69.65 L100,79.23 C50,79.23 50,72.68 0,72.68 Z"
  expect tab.attribute(css(".offer"), "style") == "top: 59.83%;"
  expect tab.attribute(css(".outflow"), "style") == "top: 56.92%;"
  expect tab.attribute(css(".river .name", text: "Sofa"), "style") == "top: 26.14%;"
  expect tab.texts(css(".offer, .outflow > *")) == ["Offer £3,970.00", "Payable", "£4,258.00"]
}

test "the river runs level past a clause that's still to come" {
  tab = open_tab("/")
  tab.click("Back")

  // The painting is the lowest band, and has £1,200 left.
  expect path(tab, :excess, "bands", 5)
    == "M0,87.86 C50,87.86 50,87.86 100,87.86 L100,100.00 C50,100.00 50,100.00 0,100.00 Z"
  expect tab.texts(css(".outflow > *")) == ["Payable so far", "£4,608.00"]
  expect tab.count(css(".waiting")) == 1
}

test "the river has its names and its payable figure just where there's room beside the clauses" {
  set_time_limit(120s)

  // The smaller sum insured is a fifth clause.
  (sum_insured, least_width) = each((40_000_00, 960), (8_000_00, 1152))
  tab = open_with(Case { ..Example.burst_pipe.case(), sum_insured })
  for width in [least_width, least_width - 1] {
    tab.resize(width, 900)

    // Measuring also moves the test to Chromium, as the labels depend on the layout.
    gutter = tab.bounding_box(css(".water")).x - tab.bounding_box(css(".river")).x
    expect (width, gutter) == (width, if width == least_width { 128.0 } else { 0.0 })
    for label in [css(".river .name", text: "Sofa"), css(".outflow b")] {
      expect (width, tab.is_visible(label)) == (width, width == least_width)
    }
  }
}
