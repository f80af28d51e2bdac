// What keeps and what clears the departure that's chosen for the letter, which desk.stet decides.
import test_tabs { BrowserTab, css }
import ../rules/cases { Case }
import ../rules/samples { sofa_and_agreed_lamp, sofa_and_lamp }
import ../views/helpers { choose_file, enter, open_orders_of, summary, toggle_agreed }

with test_tabs

const cleared = "The items, terms or offer changed, so the departure that you chose for the letter has been cleared."

const lamp_steps: List<Text> = [
  "Lamp left out: £500.00 comes off, leaving £1,000.00.",
  "Excess: £100.00 comes off, leaving £900.00.",
  "Wear: £180.00 comes off, leaving £720.00.",
]

fn choose_lamp() -> BrowserTab {
  var complaint = sofa_and_lamp(720_00)
  complaint.items[1].category = "Lights"
  tab = open_orders_of(complaint)
  tab.click("Use in letter: Lamp left out")
  tab
}

// Goes to the letter, and returns the steps that it gives for a departure.
fn steps_in_letter(tab: BrowserTab) -> List<Text> {
  tab.click("Letter")
  tab.texts(css(".letter li")).filter(line => line.contains("comes off, leaving"))
}

test "the copied letter has the chosen departure, and the caseworker's own calculation" {
  tab = choose_lamp()
  expect steps_in_letter(tab) == lamp_steps
  tab.click("Copy the text")
  own = ["leaves £1,200.00 to be paid.", "Neither order explains the offer of £720.00."]
  copied = tab.copied() else ""
  expect lamp_steps.all(line => copied.contains(line)) and own.all(line => copied.contains(line))
}

test "a choice can be changed, cleared and undone, with no notice" {
  tab = open_orders_of(sofa_and_lamp(1_100_00))
  tab.click("Use in letter: Excess doubled")
  tab.click("Use in letter: Excess on each item")
  expect tab.texts(css("span:has(> .chosen) b")) == ["Excess on each item"]
  tab.click("Clear choice: Excess on each item")
  expect steps_in_letter(tab).is_empty()
  for button in ["Undo", "Undo"] { tab.click(button) }
  expect steps_in_letter(tab)[1] == "Excess doubled: £200.00 comes off, leaving £1,100.00."
  tab.click("Clear the choice")
  expect steps_in_letter(tab).is_empty() and tab.count(css(".toast")) == 0
}

type Harmless = reload | file | reorder | name | same_offer | same_item

test "a choice outlasts whatever leaves the items, terms and offer as they were" {
  set_time_limit(120s)
  tab = choose_lamp()
  tab.click("The case")
  match each(Harmless.all) {
    :reload => tab.reload()
    :file => {
      for button in ["Save file", "New case"] { tab.click(button) }
      choose_file(tab, tab.downloads()[0].body)
    }
    :reorder => for button in ["Every order", "Replay the excess, then the deduction for wear"] {
      tab.click(button)
    }
    :name => enter(tab, "Customer", "Mr Ash")
    :same_offer => enter(tab, "Insurer’s offer", "£720")
    :same_item => for button in ["Edit Sofa", "Save"] { tab.click(button) }
  }

  expect steps_in_letter(tab) == lamp_steps and tab.count(css(".toast")) == 0
}

// The lamp left out would still pay the offer after the first three of these.
test "changing any term or the offer clears the choice, with a notice" {
  set_time_limit(120s)
  tab = choose_lamp()
  tab.click("The case")
  enter(
    tab,
    each("Limit for Lights", "Sum insured", "Full value", "Excess", "Insurer’s offer"),
    "9,000",
  )
  expect tab.is_visible(cleared) and steps_in_letter(tab).is_empty()
  expect not (tab.stored(:local, "case") else "").contains("choice")
}

test "one Undo brings back an item and the choice that its removal cleared" {
  tab = choose_lamp()
  for button in ["The case", "Remove Sofa"] { tab.click(button) }
  expect steps_in_letter(tab).is_empty()
    and tab.count(css(".toast")) == 1
    and tab.is_visible(cleared)
  tab.click("Undo")
  expect summary(tab)[0] == "£1,500.00" and steps_in_letter(tab) == lamp_steps
  tab.click("Redo")
  expect steps_in_letter(tab).is_empty() and tab.count(css(".toast")) == 2
}

fn choose_with_agreed_lamp() -> BrowserTab {
  tab = open_orders_of(sofa_and_agreed_lamp(1_100_00))
  tab.click("Use in letter: Excess doubled")
  tab
}

fn has_mark_and_choice(tab: BrowserTab) -> Bool {
  steps_in_letter(tab) == [
    "Wear: £200.00 comes off, leaving £1,300.00.",
    "Excess doubled: £200.00 comes off, leaving £1,100.00.",
  ] and tab.has_text(css(".letter"), "Lamp: £500.00 (agreed)")
}

test "an agreed item and a choice outlast a reload, a file and an edit that changes nothing" {
  set_time_limit(120s)
  tab = choose_with_agreed_lamp()
  tab.reload()
  expect has_mark_and_choice(tab)
  for button in ["Save file", "New case"] { tab.click(button) }
  choose_file(tab, tab.downloads()[0].body)
  expect has_mark_and_choice(tab)
  for button in ["The case", "Edit Lamp", "Save"] { tab.click(button) }
  expect has_mark_and_choice(tab) and tab.count(css(".toast")) == 0
}

// The excess doubled would still pay the offer with the lamp in dispute.
test "removing or setting a mark clears the choice, and one Undo brings back both" {
  set_time_limit(120s)
  tab = choose_with_agreed_lamp()
  toggle_agreed(tab, each("Lamp", "Sofa"))
  expect tab.is_visible(cleared) and steps_in_letter(tab).is_empty()
  tab.click("Undo")
  expect has_mark_and_choice(tab) and not tab.has_text(css(".letter"), "£1,000.00 (agreed)")
}

test "a file that was changed by hand opens without its choice" {
  (old_text, new_text) =
    each(("72000", "72100"), (`"item_left_out": 1`, `"item_left_out": 9007199254740993`))
  tab = choose_lamp()
  tab.click("Save file")
  choose_file(tab, tab.downloads()[0].text().replace(old_text, new_text))
  expect steps_in_letter(tab).is_empty()
    and not (tab.stored(:local, "case") else "").contains("choice")
}

test "a saved choice that isn't listed is shown nowhere" {
  tab = open_orders_of(Case { ..sofa_and_lamp(720_00), choice: :item_left_out(7) })
  expect tab.count(css(".chosen")) == 0
  expect steps_in_letter(tab).is_empty() and not tab.is_visible("Clear the choice")
}
