import test_tabs { open_tab }
import ../views/helpers { open_case_form, summary }

with test_tabs

test "the keys step through the replay, and stop at its ends" {
  tab = open_tab("/")
  for (key, applied) in [("n", 4), ("b", 3), ("r", 0), ("b", 0), ("n", 1), ("p", 2)] {
    tab.press(key)
    expect tab.is_visible("{applied} of 4 clauses applied")
  }
}

test "the replay's keys do nothing on another screen" {
  tab = open_case_form()
  tab.press("r")
  tab.click("Replay")
  expect tab.is_visible("4 of 4 clauses applied")
}

test "the keys undo and redo, except in a field" {
  tab = open_case_form()
  tab.click("Remove Sofa")
  tab.press("ctrl+z")
  expect summary(tab)[0] == "£8,500.00"
  tab.press("ctrl+shift+z")
  tab.press_in("Customer", "ctrl+z")
  expect summary(tab)[0] == "£6,100.00"
}
