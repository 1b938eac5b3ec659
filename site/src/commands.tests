import test_tabs { css, open_tab }
import ./helpers { selected_rank }

with test_tabs

test "the findings can be gone through with the keys alone" {
  tab = open_tab("/")
  for key in ["k", "s", "j", "d", "j", "j", "j"] { tab.press(key) }
  expect tab.texts(css(".finding .rank")) == ["1", "3", "4", "5"] and selected_rank(tab) == ["5"]
  tab.press("k")
  expect selected_rank(tab) == ["4"]
  tab.press("e")
  expect tab.is_visible("This has the 1 suspect that you marked.")
}

test "keys judge nothing from a note, a dialog or another section" {
  tab = open_tab("/")
  tab.press_in("Note for the short list", "d")
  tab.click("How it works")
  tab.press("d")
  tab.click("Close")
  tab.click("Threads")
  tab.press("d")
  tab.click("Races")
  expect tab.is_visible("Dismissed (0)")
}

test "Dismiss keeps the focus, so Enter dismisses the next finding too" {
  tab = open_tab("/")
  tab.click("Dismiss")
  tab.press("enter")
  expect tab.is_visible("Dismissed (2)")
}
