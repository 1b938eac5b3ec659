import test_tabs { BrowserTab, css, open_tab }
import ./helpers { choose_example, selected_rank }

with test_tabs

fn ranks(tab: BrowserTab) -> List<Text> { tab.texts(css(".finding .rank")) }

test "dismissing a finding moves on to the next, and Undo brings it back as it was" {
  tab = open_tab("/")
  tab.click("Finding 2, metrics.checkouts")
  tab.click("Suspect")
  tab.click("Dismiss")
  expect ranks(tab) == ["1", "3", "4", "5"] and selected_rank(tab) == ["3"]
  expect tab.is_visible("Ranked (4)") and tab.count(css(".finding .badge")) == 0
  tab.click("Undo")
  expect ranks(tab).size == 5 and selected_rank(tab) == ["2"]
  expect tab.count(css("[aria-current=true] .badge")) == 1
}

test "every finding can be dismissed, and then restored" {
  tab = open_tab("/")
  tab.click("Dismissed (0)")
  expect tab.is_visible("Nothing is dismissed")
  tab.click("Ranked (5)")
  for _ in 0..5 { tab.click(css(".verdicts button", text: "Dismiss")) }
  expect tab.is_visible("You've dismissed every finding") and tab.count(css(".toast")) == 1
  tab.click("Dismissed (5)")
  tab.click("Finding 4, lock audit")
  tab.click("Restore")
  tab.click("Ranked (1)")
  expect ranks(tab) == ["4"]
}

test "verdicts and notes stay with their finding, and outlast a reload" {
  tab = open_tab("/")
  tab.click("Suspect")
  tab.type("Note for the short list", "Needs a lock")
  tab.click("Finding 5, /etc/boxoffice/prices.yaml")
  expect tab.value("Note for the short list") == ""
  tab.click("Dismiss")
  expect selected_rank(tab) == ["4"]
  tab.reload()
  expect ranks(tab) == ["1", "2", "3", "4"] and tab.count(css(".finding .badge")) == 1
  expect tab.value("Note for the short list") == "Needs a lock"
  tab.click("Suspect")
  expect tab.count(css(".finding .badge")) == 0
}

test "Undo still restores its own finding after other logs are opened" {
  tab = open_tab("/")
  tab.click("Dismiss")
  choose_example(tab, :cache)
  tab.click("Undo")
  expect tab.is_visible("Ranked (3)")
  choose_example(tab, :seats)
  expect tab.is_visible("Ranked (5)")
}

test "two tabs that judge different findings keep both verdicts" {
  (one, other) = (open_tab("/"), open_tab("/"))
  other.click("Finding 4, lock audit")
  one.click("Dismiss")
  other.click("Dismiss")
  expect ranks(one) == ["2", "3", "5"] and ranks(other) == ["2", "3", "5"]
}
