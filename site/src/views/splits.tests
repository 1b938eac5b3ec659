import test_tabs { BrowserTab, css, open_tab }
import ../helpers { drop_logs, wait_for_comparison }

with test_tabs

const passing = "[a] wrote /d/x.json\n[b] read /d/x.json\n[b] done"

const failing =
  "[b] could not read /d/x.json\n[a] wrote /d/x.json\n[b] giving up on /d/x.json\n[b] done"

fn correct(tab: BrowserTab, label: Str) {
  tab.click(label)
  wait_for_comparison(tab)
}

fn show_thread_b(tab: BrowserTab) {
  tab.click("Threads")
  tab.click("Thread b")
}

test "a split outlasts a reload, and undoing it brings the finding back with its note" {
  tab = open_tab("/")
  drop_logs(tab, passing, failing)
  expect tab.texts(css(".quote .line-number")) == ["1", "2", "1", "2"]
  tab.type("Note for the short list", "Wait for it.")
  correct(tab, "Split passing line 2 and failing line 1")
  expect tab.is_visible("No races found")
  tab.reload()
  wait_for_comparison(tab)
  expect tab.is_visible("No races found")
  show_thread_b(tab)
  expect tab.texts(css(".difference")) == ["Failing only", "Reworded", "Same"]
  expect tab.texts(css(".split .line-text"))
    == ["[b] read /d/x.json", "[b] could not read /d/x.json"]
  expect tab.count(css(".split .piece-changed")) == 0
  correct(tab, "Undo the split of passing line 2 and failing line 1")
  expect tab.texts(css(".difference")) == ["Reworded", "Failing only", "Same"]
  expect not tab.is_visible("Your splits")
  tab.click("Races")
  expect tab.count(css(".finding")) == 1 and tab.value("Note for the short list") == "Wait for it."
}

test "rows can be split on the Threads tab, and each split is undone by itself" {
  tab = open_tab("/")
  drop_logs(tab, passing, failing)
  show_thread_b(tab)
  correct(tab, "Split passing line 2 and failing line 1")
  correct(tab, "Split passing line 2 and failing line 3")
  expect tab.texts(css(".difference")) == ["Passing only", "Failing only", "Failing only", "Same"]
  expect tab.texts(css(".split .line-number")) == ["2", "1", "2", "3"]
  correct(tab, "Undo the split of passing line 2 and failing line 3")
  expect tab.texts(css(".difference")) == ["Failing only", "Reworded", "Same"]
  expect tab.texts(css(".split .line-number")) == ["2", "1"]
}

test "splits belong to their pair of logs, and are forgotten with them" {
  set_time_limit(120s)
  tab = open_tab("/")
  drop_logs(tab, passing, failing)
  correct(tab, "Split passing line 2 and failing line 1")
  drop_logs(tab, passing, "{failing}\n[a] bye")
  expect tab.count(css(".finding")) == 1
  drop_logs(tab, passing, failing)
  expect tab.is_visible("No races found")
  tab.click("Examples")
  tab.click("Forget your logs")
  correct(tab, "Forget")
  drop_logs(tab, passing, failing)
  expect tab.count(css(".finding")) == 1
}

test "each of a finding's reworded steps can be split" {
  tab = open_tab("/")
  drop_logs(tab, "[a] wrote x\n[b] read x", "[b] can't read x\n[a] wrote x anyway")
  expect tab.is_visible("Split passing line 2 and failing line 1")
  correct(tab, "Split passing line 1 and failing line 2")
  expect tab.is_visible("No races found")
}

test "a finding that loses the place on show goes back to its first" {
  tab = open_tab("/")
  drop_logs(
    tab,
    "[a] wrote x\n[b] read x\n[b] on\n".repeat(3),
    "[b] can't read x\n[a] wrote x\n[b] on\n".repeat(3),
  )
  tab.click("Previous place")
  expect tab.is_visible("Place 3 of 3")
  correct(tab, "Split passing line 8 and failing line 7")
  expect tab.is_visible("Place 1 of 2")
}
