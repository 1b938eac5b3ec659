import test_tabs { BrowserTab, css, open_tab }
import ../helpers { exported, paste_logs, wait_for_comparison }

with test_tabs

fn rows(tab: BrowserTab) -> List<Text> {
  tab.texts(css("tbody td")).chunks(6).map(cells => cells[..5].join(" "))
}

test "each resource is listed with its threads, its aligned touches and its findings" {
  tab = open_tab("/")
  paste_logs(
    tab,
    "[a] read /t/r1|[a] write /t/r1|[b] read /t/r1|[b] write own|[b] read own",
    "[a] read /t/r7|[b] read /t/r7|[a] write /t/r7|[b] write own",
  )
  tab.click("Resources")
  expect rows(tab) == ["/t/r1 /t/r7 2 3 1", "own own 1 1 0"]
}

test "a name that's added becomes a resource, until it's removed" {
  tab = open_tab("/")
  paste_logs(tab, "[a] paid order-1|[b] sent order-1", "[b] sent order-8|[a] paid order-8")
  expect tab.is_visible("No races found")
  tab.click("Resources")
  expect tab.is_visible("No resources were found. Add one above.")
  tab.type("Also treat as resources", "order-*")
  tab.press("enter")
  wait_for_comparison(tab)
  expect rows(tab) == ["order-1 order-8 2 2 1"]
  tab.click(css(".chip-remove"))
  wait_for_comparison(tab)
  expect tab.is_visible("No resources were found. Add one above.")
}

test "dismissing a resource's findings spares the suspects, and can be undone" {
  tab = open_tab("/")
  paste_logs(
    tab,
    "[a] write x|[b] read x|[a] again write x|[b] again read x|[a] write y|[b] read y",
    "[b] read x|[a] write x|[b] again read x|[a] again write x|[b] read y|[a] write y",
  )
  tab.click("Suspect")
  tab.click("Resources")
  tab.click("Dismiss the findings on x")
  tab.click("Races")
  expect tab.texts(css(".finding .rank")) == ["1", "3"]
  tab.click("Undo")
  expect tab.texts(css(".finding .rank")) == ["1", "2", "3"]
}

test "adding a name makes the numbers after it values" {
  tab = open_tab("/")
  paste_logs(
    tab,
    "[a] wrote balance 100|[b] read balance 90",
    "[b] read balance 80|[a] wrote balance 100",
  )
  expect tab.is_visible("No races found")
  tab.click("Resources")
  tab.type("Also treat as resources", "balance")
  tab.press("enter")
  wait_for_comparison(tab)
  expect rows(tab) == ["balance balance 2 2 1"]
  tab.click("Races")
  expect tab.texts(css(".finding .score")) == ["Likely · 60"]
}

// Both findings are marked as suspects, and are exported with just this note.
fn expect_both_suspects(tab: BrowserTab, note: Str) {
  wait_for_comparison(tab)
  tab.click("Races")
  expect tab.count(css(".finding .badge")) == 2
  lines = exported(tab)
    .lines()
    .filter(line => line.starts_with("## ") or line.starts_with("> "))
    .join("|")
  expect lines
    == "## 1. A read overtook a write on `/d/x.json`|> {note}|## 2. A read overtook a write on `/d/y.json`"
}

test "adding or removing a resource keeps the suspects and their notes" {
  set_time_limit(120s)
  tab = open_tab("/")
  paste_logs(
    tab,
    "[a] wrote /d/x.json account=17|[b] read /d/x.json|[a] wrote /d/y.json|[b] read /d/y.json",
    "[b] read /d/x.json|[a] wrote /d/x.json account=17|[b] read /d/y.json|[a] wrote /d/y.json",
  )
  tab.click("Suspect")
  tab.type("Note for the short list", "needs a latch")
  tab.click("Finding 2, /d/y.json")
  tab.click("Suspect")
  tab.click("Resources")
  tab.type("Also treat as resources", "account=")
  tab.press("enter")
  expect_both_suspects(tab, "needs a latch")
  tab.reload()
  expect_both_suspects(tab, "needs a latch")
  tab.type("Note for the short list", "needs a lock")
  tab.click("Resources")
  tab.click(css(".chip-remove"))
  expect_both_suspects(tab, "needs a lock")
}

test "each order in a table is a resource, and counts among the table's touches" {
  tab = open_tab("/")
  (a, b, c) = (
    "[a] updated order 17 in table orders",
    "[b] updated order 18 in table orders",
    "[c] read order 17",
  )
  paste_logs(tab, "{a}|{b}|{c}", "{c}|{b}|{a}")
  expect tab.texts(css(".finding .name")) == ["order 17"]
  expect tab.texts(css(".quote .line-number")) == ["1", "3", "1", "3"]
  tab.click("Resources")
  expect rows(tab)
    == ["order 17 order 17 2 2 1", "table orders table orders 2 2 0", "order 18 order 18 1 1 0"]
}
