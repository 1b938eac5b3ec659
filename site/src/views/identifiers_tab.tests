import test_tabs { BrowserTab, css, open_tab }
import ../helpers { paste_logs, wait_for_comparison }

with test_tabs

fn pairs(tab: BrowserTab) -> List<Text> {
  tab.texts(css("td.mono")).chunks(2).map(names => names.join(" "))
}

fn pair(tab: BrowserTab, passing: Str, failing: Str) {
  tab.click("Change {passing}")
  tab.type("Counterpart", failing)
  tab.press("enter")
  wait_for_comparison(tab)
}

test "the example's threads and identifiers are paired by what they did" {
  tab = open_tab("/")
  tab.click("Identifiers")
  expect pairs(tab) == [
    "main main", "mailer mailer", "pool-1-thread-1 pool-2-thread-3",
    "pool-1-thread-2 pool-2-thread-1", "pool-1-thread-3 pool-2-thread-2", "41207 9934",
    "junit-5f3a9c junit-c07e12", "show-42 show-42", "smtp-7be1 smtp-04da",
    "order-8841 order-2317", "order-8842 order-2316", "order-8843 order-2318",
  ]
}

test "a pair chosen by hand displaces the guess, changes the findings, and can be reset" {
  tab = open_tab("/")
  paste_logs(tab, "[a] write x|[b] write x", "[b] write x|[a] write x")
  expect tab.count(css(".finding")) == 1
  tab.click("Identifiers")
  pair(tab, "a", "b")
  expect pairs(tab) == ["a b", "b a"]
  tab.reload()
  wait_for_comparison(tab)
  expect tab.is_visible("No races found")
  tab.click("Identifiers")
  tab.click("Reset a")
  wait_for_comparison(tab)
  expect pairs(tab) == ["a a", "b b"]
}

test "choosing one counterpart for two identifiers keeps only the later choice" {
  tab = open_tab("/")
  paste_logs(tab, "[a] tick|[b] tick|[c] tick", "[x] tick|[y] tick|[z] tick")
  tab.click("Identifiers")
  pair(tab, "a", "z")
  pair(tab, "b", "z")
  expect pairs(tab) == ["a x", "b z", "c y"] and tab.count(css("td", text: "Your choice")) == 1
}

test "Change offers identifiers of the same kind, with the likeliest first, and can be searched" {
  tab = open_tab("/")
  paste_logs(
    tab,
    "[w-1] open job-1 cart-1|[w-1] done",
    "[w-2] open job-7 cart-8|[w-2] done|[w-2] saw bin-3 job-9",
  )
  tab.click("Identifiers")
  tab.click("Change cart-1")
  expect tab.texts(css(".picker [role=option]")) == ["cart-8", "job-7", "bin-3", "job-9"]
  tab.type("Counterpart", "JOB")
  expect tab.texts(css(".picker [role=option]")) == ["job-7", "job-9"]
}

test "the number in a resource's name is paired like any identifier" {
  tab = open_tab("/")
  paste_logs(
    tab,
    "[a] Updating account 17|[b] Reading account 17",
    "[b] Reading account 58|[a] Updating account 58",
  )
  expect tab.texts(css(".finding .name")) == ["account 17"]
  expect tab.texts(css(".quote .line-number")) == ["1", "2", "1", "2"]
  tab.click("Identifiers")
  expect pairs(tab) == ["a a", "b b", "account 17 account 58"]
}

test "two temporary folders' names are paired" {
  tab = open_tab("/")
  paste_logs(
    tab,
    "[a] wrote /tmp/tmpabcxyz/s.json|[b] read /tmp/tmpabcxyz/s.json",
    "[b] read /tmp/tmpk3jx9a/s.json|[a] wrote /tmp/tmpk3jx9a/s.json",
  )
  expect tab.texts(css(".finding .name")) == ["/tmp/tmpabcxyz/s.json"]
  tab.click("Identifiers")
  expect pairs(tab) == ["a a", "b b", "tmpabcxyz tmpk3jx9a"]
}
