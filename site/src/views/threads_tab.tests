import test_tabs { css, open_tab }
import ../helpers { paste_logs }

with test_tabs

test "a thread's lines face their counterparts, and its differences are counted" {
  tab = open_tab("/")
  tab.click("Threads")
  expect tab.texts(css(".thread .count"))
    == ["5 differences", "2 differences", "1 difference", "1 difference", "5 differences"]
  tab.click("Thread pool-1-thread-3 → pool-2-thread-2")
  expect tab.texts(css(".difference")) == [
    "Same", "Same", "Same", "Numbers differ", "Passing only", "Failing only", "Failing only",
    "Failing only", "Same", "Same", "Same",
  ]
  expect tab.texts(css("[aria-label^='Passing line']"))
    == ["12", "16", "22", "27", "29", "31", "32", "34"]
  expect tab.texts(css("[aria-label^='Failing line']"))
    == ["13", "15", "17", "20", "23", "26", "32", "37", "39", "41"]
  expect tab.texts(css(".cell:has([aria-label='Passing line 27']) .line-text"))
    == ["09:15:02.050 [pool-1-thread-3] DEBUG Stock - read seats:show-42 left=0"]
  expect tab.texts(css(".cell:has([aria-label='Failing line 20']) .line-text"))
    == ["16:42:37.053 [pool-2-thread-2] DEBUG Stock - read seats:show-42 left=1"]
}

test "a reworded step is one row and one difference, and the rows can be filtered by that" {
  tab = open_tab("/")
  paste_logs(
    tab,
    "[a] put key=user-7|[b] start|[b] get key=user-7 hit",
    "[a] put key=user-7|[b] start|[b] get key=user-7 miss|[b] sigh",
  )
  expect tab.is_visible("No races found") and tab.texts(css(".stage dd")) == ["3", "3", "3", "3"]
  tab.click("Threads")
  expect tab.texts(css(".thread .count")) == ["0 differences", "2 differences"]
  tab.click("Thread b")
  expect tab.texts(css(".difference")) == ["Same", "Reworded", "Failing only"]
  tab.click("Filter by Difference")
  tab.click("Reworded")
  expect tab.texts(css(".cell .line-text")) == ["[b] get key=user-7 hit", "[b] get key=user-7 miss"]
  expect tab.texts(css(".cell .piece-changed")) == ["hit", "miss"]
}

test "a thread that's in only one run is listed after the pairs, and says which run that is" {
  tab = open_tab("/")
  paste_logs(
    tab,
    "[a] wrote /d/x.json|[b] read /d/x.json|[timer] tick",
    "[b] read /d/x.json|[a] wrote /d/x.json|[gc] swept",
  )
  tab.click("Threads")
  expect tab.texts(css(".thread .names")) == ["a", "b", "timer, passing only", "gc, failing only"]
  expect tab.texts(css(".thread .count"))
    == ["0 differences", "0 differences", "1 difference", "1 difference"]
}
