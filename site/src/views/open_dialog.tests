import test_tabs { BrowserTab, css, open_tab }
import ../helpers {
  choose_example, offer_files, paste_logs, press_compare, type_logs, wait_for_comparison,
}
import ../reading/helpers as reading { with_breaks }

with test_tabs

const passing = "T1 read n=0|T1 write n=1|T2 read n=1|T2 write n=2"
const failing = "T1 read n=0|T2 read n=0|T1 write n=1|T2 write n=1"

fn cited(tab: BrowserTab) -> List<Text> { tab.texts(css(".quote .line-number")) }

test "pasted logs are compared, and are still there after an example or a reload" {
  tab = open_tab("/")
  paste_logs(tab, passing, failing + "|T2 done")
  expect tab.texts(css(".finding .name")) == ["n"] and cited(tab) == ["2", "3", "2", "3"]
  expect tab.is_visible("4 lines that passed, and 5 that failed.")
  tab.reload()
  wait_for_comparison(tab)
  expect tab.texts(css(".finding .name")) == ["n"]
  choose_example(tab, :cache)
  tab.click("Examples")
  tab.click("Your logs (failing.log)")
  wait_for_comparison(tab)
  expect tab.texts(css(".finding .name")) == ["n"]
}

test "two files dropped together are told apart by their names, and can be swapped" {
  tab = open_tab("/")
  tab.add_file("FAILED.txt", "text/plain", with_breaks(failing, "\r\n").bytes)
  tab.add_file("ok.txt", "text/plain", "\n{with_breaks(passing)}".bytes)
  tab.click("Open your logs")
  tab.drop_files(css(".slot.passing"), ["FAILED.txt", "ok.txt"])
  expect test_tabs.becomes_true(5s, () => not tab.is_disabled("Compare"))
  expect tab.texts(css(".file strong")) == ["ok.txt", "FAILED.txt"]
  expect tab.texts(css(".file span")) == ["5 lines", "4 lines"]
  tab.click("Swap")
  press_compare(tab)
  expect tab.is_visible("FAILED.txt and ok.txt") and cited(tab) == ["2", "3", "3", "4"]
}

test "a half-filled form can't be compared, and isn't lost when it's closed" {
  tab = open_tab("/")
  tab.click("Open your logs")
  tab.type("Passing log", "[a] hi\n[b] ho")
  expect tab.is_disabled("Compare") and tab.is_visible("Threads: a, b")
  tab.press("escape")
  tab.click("Open your logs")
  expect tab.value("Passing log") == "[a] hi\n[b] ho"
}

test "a file that isn't text is refused, and what was there is kept" {
  tab = open_tab("/")
  tab.add_file("run.log.gz", "application/gzip", [0x1f, 0x8b, 8, 0, 0])
  tab.click("Open your logs")
  tab.type("Failing log", "[a] hi")
  tab.drop_files(css(".slot.failing"), ["run.log.gz"])
  expect test_tabs.becomes_true(5s, () => tab.is_visible(Problem.not_text.sentence()))
  expect tab.value("Failing log") == "[a] hi"
}

test "logs whose threads aren't found say so, and work once the field is named" {
  tab = open_tab("/")
  tab.click("Open your logs")
  tab.type("Passing log", "saw who=ann write x\nsaw who=bo read x")
  tab.type("Failing log", "saw who=bo read x\nsaw who=ann write x")
  expect tab.count(css(".preview .warning")) == 2
  tab.type(css(".field input"), "who")
  expect tab.texts(css(".preview")) == ["Threads: ann, bo", "Threads: bo, ann"]
  press_compare(tab)
  expect tab.texts(css(".finding .name")) == ["x"]
}

test "lines that swap but share no resource aren't reported" {
  tab = open_tab("/")
  paste_logs(tab, "[a] write x|[b] write y", "[b] write y|[a] write x")
  expect tab.is_visible("No races found") and tab.count(css(".dot")) == 4
}

test "a finding with several places steps through them, and wraps around" {
  tab = open_tab("/")
  paste_logs(tab, "[a] write x|[b] read x|".repeat(3), "[b] read x|[a] write x|".repeat(3))
  tab.click("Next place")
  expect tab.is_visible("Place 2 of 3") and cited(tab) == ["3", "4", "3", "4"]
  tab.click("Previous place")
  tab.click("Previous place")
  expect tab.is_visible("Place 3 of 3") and cited(tab) == ["5", "6", "5", "6"]
  expect tab.texts(css(".crossed [data-line='5']")) == ["A", "B"]
}

test "if the browser can't save, the logs are still compared, and the page says so" {
  tab = open_tab("/")
  tab.set_storage_full(true)
  paste_logs(tab, passing, failing)
  expect tab.texts(css(".finding .name")) == ["n"]
  expect tab.has_text(css(".toasts"), "a reload will lose them")
  tab.click("Suspect")
  expect tab.count(css(".finding .badge")) == 1
}

test "logs that can't be aligned get a caution" {
  tab = open_tab("/")
  paste_logs(tab, "[a] one", "[a] two")
  expect warnings(tab)
    == lone_thread_warnings("a")
      + ["Less than a quarter of the lines could be aligned. Are both logs of the same test?"]
}

test "after a reload, one of the kept logs can be replaced by a chosen file" {
  tab = open_tab("/")
  paste_logs(tab, passing, failing)
  tab.reload()
  wait_for_comparison(tab)
  tab.add_file("again.log", "text/plain", with_breaks(passing).bytes)
  tab.click("Open your logs")
  expect tab.texts(css(".file strong")) == ["passing.log", "failing.log"]
  tab.type(css(".slot.failing input[type=file]"), "again.log")
  expect test_tabs.becomes_true(5s, () => tab.is_visible("again.log"))
  press_compare(tab)
  expect tab.is_visible("passing.log and again.log") and tab.is_visible("No races found")
}

test "forgetting the logs leaves no trace of them, and spares the examples' reviews" {
  tab = open_tab("/")
  tab.click("Suspect")
  paste_logs(tab, "[a] write secret|[b] read secret", "[b] read secret|[a] write secret")
  tab.click("Suspect")
  expect (tab.stored(:local, "reviews") else "").contains("secret")
  forget_logs(tab)
  expect tab.count(css(".finding .badge")) == 1 and tab.stored_file("own-logs") is none
  expect not (tab.stored(:local, "reviews") else "").contains("secret")
  tab.click("Open your logs")
  expect tab.value("Passing log") == ""
}

const shop_write = "10:00:00 INFO 4242 --- [shop] [exec-1] c.a.Shop : wrote /data/a.json"
const shop_read = "10:00:01 INFO 4242 --- [shop] [exec-2] c.a.Shop : read /data/a.json"

// Fills in the dialog with two lines that swap, and leaves it open.
fn offer_swapped(tab: BrowserTab, first: Str, second: Str, thread_field: Str) {
  type_logs(tab, "{first}|{second}", "{second}|{first}")
  tab.type(css(".field input"), thread_field)
}

fn warnings(tab: BrowserTab) -> List<Text> { tab.texts(css(".summary .alert")) }

test "the thread can be taken from the second brackets, and still is after a reload" {
  tab = open_tab("/")
  offer_swapped(tab, shop_write, shop_read, "[2]")
  expect tab.texts(css(".preview")) == ["Threads: exec-1, exec-2", "Threads: exec-2, exec-1"]
  expect tab.has_text(css(".field small"), "[2]")
  press_compare(tab)
  expect tab.texts(css(".finding .name")) == ["/data/a.json"] and warnings(tab) == []
  tab.reload()
  wait_for_comparison(tab)
  expect tab.texts(css(".finding .name")) == ["/data/a.json"] and warnings(tab) == []
  tab.click("Open your logs")
  expect tab.value(css(".field input")) == "[2]"
  tab.type(css(".field input"), "[3]")
  press_compare(tab)
  expect warnings(tab).map(it => it.starts_with("No threads were found")) == [true, true]
}

fn lone_thread_warnings(thread: Str) -> List<Text> {
  ["passing", "failing"].map(run => {
    "Only one thread, {thread}, was found in the {run} log, and a race takes two. If that's "
      + "wrong, open the log again and fill in the Thread field."
  })
}

test "logs that were read as having one thread say so, on the page and in the export" {
  tab = open_tab("/")
  offer_swapped(tab, shop_write, shop_read, "")
  press_compare(tab)
  expect tab.is_visible("No races found") and warnings(tab) == lone_thread_warnings("shop")
  tab.click("Export short list (0)")
  expect tab.is_visible("There are no findings, so this has only the warnings.")
  tab.click("Download")
  file = tab.downloads().last() else panic("nothing was downloaded")
  expect lone_thread_warnings("shop").all(warning => file.text().contains(warning))
}

test "a thread that starts past the first 30 KB isn't in the dialog, but is compared" {
  set_time_limit(120s)
  tab = open_tab("/")
  log = "[a] tick\n".repeat(4000) + "[b] done"
  offer_files(tab, log, log)
  expect tab.texts(css(".preview")) == ["Threads: a", "Threads: a"]
  press_compare(tab)
  tab.click("Threads")
  expect tab.texts(css(".thread .names")) == ["a", "b"] and warnings(tab) == []
}

test "two loggers on one thread don't race once the thread's brackets are picked" {
  tab = open_tab("/")
  offer_swapped(
    tab,
    "[com.acme.Cache] [main] wrote /data/a.json",
    "[com.acme.Store] [main] read /data/a.json",
    "[2]",
  )
  press_compare(tab)
  expect tab.is_visible("No races found") and warnings(tab) == lone_thread_warnings("main")
}

test "a warning that names a long thread fits a phone" {
  tab = open_tab("/")
  offer_swapped(tab, "[{"x".repeat(200)}] one", "two", "[1]")
  press_compare(tab)
  tab.resize(360, 740)
  expect warnings(tab).size == 2 and not tab.overflows_horizontally(css(".summary"))
}

// The names that the dialog shows as passing and as failing, after both are dropped at once.
fn sides_of(tab: BrowserTab, one: Str, other: Str) -> List<Text> {
  for name in [one, other] { tab.add_file(name, "text/plain", "[a] hi".bytes) }
  tab.drop_files(css(".slot.passing"), [one, other])
  expect test_tabs.becomes_true(5s, () => tab.is_visible(one) and tab.is_visible(other))
  tab.texts(css(".file strong"))
}

test "two files of a test that has \"fail\" in its own name go to the right sides" {
  tab = open_tab("/")
  tab.click("Open your logs")
  expect sides_of(tab, "failover-pass.log", "failover-fail.log")
    == ["failover-pass.log", "failover-fail.log"]
}

test "files that name their outcomes go to their sides, whatever the test's name or their order" {
  (good, bad) = each(("ok", "FAILED"), ("passing", "failing"), ("pass", "run2"))
  tab = open_tab("/")
  tab.click("Open your logs")
  for name in ["seats", "failover", "password", "pass-or-fail"] {
    sides: List<Text> = ["{name}-{good}.log", "{name}-{bad}.log"]
    expect sides_of(tab, sides[0], sides[1]) == sides
    for run in Run.all { tab.click("Remove the {run.name} log") }
    expect sides_of(tab, sides[1], sides[0]) == sides
  }
}

fn forget_logs(tab: BrowserTab) {
  tab.click("Examples")
  tab.click("Forget your logs")
  tab.click("Forget")
  expect test_tabs.becomes_true(5s, () => tab.count(css(".finding")) == 5)
}

test "an Undo that's still on offer can't bring back what was forgotten" {
  set_time_limit(120s)
  (is_in_bulk, is_other_tab) = (each(false, true), each(false, true))
  tab = open_tab("/")
  paste_logs(tab, "[a] write secret|[b] read secret", "[b] read secret|[a] write secret")
  forgetting = if is_other_tab { open_tab("/") } else { tab }
  wait_for_comparison(forgetting)
  if is_in_bulk { tab.click("Resources") }
  tab.click(if is_in_bulk { "Dismiss the findings on secret" } else { "Dismiss" })
  forget_logs(forgetting)
  tab.click("Undo")
  expect tab.stored(:local, "reviews") == "\{}"
}
