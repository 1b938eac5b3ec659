// Comparing one test of a suite's logs, from the dialog to the export.
import test_tabs { BrowserTab, css, open_tab }
import ../helpers { exported, press_compare, type_logs, wait_for_comparison }
import ../reading/helpers as reading { with_breaks }

with test_tabs

const passing = "[main] START one|[a] wrote /d/x.json|[b] read /d/x.json|[main] END one|"
  + "[main] START two|[c] wrote /d/y.json|[d] read /d/y.json|[main] END two|"
  + "[main] START three|[e] wrote /d/z.json|[f] read /d/z.json|[main] END three"

const failing = "[main] START one|[b] read /d/x.json|[a] wrote /d/x.json|[main] END one|"
  + "[main] START two|[d] read /d/y.json|[c] wrote /d/y.json|[main] END two|"
  + "[main] START three|[e] wrote /d/z.json|[f] read /d/z.json|[main] END three"

fn first_lines(log: Str, count: Int) -> Text { log.split('|').list()[..count].join("|") }

// Opens the page, and leaves its dialog open with the two logs in it.
fn offered(good: Str = passing, bad: Str = failing) -> BrowserTab {
  tab = open_tab("/")
  type_logs(tab, good, bad)
  tab
}

fn set_bounds(tab: BrowserTab, start: Str, stop: Str) {
  tab.type("Start at", start)
  tab.type("Stop at", stop)
}

fn compare_again(tab: BrowserTab, start: Str, stop: Str) {
  tab.click("Open your logs")
  set_bounds(tab, start, stop)
  press_compare(tab)
}

fn reload(tab: BrowserTab) {
  tab.reload()
  wait_for_comparison(tab)
}

fn preview(tab: BrowserTab, run: Str) -> List<Text> { tab.texts(css(".{run} .preview span")) }
fn ranked(tab: BrowserTab) -> List<Text> { tab.texts(css(".finding .name")) }
fn scores(tab: BrowserTab) -> List<Text> { tab.texts(css(".finding .score")) }
fn heading(tab: BrowserTab) -> List<Text> { tab.texts(css(".summary .excerpts span")) }

test "with both fields empty, the whole logs are compared, and nothing speaks of excerpts" {
  tab = offered()
  set_bounds(tab, " ", "")
  expect preview(tab, "passing") == ["Threads: main, a, b, c and more"]
  expect not tab.screen().lower_ascii().contains("excerpt")
  press_compare(tab)
  expect ranked(tab) == ["/d/x.json", "/d/y.json"]
  expect not (tab.screen() + exported(tab)).lower_ascii().contains("excerpt")
}

test "one test is compared by itself, and still is after a reload" {
  tab = offered()
  set_bounds(tab, " START one ", "END ")
  expect preview(tab, "passing") == ["Excerpt: 4 lines", "Threads: main, a, b"]
  expect preview(tab, "failing") == ["Excerpt: 4 lines", "Threads: main, b, a"]
  press_compare(tab)
  for _ in 0..2 {
    expect ranked(tab) == ["/d/x.json"] and scores(tab) == ["Possible · 40"]
    expect tab.texts(css(".stage dd"))[0] == "2"
    expect heading(tab) == [
      "Excerpts were compared: lines 1 to 4 of the passing log, and lines 1 to 4 of the failing log.",
      "Start at START one",
      "Stop at END",
    ]
    expect exported(tab).contains("\n    Start at: START one\n    Stop at: END\n")
    tab.click("Resources")
    expect tab.texts(css("td.mono")) == ["/d/x.json", "/d/x.json"]
    reload(tab)
  }

  tab.click("Open your logs")
  expect tab.value("Start at") == "START one" and tab.value("Stop at") == "END"
}

test "with no Stop text, the excerpts run to the end" {
  tab = offered()
  set_bounds(tab, "START three", "")
  expect preview(tab, "failing") == ["Excerpt: 4 lines", "Threads: main, e, f"]
  press_compare(tab)
  expect tab.is_visible("No races found") and tab.texts(css(".stage dd")) == ["0", "0", "0", "0"]
  expect heading(tab)[1..] == ["Start at START three"]
  tab.click("Threads")
  expect tab.texts(css(".thread .names")) == ["main", "e", "f"]
}

test "logs aren't compared if either lacks the Start text, and the dialog says which" {
  tab = offered()
  set_bounds(tab, "start one", "")
  expect tab.is_visible("Neither log has the Start text.") and tab.is_disabled("Compare")
  tab.type("Failing log", with_breaks(first_lines(failing, 8)))
  set_bounds(tab, "START three", "")
  expect tab.texts(css(".open .danger")) == ["The failing log doesn't have the Start text."]
  tab.press_in("Start at", "enter")
  expect tab.is_disabled("Compare")
  tab.click("Swap")
  expect tab.texts(css(".open .danger")) == ["The passing log doesn't have the Start text."]

  // A log that hasn't been given yet lacks nothing.
  tab.type("Passing log", "")
  expect tab.count(css(".open .danger")) == 0 and preview(tab, "passing") == []
}

test "a run that crashed before the Stop text is compared to its end" {
  tab = offered(bad: first_lines(failing, 3))
  set_bounds(tab, "START one", "END one")
  expect preview(tab, "passing") == ["Excerpt: 4 lines", "Threads: main, a, b"]
  expect preview(tab, "failing") == [
    "Excerpt: 3 lines",
    "The Stop text wasn't found in the failing log, so this runs to the end.",
    "Threads: main, b, a",
  ]
  press_compare(tab)
  expect ranked(tab) == ["/d/x.json"] and tab.count(css(".summary .alert")) == 0
}

test "an error after the Stop text doesn't change a score" {
  tab = offered(bad: failing.replace("END one", "END one|[main] ERROR could not delete /d/x.json"))
  press_compare(tab)
  expect ranked(tab)[0] == "/d/x.json" and scores(tab)[0] == "Likely · 60"
  compare_again(tab, "", "END one")
  expect ranked(tab) == ["/d/x.json"] and scores(tab) == ["Possible · 40"]
}

test "the same text can be in both fields" {
  tab = offered()
  set_bounds(tab, "[main]", "[main]")
  expect ["passing", "failing"].all(run => preview(tab, run)[0] == "Excerpt: 4 lines")
  press_compare(tab)
  expect ranked(tab) == ["/d/x.json"]
}

test "a verdict and a note outlast a change of the texts" {
  tab = offered()
  set_bounds(tab, "START one", "END")
  press_compare(tab)
  tab.type("Note for the short list", "Harmless.")
  tab.click("Dismiss")
  compare_again(tab, "", "")
  expect ranked(tab) == ["/d/y.json"]
  tab.click("Dismissed (1)")
  expect ranked(tab) == ["/d/x.json"] and tab.value("Note for the short list") == "Harmless."
}

test "another excerpt opens on its ranked races, and not where the last was left" {
  tab = offered()
  press_compare(tab)
  tab.click("Dismissed (0)")
  tab.click("Threads")
  tab.click("Thread f")
  compare_again(tab, "START two", "END")
  expect ranked(tab) == ["/d/y.json"]
}

test "forgetting the logs forgets the texts" {
  tab = offered()
  set_bounds(tab, "START one", "END")
  press_compare(tab)
  tab.click("Examples")
  tab.click("Forget your logs")
  tab.click("Forget")
  expect test_tabs.becomes_true(5s, () => tab.stored(:local, "reviews") == "\{}")
  tab.click("Open your logs")
  expect tab.value("Start at") == "" and tab.value("Stop at") == ""
}

test "an excerpt may be one line, and a long text fits a phone" {
  long = "x".repeat(200)
  tab = offered("[a] one|[a] {long}", "[a] {long}")
  set_bounds(tab, long, "")
  tab.resize(360, 740)
  expect not tab.overflows_horizontally(css(".open"))
  press_compare(tab)
  expect heading(tab)[0]
    == "Excerpts were compared: line 2 of the passing log, and line 1 of the failing log."
  expect not tab.overflows_horizontally(css("html"))
}

// The second test starts at line 5 of the passing log, and at line 7 of the failing one.
fn offered_reworded() -> BrowserTab {
  offered(
    "[main] START one|[a] wrote /d/x.json|[b] read /d/x.json|[main] END one|"
      + "[main] START two|[c] wrote /d/y.json|[d] read /d/y.json|[main] END two",
    "[main] START one|[b] ERROR could not read /d/x.json|  at b|  at c|[a] wrote /d/x.json|"
      + "[main] END one|[main] START two|[d] ERROR could not read /d/y.json|[c] wrote /d/y.json|"
      + "[main] END two",
  )
}

test "an excerpt's lines have their numbers from the whole files, which they open" {
  tab = offered_reworded()
  set_bounds(tab, "START two", "END")
  press_compare(tab)
  expect tab.texts(css(".quote .line-number")) == ["6", "7", "8", "9"]
  expect tab.texts(css(".quote .piece-changed")) == ["ERROR could not"]
  expect tab.count(css(".dot")) == 8 and tab.attribute(css(".mark-error"), "data-line") == "8"
  expect tab.texts(css(".legend .line-number")) == ["8"]
  tab.hover(css(".dot-passing[data-line='5']"))
  test_tabs.wait(1s)
  expect tab.texts(css(".tip")) == ["5: [main] START two"]
  tab.click(css(".dot-failing[data-line='9']"))
  expect tab.is_visible("Failing log, line 9") and tab.has_text(css(".source"), "START one")
  tab.press("escape")
  tab.click("Threads")
  expect tab.texts(css(".cell .line-number")) == ["5", "7", "8", "10"]
  expect tab.texts(css(".cell .line-text"))[2..] == ["[main] END two", "[main] END two"]
}

test "a split keeps its lines when the texts change, and is listed only with them" {
  set_time_limit(120s)
  tab = offered_reworded()
  set_bounds(tab, "START two", "END")
  press_compare(tab)
  if each(false, true) {
    tab.click("Threads")
    tab.click("Thread d")
  }

  tab.click("Split passing line 7 and failing line 8")
  wait_for_comparison(tab)
  tab.click("Threads")
  expect tab.texts(css(".split .line-text"))
    == ["[d] read /d/y.json", "[d] ERROR could not read /d/y.json"]
  compare_again(tab, "START one", "END")
  expect ranked(tab) == ["/d/x.json"]
  tab.click("Threads")
  expect not tab.is_visible("Your splits")
  compare_again(tab, "", "")
  expect ranked(tab) == ["/d/x.json"]
  tab.click("Threads")
  expect tab.texts(css(".split .line-number")) == ["7", "8"]
  compare_again(tab, "START two", "")
  expect ranked(tab) == []
  tab.click("Threads")
  tab.click("Undo the split of passing line 7 and failing line 8")
  wait_for_comparison(tab)
  tab.click("Races")
  expect ranked(tab) == ["/d/y.json"]
}

test "a verdict outlasts a change in how the excerpt first spells its resource" {
  above = "[main] wrote order #17|[main] START two"
  tab = offered(
    "{above}|[a] wrote order 17|[b] read order 17",
    "{above}|[b] read order 17|[a] wrote order 17",
  )
  press_compare(tab)
  expect ranked(tab) == ["order #17"]
  tab.click("Dismiss")
  compare_again(tab, "START two", "")
  expect ranked(tab) == []
  tab.click("Dismissed (1)")
  expect ranked(tab) == ["order 17"]
}

test "a verdict and a note outlast a change in which of a stretch's swaps is shown" {
  (start, end) = ("[main] START one", "[main] END one|[main] START two|[b] ready|[b] ready")
  tab = offered(
    "{start}|[a] wrote /d/x.json|[b] read /d/x.json|[b] deleted /d/x.json|{end}|[b] idle",
    "{start}|[b] read /d/x.json|[b] deleted /d/x.json|[a] wrote /d/x.json|{end}|[b] busy",
  )
  set_bounds(tab, "START one", "END")
  press_compare(tab)
  expect tab.texts(css(".quote .line-number"))[..2] == ["2", "3"]
  tab.type("Note for the short list", "Harmless.")
  tab.click("Dismiss")
  compare_again(tab, "", "")
  expect ranked(tab) == []
  tab.click("Dismissed (1)")
  expect tab.texts(css(".quote .line-number"))[..2] == ["2", "4"]
  expect tab.value("Note for the short list") == "Harmless."
}
