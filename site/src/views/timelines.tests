import test_tabs { BrowserTab, css, open_tab }
import ../helpers { paste_logs }

with test_tabs

fn left_of(tab: BrowserTab, run: Str, line: Int) -> F64 {
  tab.bounding_box(css(".dot-{run}[data-line='{line}']")).x
}

test "the timelines have a dot for each line, and the finding's strands cross" {
  tab = open_tab("/")
  tab.resize(1440, 900)
  expect tab.count(css(".dot-passing")) == 40 and tab.count(css(".dot-failing")) == 45
  expect tab.count(css(".strand .link")) == 37 and tab.count(css(".mark-unmatched")) == 10
  expect tab.attribute(css(".mark-error"), "data-line") == "43"
  expect tab.texts(css(".crossed [data-line='24']")) == ["A", "A"]
  expect tab.texts(css(".crossed .dot-passing[data-line='27']")) == ["B"]
  expect tab.texts(css(".crossed .dot-failing[data-line='20']")) == ["B"]
  expect left_of(tab, "passing", 24) < left_of(tab, "passing", 27)
  expect left_of(tab, "failing", 20) < left_of(tab, "failing", 24)
}

test "paired threads face each other" {
  tab = open_tab("/")
  expect tab.texts(css(".track")) == [
    "main", "mailer", "pool-1-thread-1", "pool-1-thread-2", "pool-1-thread-3",
    "main", "mailer", "pool-2-thread-3", "pool-2-thread-1", "pool-2-thread-2",
  ]
}

test "a dot opens its line" {
  tab = open_tab("/")
  tab.click(css(".dot-passing[data-line='29']"))
  expect tab.is_visible("Passing log, line 29")
}

test "on a phone the timelines fit, can be panned, and go back to the race" {
  tab = open_tab("/")
  tab.resize(390, 800)
  expect not tab.overflows_horizontally(css("html"))
  expect tab.count(css(".crossed .link")) == 2 and tab.count(css(".mark-error")) == 0
  tab.type("Position in the logs", "45")
  expect tab.count(css(".crossed .link")) == 0 and tab.count(css(".mark-error")) == 1
  tab.click("Back to the race")
  expect tab.count(css(".crossed .link")) == 2
}

test "a strand runs from its dot in one run to its dot in the other" {
  tab = open_tab("/")
  strand = ".crossed:has(.dot-failing[data-line='20'])"
  ends = ["passing", "failing"].map(run => {
    transform = tab.attribute(css("{strand} .dot-{run}"), "transform") else panic("it has none")
    "{transform.trim_prefix("translate(").trim_suffix(")")}"
  })

  path = tab.attribute(css("{strand} .link"), "d") else panic("it has none")
  expect path.starts_with("M{ends[0]}V")
  expect path.ends_with("V{ends[1].cut(' ').1 else "?"}")
  expect path.words().list().reversed()[1] == ends[1].cut(' ').0
}

test "resting on a dot shows its line" {
  tab = open_tab("/")
  tab.hover(css(".dot-passing[data-line='18']"))
  test_tabs.wait(1s)
  expect tab.texts(css(".tip"))
    == ["18: 09:15:02.029 [pool-1-thread-2] DEBUG Stock - read seats:show-42 left=1"]
}

test "the first new error can be opened from the keyboard, even when it's out of the picture" {
  tab = open_tab("/")
  tab.resize(390, 800)
  expect tab.count(css(".mark-error")) == 0
  tab.press_in("Failing line 43", "enter")
  expect tab.is_visible("Failing log, line 43")
  tab.press("escape")
  tab.click("Failing line 43")
  expect tab.is_visible("Failing log, line 43")
}

test "a reworded step's lines are joined by dashes, and the legend has its mark" {
  tab = open_tab("/")
  paste_logs(tab, "[a] write x|[b] read x", "[a] write x|[b] can't read x")
  expect tab.count(css(".link")) == 2 and tab.count(css(".dashed .link")) == 1
  expect tab.count(css(".dashed .mark-reworded[data-line='2']")) == 2
  expect tab.texts(css(".legend li"))
    == ["in both runs", "reworded, joined by dashes", "in one run only"]
}
