import test_tabs { css, open_tab }
import ../comparing/comparison { compare }
import ../comparing/helpers as logs { Act, Clutter, cluttered, failing_log, passing_log }
import ../helpers { drop_logs, paste_logs }

with test_tabs

test "a finding quotes its two lines from each log, in the order that they happened" {
  tab = open_tab("/")
  expect tab.texts(css(".quote .party")) == ["A", "B", "B", "A"]
  expect tab.texts(css(".quote .line-number")) == ["24", "27", "20", "24"]
  expect tab.texts(css(".quote .line-text")) == [
    "09:15:02.047 [pool-1-thread-2] DEBUG Stock - write seats:show-42 left=0",
    "09:15:02.050 [pool-1-thread-3] DEBUG Stock - read seats:show-42 left=0",
    "16:42:37.053 [pool-2-thread-2] DEBUG Stock - read seats:show-42 left=1",
    "16:42:37.062 [pool-2-thread-1] DEBUG Stock - write seats:show-42 left=0",
  ]
  expect tab.texts(css(".quote .piece-changed")) == ["0", "1"]
  expect tab.texts(css(".order")) == [
    "Passing: pool-1-thread-2 writes it, then pool-1-thread-3 reads it.",
    "Failing: pool-2-thread-2 reads it, then pool-2-thread-1 writes it.",
  ]
  expect tab.texts(css(".points")) == ["+40", "+20", "+20", "+20"]
}

test "choosing a finding shows it, with its resource's name in each run" {
  tab = open_tab("/")
  tab.click("Finding 3, /tmp/junit-5f3a9c/audit.log")
  expect tab.texts(css(".detail hgroup code"))
    == ["/tmp/junit-5f3a9c/audit.log", "/tmp/junit-c07e12/audit.log"]
  expect tab.texts(css(".quote .line-number")) == ["32", "36", "33", "39"]
}

test "a line's number opens the original log there" {
  tab = open_tab("/")
  tab.click("Failing line 20")
  expect tab.is_visible("Failing log, line 20") and tab.is_visible("seats-failing.log")
  expect tab.texts(css("dialog [aria-current=true]"))
    == ["16:42:37.053 [pool-2-thread-2] DEBUG Stock - read seats:show-42 left=1"]
  tab.press("escape")
  expect not tab.is_visible("Failing log, line 20")
}

test "a line far down a log with odd line endings is the one that's marked" {
  tab = open_tab("/")
  filler = "[c] 50%\r100%\r\n\n".repeat(400)
  drop_logs(tab, "[a] write x\n{filler}[b] read x", "[b] read x\n[a] write x\n{filler}")
  expect tab.texts(css(".quote .line-number")) == ["1", "802", "1", "2"]
  expect tab.count(css(".gap")) == 1 and tab.count(css(".crossed .link")) == 2
  tab.click("Passing line 802")
  expect test_tabs.becomes_true(5s, () => {
    tab.texts(css("dialog [aria-current=true]")) == ["[b] read x"]
  })
}

// Three threads go through two files, twice over, and each is held back by another amount.
fn busy_acts() -> List<Act> {
  round = List.filled_by(6, at => Act {
    thread: at % 3,
    file: at / 3,
    is_write: at % 2 == 0,
    delay: u8(2 * (2 - at % 3)),
  })

  round + round
}

test "every place of every finding quotes the lines that have those numbers in the files" {
  set_time_limit(120s)
  clutter: List<Clutter> = each([:blank, :windows_ending, :trace, :nothing], [:progress], [:markup])
  passing = cluttered(passing_log(busy_acts()), clutter)
  failing = cluttered(failing_log(busy_acts()), clutter.reversed())
  findings = compare(passing.text, failing.text).findings
  expect findings.size > 1 and findings.any(finding => finding.places.size > 1)

  tab = open_tab("/")
  drop_logs(tab, passing.text, failing.text)
  for finding in findings {
    for place in finding.places {
      (a, b) = (place.crossing.first.step, place.crossing.second.step)
      numbers = [a.passing, b.passing, b.failing, a.failing].map(at => "{at + 1}")
      lines = [
        passing.lines[a.passing],
        passing.lines[b.passing],
        failing.lines[b.failing],
        failing.lines[a.failing],
      ]
      expect tab.texts(css(".quote .line-number")) == numbers

      // A test reads each run of spaces as one.
      expect tab.texts(css(".quote .line-text")) == lines.map(line => line.words().list().join(" "))
      if finding.places.size > 1 { tab.click("Next place") }
    }

    tab.press("j")
  }
}

test "a finding on a table quotes the row that it swapped with, and no other" {
  (a, b, c) = (
    "[a] updated table orders row 17\n",
    "[b] updated row 18 in table orders\n",
    "[c] deleted table orders\n",
  )
  tab = open_tab("/")
  drop_logs(tab, a + b + c, b + c + a)
  expect tab.texts(css(".finding .name")) == ["table orders"]
  expect tab.texts(css(".quote .line-number")) == ["1", "3", "2", "3"]
  expect tab.texts(css(".quote .piece-resource"))
    == ["orders", "17", "orders", "orders", "orders", "17"]
}

test "a reworded line is quoted in each log's own words, with those that differ highlighted" {
  tab = open_tab("/")
  paste_logs(
    tab,
    "[a] put key=user-7|[b] get key=user-7 hit|[c] wrote y|[d] read y",
    "[b] get key=user-7 miss|[a] put key=user-7|[d] read y|[c] wrote y",
  )
  expect tab.texts(css(".finding .standing")) == ["Likely · 70 Reworded", "Possible · 40"]
  expect tab.texts(css(".quote .line-text")) == [
    "[a] put key=user-7",
    "[b] get key=user-7 hit",
    "[b] get key=user-7 miss",
    "[a] put key=user-7",
  ]
  expect tab.texts(css(".quote .piece-changed")) == ["hit", "miss"]
  expect tab.texts(css(".points")) == ["+40", "+30"] and tab.has_text(css(".clues"), "was reworded")
}
