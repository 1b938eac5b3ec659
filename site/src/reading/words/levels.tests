// Writes one line at each level that README.md lists, and checks that it's read in the same way.
import ../../comparing/helpers { compared, threads_and_places }
import ../log { Log }

const usual_words = "TRACE DEBUG INFO NOTICE WARN WARNING"
const error_words = "ERROR ERR FATAL SEVERE CRITICAL PANIC FAIL FAILED FAILURE"
const capital_words = "VRB TRC DBG INF WRN FTL VERBOSE FINE FINER FINEST"

// The threads of a log that has the line at each of the levels. % stands for the level.
fn threads_at(levels: Str, line: Str) -> List<Text> {
  Log(levels.words().list().map(level => line.replace("%", level)).join("\n")).threads().keys()
}

const names: List<Text> = [
  "main", "Thread 1", "Thread-1", "Thread-1 (run)", "writer thread 1", "io-1 thread 1", "exec-4",
  "Test worker", "es[node-1][write]", "thread=a", "tid=12", "T2",
]

const remarks: List<Text> = ["09:15:02", "12.345", "4211", "req=5", "shop", "com.shop.Till"]
const separators: List<Text> = [" ", " - ", " | ", "|", ": ", "/", ", ", "  "]

// A header has a name, a level and any of the remarks, each at its place. The pieces from `open` to
// `close` are in one pair of brackets.
data Header { name: u8, places: [u8; 8], separator: u8, open: u8, close: u8, is_round: Bool }

fn Header.written(self) -> Text {
  all = remarks + ["%", names[Int(@name) % names.size]]
  var pieces = List
    .filled_by(all.size, at => at)
    .filter(at => at >= remarks.size or @places[at] % 3 == 1)
    .sorted_by(at => @places[at])
    .map(at => all[at])
  (open, close) = (Int(@open) % pieces.size, Int(@close) % pieces.size)
  if open <= close {
    pieces[open] = (if @is_round { "(" } else { "[" }) + pieces[open]
    pieces[close].add(if @is_round { ")" } else { "]" })
  }

  pieces.join(separators[Int(@separator) % separators.size])
}

test "a line has the same thread at every level, whatever its header" (header: Header) {
  line = "{header.written()} wrote /d/x.json"
  expect (line, threads_at("INFO {usual_words} {error_words} {capital_words}", line))
    == (line, threads_at("INFO", line))
}

const layouts: List<Text> = [
  "[09:15:02 % Thread 1]", "[Thread 1 % 09:15:02]", "[09:15:02 - % - writer thread 1]",
  "[req=5 % thread=a]", "[%] [a]", "09:15:02 % [a]", "09:15:02 % Thread-1", "[a] % app.db -",
  "09:15:02 - shop - % - Thread-1 -", "09:15:02 - % writer thread 1 -", "level=% thread=a",
  "[% main]",
]

test "a line has the same thread at every level that's a letter or is in lower case" {
  line = "{layouts[each(0..layouts.size)]} wrote /d/x.json"
  levels = "V D I W E F {usual_words.lower_ascii()} {error_words.lower_ascii()}"
  expect (line, threads_at("INFO {levels}", line)) == (line, threads_at("INFO", line))
}

// All that's read from a line but its words.
fn reading(line: Str, after: Str = "") -> (Text, List<Text>, List<Text>, List<Text>, Bool) {
  event = Log("{after}\n{line}").events[1]
  touches = event.touches.map(touch => "{touch.access.name} {touch.resource}")
  (event.thread, event.identifiers, event.values, touches, event.is_error)
}

test "a level in capitals is read just as INFO is, and FTL as FATAL is" {
  level = capital_words.words().list()[each(0..10)]
  usual = if level == "FTL" { "FATAL" } else { "INFO" }
  others: List<Text> = [
    "[a] app.db - % -", "[a] %:root2:open", "4211 % [a]", "[%] 4211 shop Thread-1",
    `thread=a %="/d/y.json slept,`, "09:15:02 % Thread-1 (run) %",
  ]
  for layout in layouts + others {
    line = "{layout} wrote /d/x.json = 5\""
    expect (line, reading(line.replace("%", level), after: line.replace("%", usual)))
      == (line, reading(line.replace("%", usual)))
  }

  expect reading("[a] wrote ledger FTL") == reading("[a] wrote ledger FATAL")
}

test "any other word is part of a name" {
  word = each("inf", "Fine", "verbose", "ftl", "CONFIG", "INFORM")
  expect threads_at(word, "[09:15:02 % Thread 1] wrote x") == ["{word} Thread 1"]
  expect not Log("level={word} thread=a wrote x").events[0].is_error
}

test "a name that has its line's level in it is one thread, with the spelling that came first" {
  expect threads_at("INFO WARN FTL", "[% main] wrote x") == ["INFO main"]
  expect threads_at("DBG INFO", "[09:15:02] [Server thread/%]: wrote x") == ["Server thread/DBG"]
}

test "names still differ by a word that isn't the line's level" {
  (words, line) = each(
    ("error debug", "[% handler] INFO wrote x"),
    ("ERROR DEBUG", "INFO [% handler] wrote x"),
    ("ERROR DEBUG", `thread="% handler" wrote x`),
    ("ERROR DEBUG", "thread=% wrote x"),
    ("D E", "[pool %] wrote x"),
    ("D E", "[09:15:02 pool % thread 1] wrote x"),
    ("main io", "[INFO %] wrote x"),
    ("a1 b2", "[TRACE % thread 1] wrote x"),
  )
  expect threads_at(words, line).size == 2
}

test "a short level is one only in capitals" {
  (start, a, b) = each(("[INF] ", "a", "b"), ("", "dbg", "inf"))
  expect threads_and_places("{start}[{a}] wrote /d/x.json", "{start}[{b}] read /d/x.json")
    == (["main", a, b], [("/d/x.json", [2, 3, 2, 3])])
}

test "a letter that ends a plain name is part of it, but a level's word in a name isn't" {
  (a, b, threads, count): (Text, Text, List<Text>, Int) = each(
    ("main I", "main W", ["main I", "main W"], 1),
    ("error handler", "debug handler", ["error handler"], 0),
  )
  (write, read) = ("[{a}] wrote /d/x.json", "[{b}] read /d/x.json")
  found = compared("{write}|{read}", "{read}|{write}")
  expect found.alignment.passing.threads().keys() == threads and found.findings.size == count
}

test "a thread that loses a race and logs that at another level is still the same thread" {
  (level, score) = each(("WRN", 70), ("FATAL", 90), ("FTL", 90))
  found = compared(
    "[09:15:01 INF Thread 1] starting|[09:15:01 INF Thread 2] waiting"
      + "|[09:15:02 INF Thread 1] wrote /d/x.json|[09:15:03 INF Thread 2] read /d/x.json",
    "[10:17:01 INF Thread 1] starting|[10:17:01 INF Thread 2] waiting"
      + "|[10:17:02 {level} Thread 2] could not read /d/x.json"
      + "|[10:17:03 INF Thread 1] wrote /d/x.json",
  )
  expect (found.alignment.passing.threads().size, found.alignment.failing.threads().size) == (2, 2)
  expect found.findings.map(
    it => (it.resource.passing, it.best().crossing.is_reworded(), it.score())
  ) == [("/d/x.json", true, score)]
}
