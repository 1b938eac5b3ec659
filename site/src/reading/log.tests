import time

fn event(text: Str) -> Event { Log(text).events[0] }

test "two runs of one statement have one shape" {
  first = event("09:15:02.114 [worker-1]  INFO paid order-81 total=12 in 3ms")
  second = event("17:40:59.9 [worker-22] INFO paid order-9047 total=7.5 in 1.2s")
  expect first.shape == second.shape
  expect first.shape != event("09:15:02.114 [worker-1] INFO sent order-81 total=12 in 3ms").shape
  expect (first.thread, first.identifiers, first.values) == ("worker-1", ["order-81"], ["12"])
}

test "a label or a resource turns a number into an identifier" {
  expect event(`[main] order_id=8841 "userId": "ann" count=3`).identifiers == ["8841", "ann"]
  expect event("[main] GET /orders/8841").identifiers == ["8841"]
}

test "a number sign makes no other resource" {
  log = Log("[a] wrote order #17\n[b] read order 17\n[b] read order 18")
  expect log.events.map(it => it.touches[0].resource) == ["order #17", "order #17", "order 18"]
}

test "short numbers with different meanings are different identifiers" {
  found = event("tid=17 update row 17")
  expect (found.thread, found.identifiers) == ("thread 17", ["row 17"])
}

test "a stack trace belongs to the thread above it, and other unsigned lines to none" {
  log = Log("[main] ERROR oops\n\tat Till.open(Till.java:12)\n\nwrote /tmp/out\n")
  expect log.threads() == Map.of_pairs([("main", [0, 1]), (no_thread, [2, 3])])
  expect log.events[3].touches.is_empty()
}

test "blank lines and Windows line endings keep their numbers" {
  expect Log("a\r\n\r\nb\r\n").events.map(it => it.text) == ["a", "", "b"]
  expect Log("").events.is_empty()
}

test "errors are known by their level or their exception" {
  errors = [
    "[main] ERROR no", "level=error msg=no", "--- FAIL: TestTill", "java.lang.AssertionError",
    "panic: no",
  ]
  for text in errors { expect event(text).is_error }
  for text in ["[main] no error found", "[main] failures=0"] { expect not event(text).is_error }
}

const scraps: List<Text> = [
  "[",
  "]",
  "(",
  ")",
  "\"",
  "=",
  ":",
  " ",
  "/",
  ".",
  "-",
  "@",
  "thread",
  "lock",
  "read",
  "row",
  "12",
  "é",
  "09:15:02",
  "\n",
  "T1",
  "id",
  "\u{1b}[",
  "m",
  "I0108 ",
  "to",
  "'",
  "\\",
  "#",
  "thread 1",
  "Thread-1",
  "INFO",
  "|",
  "\{",
  "}",
]

test "any mix of a log's punctuation can be read" (picks: List<u8>) {
  text = picks.map(pick => scraps[Int(pick) % scraps.size]).join("")
  expect Log(text).events.size == text.lines().size
}

const words = """
  wrote read acquired set lock table row key cache file its own the a of in to on with id and
  account alice 17 #5 5ms 2min bytes ' \" \\ = : , ( [ /tmp/a a.txt out/b.c size:5 k1
  INFO - app.db ] ) ? + row_id row:5 was status \{ } name 2027-01-08 for queue pt 2d
  deleted new rows ~
  """

test "any mix of the words that make up names can be read" (picks: List<u8>, is_watched: Bool) {
  choices = words.words().list()
  line = "[a] {picks.map(pick => choices[Int(pick) % choices.size]).join(" ")}"
  format = Format { watched: if is_watched { ["account", "k*", "id="] } else { [] } }
  for text in [line, line.replace("' ", "'").replace(" =", "=")] {
    for touch in Log(text, format).events[0].touches { expect touch.from < touch.to }
  }
}

type Pair = name | level | stamp | list | field | spaced | empty | nested

// How a pair of brackets is written, and what stands in it and in any pair inside it.
fn written(pair: Pair, at: Int) -> (Text, List<Text>) {
  match pair {
    :name => ("[exec-{at}]", ["exec-{at}"])
    :level => ("[INFO ]", ["INFO"])
    :stamp => ("[09:15:02]", ["09:15:02"])
    :list => ("(x) [a, b]", ["a, b"])
    :field => ("[thread=main]", ["thread=main"])
    :spaced => ("\u{1b}[31m[   Test worker]", ["Test worker"])
    :empty => ("[ ]", [""])
    :nested => ("[node[write]#{at}]", ["node[write]#{at}", "write"])
  }
}

test "a numbered Thread field takes that pair of brackets, whatever the pairs hold" (
  pairs: List<Pair>,
  pick: u8,
  is_indented: Bool,
) {
  var line = if is_indented { "\tat " } else { "at " }, insides = List<Text>()
  for at, pair in pairs.first_items(6) {
    (text, held) = written(pair, at)
    line.add("{text} ")
    insides.append(held)
  }

  number = Int(pick) % 6 + 1
  above = "[above] ".repeat(number)
  log = Log("{above}\n{line}wrote x [", Format { thread_field: "[{number}]" })
  inside = insides.get(number - 1) else ""
  unsigned = if is_indented { "above" } else { no_thread }
  expect log.events[1].thread == if inside.is_empty() { "{unsigned}" } else { inside }
}

const loggers: List<Text> = [
  "Shop", "app.db", "com.acme.json", "shop.conf", "audit.log", "__main__:worker:12", "Cache", "DB",
  "shop::db", "/src/shop.php:12", "src/shop.hpp:12",
]

// In a layout, % stands for the logger. The message follows.
const layouts: List<Text> = [
  "09:15:02.114 [main] INFO % - ",
  "2027-01-08 09:15:02.114  INFO 4211 --- [main] % : ",
  "2027-01-08 09:15:02,114 [main] % - DEBUG - ",
  "2027-01-08 09:15:02.114 | INFO | Thread-1 | % - ",
  "thread=main logger=% ",
]

test "a line touches what its message does, whichever logger it comes from" {
  layout = layouts[each(0..layouts.size)]
  for logger in loggers {
    for message in ["wrote x", "insert ann", "state.json was read", "table=t", "hello"] {
      line = layout.replace("%", logger) + message
      expect (line, touched(line)) == (line, touched("[main] {message}"))
    }
  }
}

fn touched(line: Str) -> List<Text> {
  event(line).touches.map(touch => "{touch.access.name} {touch.resource}")
}

const thread_names: List<Text> = [
  "Thread-1", "MainThread", "ThreadPoolExecutor-0_0", "pool-1-thread-2", "worker-3", "T2", "main",
  "[Thread-1]", "(MainThread)", "[writer thread 1]", "[exec-4]",
]

const plain_loggers: List<Text> = [
  "shop", "app.db", "shop.orders.v2", "__main__", "my-app.db", "cache", "billing", "till.py:12",
]

// % is the thread, and @ the logger.
const logger_layouts: List<Text> = [
  "- @ - % - INFO -", "- @ - INFO - % -", "- INFO - @ - % -", "INFO @ %", "@ % INFO", "@ INFO %",
  "| INFO | @ | % |", "- @ - 4211 - % - [WARNING]", "@: INFO %:",
]

test "a thread that's found straight after the time is found after any logger too" (
  name: u8,
  logger: u8,
) {
  thread = thread_names[Int(name) % thread_names.size]
  for layout in logger_layouts {
    header =
      layout.replace("%", thread).replace("@", plain_loggers[Int(logger) % plain_loggers.size])
    for message in ["wrote x = 5", "hello", "started Thread-9", "read /d/x.json for worker-9"] {
      (found, usual) = (event("09:15:02 {header} {message}"), event("09:15:02 {thread} {message}"))
      expect (found.text, found.thread, found.values, touched(found.text))
        == (found.text, usual.thread, usual.values, touched(usual.text))
    }
  }
}

test "a thread after a logger wins over any that the message mentions" {
  thread = each("Thread-1", "MainThread", "ThreadPoolExecutor-0_0")
  for layout in logger_layouts {
    for mention in ["thread 5", "thread=w-2", "tid: 7", "Thread-3", "[worker-1]"] {
      found = event("09:15:02 {layout.replace("%", thread).replace("@", "shop")} joined {mention}")
      expect (found.text, found.thread) == (found.text, thread)
    }
  }
}

type ThreadNumber = Int where 1 <= it <= 99_999_999

test "a logcat or glog line has its thread and its level, whatever its numbers" (
  process: u16,
  thread: ThreadNumber,
  pick: u8,
) {
  level = ["I", "W", "E", "F"][Int(pick) % 4]
  lines: List<Text> = [
    "01-08 09:15:02.114 {"{process}".pad_start(5)} {"{thread}".pad_start(5)} {level} Till: plan E",
    "{level}0108 09:15:02.114237 {"{thread}".pad_start(7)} till.cc:12] plan E",
    "{level}20270108 09:15:02.114237 {thread} till.cc:12] plan E",
  ]
  for line in lines {
    found = event(line)
    expect (line, found.thread.trim_prefix("thread "), found.is_error)
      == (line, "{thread}", level is "E" | "F")
  }
}

// How one line starts in two runs, with % for its thread.
const starts: List<(Text, Text)> = [
  ("2027-01-08 9:15:02 AM [%]", "2027-01-08 12:42:37 PM [%]"),
  ("Jan 8, 2027 9:15:02 AM [%]", "Feb 18, 2028 4:42:37 PM [%]"),
  ("1/8/2027 9:15:02 AM [%]", "12/18/2028 4:42:37 PM [%]"),
  ("08-Jan-2027 09:15:02.114 INFO [%]", "09-Feb-2027 16:42:37.003 INFO [%]"),
  ("Fri, 08 Jan 2027 09:15:02 GMT [%]", "Sat, 09 Jan 2027 16:42:37 GMT [%]"),
  ("Fri Jan 08 09:15:02 CET 2027 [%]", "Sun Jul 09 16:42:37 CEST 2028 [%]"),
  ("20270108T091502Z [%]", "20270109T164237.003Z [%]"),
  ("08.01.2027 09:15:02 [%]", "09.02.2028 16:42:37 [%]"),
  ("27/01/08 09:15:02:114 INFO [%]", "28/02/09 16:42:37:003 INFO [%]"),
  ("09:15:02.114  INFO 4211 --- [%]", "16:42:37.003  INFO 99 --- [%]"),
  ("01-08 09:15:02.114  4211  % I Till:", "02-09 16:42:37.003  9934  % I Till:"),
  ("[   12.345678] [%]", "[ 9007.000113] [%]"),
  ("114 [%] INFO", "20871 [%] INFO"),
  ("ts=0.114 thread=%", "ts=20.871 thread=%"),
  ("[%] after 59.5s", "[%] after 1h2m3.5s"),
]

test "a line is read the same in two runs that differ only in their clocks and processes" {
  (passing, failing) = starts[each(0..starts.size)]
  for message in ["wrote x = 5", "5 left of order-81"] {
    a = event("{passing.replace("%", "4250")} {message}")
    b = event("{failing.replace("%", "4250")} {message}")
    expect (passing, a.thread, a.values) == (passing, "4250", ["5"])
    expect (a.thread, a.shape, a.identifiers, a.values)
      == (b.thread, b.shape, b.identifiers, b.values)
  }
}

data Instant { day: u16, hour: u8, minute: u8, second: u8 }

// `form` has % for the year, the month and so on, in order.
fn Instant.written(self, form: Str) -> Text {
  date = time.Date.from_day_number(@day)
  parts: List<Int> = [date.year, date.month, date.day, @hour % 24, @minute % 60, @second % 60]
  var text = ""
  for at, piece in form.split('%').list() {
    text.add(if at == 0 { "{piece}" } else { "{parts[at - 1].zero_pad(2)}{piece}" })
  }

  text
}

const compact_forms: List<Text> = ["%%%%%%", "%-%-%_%-%-%", "%%%%%%.114", "%%%%%%Z"]

// Everything that's read from a line, apart from its text.
fn reading(line: Str) -> Event { Event { ..event(line), text: "" } }

test "a line is read the same whether or not its time has punctuation" (instant: Instant) {
  settings = [
    "% [a] INFO app.db - wrote x",
    "[%] [a] wrote x = 5",
    "% INFO com.shop.Till [a] wrote x",
    "when=% thread=a wrote x",
    `{"at":"%","thread":"a","msg":"wrote x"}`,
    "[% thread 1] wrote x",
    "[a] wrote x, updated at %",
    "[a] wrote x at %.",
    "% 4250 wrote x",
  ]
  for setting in settings {
    usual = reading(setting.replace("%", instant.written("%-%-%T%:%:%")))
    for form in compact_forms {
      line = setting.replace("%", instant.written(form))
      expect (line, reading(line)) == (line, usual)
    }
  }
}

test "a time without punctuation is paired in a resource's name, or as an id's value" (
  instant: Instant,
) {
  for form in compact_forms {
    stamp = instant.written(form)
    for name in ["order %", "/d/%/a", "/d/%.tar", "/stock?ts=%", "key %"] {
      found = event("[a] wrote {name.replace("%", stamp)}")
      expect found.touches[0].resource == name.replace("%", stamp) and found.identifiers == [stamp]
    }

    expect event("[a] paid order_id={stamp}").identifiers == [stamp]
  }
}

test "fourteen digits that spell no date and time are an identifier" {
  digits = each(
    "20271308091502",
    "20270231091502",
    "20270108241502",
    "20270108096002",
    "20270108091561",
    "88410108091502",
    "202701080915021",
    "20270108091502-7",
  )
  expect event("[a] paid {digits}").identifiers == [digits]
}

test "any number in a time's field is masked" (number: u64, shift: u8, fraction: u16) {
  whole = number >> (shift % 64)
  for field in ["ts=%", "time: %", `"timestamp":"%"`, `"@timestamp": %,`, "TS=%", "uptime=%"] {
    usual = reading("{field.replace("%", "5")} thread=a wrote x")
    expect usual.values.is_empty() and usual.identifiers.is_empty()
    for value in ["{whole}", "-{whole}", "{whole}.{fraction}", "1.{fraction}e+09", "1799399702"] {
      line = "{field.replace("%", value)} thread=a wrote x"
      expect (line, reading(line)) == (line, usual)
    }
  }
}

test "a number that starts a message is still a value, though the thread comes later" {
  expect event("09:15:02 INFO 5 seats left thread=main").values == ["5"]
  expect event("count=5 thread=main").values == ["5"]
}

const random_characters = ["x", "Q", "a", "7", "_", "s", "é"]
type RandomPart = List<u8> where it.size <= 10

// Where a piece of a path may stand, with % for the piece.
const piece_settings: List<Text> = [
  "wrote /tmp/%/a.txt", "created /tmp/%.", "wrote C:\\Temp\\%\\a.txt", "wrote %/a.txt",
  "cwd='/var/%' ok", "at /tmp/%/till.py:12", "msg=\"made /tmp/%\\\" again\"",
]

test "a piece of a path is one identifier if it has tmp and six more characters, whichever they are" (
  drawn: RandomPart,
) {
  (start, counted) = each(("tmp", 0), (".tmp", 0), ("tmp.", 1), ("tmp-", 1))
  rest = drawn.map(pick => random_characters[Int(pick) % random_characters.size]).join("")
  piece = "{start}{rest}"
  for setting in piece_settings {
    found = event("[a] {setting.replace("%", piece)}")
    if counted + drawn.size >= 6 {
      usual = event("[a] {setting.replace("%", "tmpk3jx9a")}")
      expect (found.text, found.identifiers, found.shape) == (found.text, [piece], usual.shape)
    } else if not piece.has('7') {
      expect (found.text, found.identifiers) == (found.text, [])
    }
  }
}

test "no other word is an identifier for having tmp in it" {
  for rest in [
    "tmpabcxyz", "/a/mytmpabcxyz/b", "/a/b.tmpabcxyz/c", "\\\"tmpabcxyz\\\"", "/a/TMPABCXYZ",
  ] {
    expect (rest, event("[a] made {rest}").identifiers) == (rest, [])
  }
}

// Each touch's pattern, with % for an identifier's place and the identifiers after it.
fn patterns(message: Str) -> List<Text> {
  event("[a] {message}").touches.map(touch => {
    "{touch.pattern.shape.replace("\n", "%")}|{touch.pattern.identifiers.join("|")}"
  })
}

test "a resource's pattern has just the identifiers in its name" {
  expect patterns("read /d/x.json for job-1") == ["/d/x.json|"]
  expect patterns("read /run-1a/3/13.json for job-1")
    == ["/%/%/%.json|run-1a|/run-1a/3|/run-1a/3/13"]
  expect patterns("read User(name=er, age=3)") == ["User %|er"]
  expect patterns("GET /stock/12?qty=12") == ["/stock/%?qty=%|stock 12|qty 12", "/stock/%|stock 12"]
}

test "a resource has one pattern in every wording" {
  account = each("account 17", "account #17", "account id=17", "account[17]")
  expect patterns("could not read {account}") == ["account %|account 17"]
}

test "a row's pattern starts with its table's, whichever the line names first" {
  row = each("row 17 in table t2", "table t2 row 17", "row_id=17 table=t2")
  expect patterns("read {row}").sorted() == ["table % row %|t2|table t2 row 17", "table %|t2"]
}

test "an excerpt's events keep their lines' numbers, and no other line has one" {
  log = Log("[a] one\r\n\n[b] GO\r\n[c] STOP\n[d] two", bounds: Bounds {
    start: "GO",
    stop: "STOP",
  })

  expect log.events.map(it => it.text) == ["[b] GO", "[c] STOP"]
  expect (log.number_of(0), log.number_of(1)) == (3, 4)
  expect [2, 3, 4, 5].map(number => log.index_of(number)) == [none, some(0), some(1), none]
  expect Log("[a] one", bounds: Bounds { start: "GO" }).events.is_empty()
}

test "the lines above an excerpt lend it no thread, and no spelling" {
  log = Log("[a] read order #17\n  at GO\n[b] read order 17", bounds: Bounds { start: "GO" })
  expect log.events[0].thread == no_thread and log.events[1].touches[0].resource == "order 17"
}

test "the texts are found past the part of a line that's compared" {
  long = "x ".repeat(2000)
  log = Log("a\n{long}GO\n{long}STOP\nb", bounds: Bounds { start: "GO", stop: "STOP" })
  expect (log.skipped, log.events.size) == (1, 2)
}

test "a byte order mark at the start of an excerpt doesn't hide its thread" {
  log = Log("[a] one\n\u{feff}[b] GO", bounds: Bounds { start: "GO" })
  expect log.events[0] == Event { ..Log("[b] GO").events[0], text: "\u{feff}[b] GO" }
}
