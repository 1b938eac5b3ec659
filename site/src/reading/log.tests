import ./helpers { event }

test "two runs of one statement have one shape" {
  first = event("09:15:02.114 [worker-1]  INFO paid order-81 total=12 in 3ms")
  second = event("17:40:59.9 [worker-22] INFO paid order-9047 total=7.5 in 1.2s")
  expect first.shape == second.shape
  expect first.shape != event("09:15:02.114 [worker-1] INFO sent order-81 total=12 in 3ms").shape
  expect (first.thread, first.identifiers, first.values) == ("worker-1", ["order-81"], ["12"])
}

test "a label or a resource turns a number into an identifier" {
  expect event(`[main] order_id=8841 "userId": "ann" count=3`).identifiers == ["8841", "ann"]
  expect event("[main] GET /orders/8841").identifiers == ["8841"]
}

test "a number sign makes no other resource" {
  log = Log("[a] wrote order #17\n[b] read order 17\n[b] read order 18")
  expect log.events.map(it => it.touches[0].resource) == ["order #17", "order #17", "order 18"]
}

test "short numbers with different meanings are different identifiers" {
  found = event("tid=17 update row 17")
  expect (found.thread, found.identifiers) == ("thread 17", ["row 17"])
}

test "a stack trace belongs to the thread above it, and other unsigned lines to none" {
  log = Log("[main] ERROR oops\n\tat Till.open(Till.java:12)\n\nwrote /tmp/out\n")
  expect log.threads() == Map.of_pairs([("main", [0, 1]), (no_thread, [2, 3])])
  expect log.events[3].touches.is_empty()
}

test "blank lines and Windows line endings keep their numbers" {
  expect Log("a\r\n\r\nb\r\n").events.map(it => it.text) == ["a", "", "b"]
  expect Log("").events.is_empty()
}

test "errors are known by their level or their exception" {
  errors = [
    "[main] ERROR no", "level=error msg=no", "--- FAIL: TestTill", "java.lang.AssertionError",
    "panic: no",
  ]
  for text in errors { expect event(text).is_error }
  for text in ["[main] no error found", "[main] failures=0"] { expect not event(text).is_error }
}

const scraps: List<Text> = [
  "[",
  "]",
  "(",
  ")",
  "\"",
  "=",
  ":",
  " ",
  "/",
  ".",
  "-",
  "@",
  "thread",
  "lock",
  "read",
  "row",
  "12",
  "é",
  "09:15:02",
  "\n",
  "T1",
  "id",
  "\u{1b}[",
  "m",
  "I0108 ",
  "to",
  "'",
  "\\",
  "#",
  "thread 1",
  "Thread-1",
  "INFO",
  "|",
  "\{",
  "}",
]

test "any mix of a log's punctuation can be read" (picks: List<u8>) {
  text = picks.map(pick => scraps[Int(pick) % scraps.size]).join("")
  expect Log(text).events.size == text.lines().size
}

const words = """
  wrote read acquired set lock table row key cache file its own the a of in to on with id and
  account alice 17 #5 5ms 2min bytes ' \" \\ = : , ( [ /tmp/a a.txt out/b.c size:5 k1
  INFO - app.db ] ) ? + row_id row:5 was status \{ } name 2027-01-08 for queue pt 2d
  deleted new rows ~
  """

test "any mix of the words that make up names can be read" (picks: List<u8>, is_watched: Bool) {
  choices = words.words().list()
  line = "[a] {picks.map(pick => choices[Int(pick) % choices.size]).join(" ")}"
  format = Format { watched: if is_watched { ["account", "k*", "id="] } else { [] } }
  for text in [line, line.replace("' ", "'").replace(" =", "=")] {
    for touch in Log(text, format).events[0].touches { expect touch.from < touch.to }
  }
}

// Each touch's pattern, with % for an identifier's place and the identifiers after it.
fn patterns(message: Str) -> List<Text> {
  event("[a] {message}").touches.map(touch => {
    "{touch.pattern.shape.replace("\n", "%")}|{touch.pattern.identifiers.join("|")}"
  })
}

test "a resource's pattern has just the identifiers in its name" {
  expect patterns("read /d/x.json for job-1") == ["/d/x.json|"]
  expect patterns("read /run-1a/3/13.json for job-1")
    == ["/%/%/%.json|run-1a|/run-1a/3|/run-1a/3/13"]
  expect patterns("read User(name=er, age=3)") == ["User %|er"]
  expect patterns("GET /stock/12?qty=12") == ["/stock/%?qty=%|stock 12|qty 12", "/stock/%|stock 12"]
}

test "a resource has one pattern in every wording" {
  account = each("account 17", "account #17", "account id=17", "account[17]")
  expect patterns("could not read {account}") == ["account %|account 17"]
}

test "a row's pattern starts with its table's, whichever the line names first" {
  row = each("row 17 in table t2", "table t2 row 17", "row_id=17 table=t2")
  expect patterns("read {row}").sorted() == ["table % row %|t2|table t2 row 17", "table %|t2"]
}

test "an excerpt's events keep their lines' numbers, and no other line has one" {
  log = Log("[a] one\r\n\n[b] GO\r\n[c] STOP\n[d] two", bounds: Bounds {
    start: "GO",
    stop: "STOP",
  })

  expect log.events.map(it => it.text) == ["[b] GO", "[c] STOP"]
  expect (log.number_of(0), log.number_of(1)) == (3, 4)
  expect [2, 3, 4, 5].map(number => log.index_of(number)) == [none, some(0), some(1), none]
  expect Log("[a] one", bounds: Bounds { start: "GO" }).events.is_empty()
}

test "the lines above an excerpt lend it no thread, and no spelling" {
  log = Log("[a] read order #17\n  at GO\n[b] read order 17", bounds: Bounds { start: "GO" })
  expect log.events[0].thread == no_thread and log.events[1].touches[0].resource == "order 17"
}

test "the texts are found past the part of a line that's compared" {
  long = "x ".repeat(2000)
  log = Log("a\n{long}GO\n{long}STOP\nb", bounds: Bounds { start: "GO", stop: "STOP" })
  expect (log.skipped, log.events.size) == (1, 2)
}

test "a byte order mark at the start of an excerpt doesn't hide its thread" {
  log = Log("[a] one\n\u{feff}[b] GO", bounds: Bounds { start: "GO" })
  expect log.events[0] == Event { ..Log("[b] GO").events[0], text: "\u{feff}[b] GO" }
}
