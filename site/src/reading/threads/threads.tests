import ../../comparing/helpers as comparing { compared, threads_and_places }
import ../helpers { event }
import ../line { Format }
import ../log { Log, no_thread }
import ../words/tokens { tokenize }

fn thread_of(line: Str, field: Str = "") -> Text? {
  found = tokenize(line)
  span = try find_thread(found, field)
  "{line[found[span.from].start..found[span.to - 1].end()]}"
}

test "the usual formats name their thread" {
  expect thread_of("09:15:02.114 [pool-1-thread-2] INFO shop.Till - open") == "pool-1-thread-2"
  expect thread_of("[2027-01-08 09:15:02] [INFO] [Test worker] open") == "Test worker"
  expect thread_of("2027-01-08 09:15:02.114  INFO 4211 --- [   main] shop.Till : open") == "main"
  expect thread_of("09:15:02 INFO com.shop.Till [exec-4] open") == "exec-4"
  expect thread_of("2027-01-08 09:15:02,114 - DEBUG - Thread-3 - open") == "Thread-3"
  expect thread_of("09:15:02 (MainThread) open") == "MainThread"
  expect thread_of("T2: read counter") == "T2"
  expect thread_of("[  12.345678] [pid=7] [tid=12] open") == "12"
  expect thread_of("time=09:15:02 level=info goroutine=18 msg=open") == "18"
  expect thread_of(`{"msg": "got [a]", "thread": "Test worker"}`) == "Test worker"
  expect thread_of("01-08 09:15:02.114  4211  4250 I Till: open") == "4250"
  expect thread_of("I0108 09:15:02.114237 4250 till.cc:12] open") == "4250"
}

test "a capital letter may be a level, but a small one names a thread" {
  expect thread_of("[D] [main] open") == "main" and thread_of("[d] open") == "d"
}

test "a thread that the message mentions isn't the one that wrote it" {
  expect thread_of("09:15:02 [main] started thread=worker-1") == "main"
}

test "brackets and numbers in a message don't name a thread" {
  expect thread_of("09:15:02 INFO loaded the list [apples]") is none
  expect thread_of("09:15:02 INFO 5 items [a, b]") is none
  expect thread_of("    at shop.Till.open(Till.java:12) ~[shop.jar]") is none
  expect thread_of("09:15:02 main.go:12 open") is none
  expect thread_of("[] thread=") is none
}

test "a field of the person's choice overrides the usual formats" {
  expect thread_of("09:15:02 [shop] Actor=till-2 open", field: "actor") == "till-2"
  expect thread_of("09:15:02 [shop] open", field: "actor") is none
}

test "a bracket that has no partner isn't counted, and there's no pair 0" {
  expect thread_of("] [ [shop] [main] open", field: "[2]") == "main"
  expect thread_of("[shop] open", field: "[0]") is none
}

type Pair = name | level | stamp | list | field | spaced | empty | nested

// How a pair of brackets is written, and what stands in it and in any pair inside it.
fn written(pair: Pair, at: Int) -> (Text, List<Text>) {
  match pair {
    :name => ("[exec-{at}]", ["exec-{at}"])
    :level => ("[INFO ]", ["INFO"])
    :stamp => ("[09:15:02]", ["09:15:02"])
    :list => ("(x) [a, b]", ["a, b"])
    :field => ("[thread=main]", ["thread=main"])
    :spaced => ("\u{1b}[31m[   Test worker]", ["Test worker"])
    :empty => ("[ ]", [""])
    :nested => ("[node[write]#{at}]", ["node[write]#{at}", "write"])
  }
}

test "a numbered Thread field takes that pair of brackets, whatever the pairs hold" (
  pairs: List<Pair>,
  pick: u8,
  is_indented: Bool,
) {
  var line = if is_indented { "\tat " } else { "at " }, insides = List<Text>()
  for at, pair in pairs.first_items(6) {
    (text, held) = written(pair, at)
    line.add("{text} ")
    insides.append(held)
  }

  number = Int(pick) % 6 + 1
  above = "[above] ".repeat(number)
  log = Log("{above}\n{line}wrote x [", Format { thread_field: "[{number}]" })
  inside = insides.get(number - 1) else ""
  unsigned = if is_indented { "above" } else { no_thread }
  expect log.events[1].thread == if inside.is_empty() { "{unsigned}" } else { inside }
}

// Each layout has the thread 4250, and % for the message.
const layouts: List<Text> = [
  "09:15:02 [4250] INFO shop.Till - %",
  "09:15:02 INFO com.shop.Till [4250] %",
  "09:15:02 INFO goroutine 4250 %",
  `thread=4250 msg="%"`,
  `time=09:15:02 msg="%" goroutine=4250`,
  `msg="said \"hi\", %" tid=4250`,
  `{"tid": 4250, "msg": "%"}`,
  `{"level":"info","msg":"%","thread":"4250"}`,
  "01-08 09:15:02.114  4211  4250 I Till: %",
]

test "a line has the same thread whatever its message says about others" {
  layout = layouts[each(0..layouts.size)]
  for start in ["started", "waiting for", "main joined [a] and"] {
    for mention in ["thread 5", "goroutine 12", "thread=w-2", "tid: 7", "Thread-3", "(worker-1)"] {
      line = layout.replace("%", "{start} {mention}")
      expect (line, thread_of(line)) == (line, "4250")
    }
  }
}

test "a message's words lose to a later field, but count where there's nothing else" {
  expect thread_of("09:15:02 INFO joined goroutine 12 goroutine=7") == "7"
  expect thread_of("09:15:02 INFO Till [main] started thread 5") == "main"
  expect thread_of("I0108 09:15:02.114237 4250 worker2.cc:12] started thread 5") == "4250"
  expect thread_of(`msg="worker 3 is done" worker=2`, field: "worker") == "2"
  expect thread_of(`level=info msg="thread 5 wrote x"`) == "5"
  expect thread_of("09:15:02 INFO 4211 Till: thread 5 wrote x") == "5"
}

// Kubernetes writes as glog does, but with the process's number.
test "a field outweighs the number in a glog line" {
  expect thread_of("I0108 09:15:02.114237 4211 till.go:12] open goroutine=7") == "7"
}

type ThreadNumber = Int where 1 <= it <= 99_999_999

test "a logcat or glog line has its thread and its level, whatever its numbers" (
  process: u16,
  thread: ThreadNumber,
  pick: u8,
) {
  level = ["I", "W", "E", "F"][Int(pick) % 4]
  lines: List<Text> = [
    "01-08 09:15:02.114 {"{process}".pad_start(5)} {"{thread}".pad_start(5)} {level} Till: plan E",
    "{level}0108 09:15:02.114237 {"{thread}".pad_start(7)} till.cc:12] plan E",
    "{level}20270108 09:15:02.114237 {thread} till.cc:12] plan E",
  ]
  for line in lines {
    found = event(line)
    expect (line, found.thread.trim_prefix("thread "), found.is_error)
      == (line, "{thread}", level is "E" | "F")
  }
}

// In a name, @ and & are words, and # is a number.
const counted_names: List<Text> = [
  "@ thread #", "thread # @", "@ & thread #", "@ # thread 1", "@ thread 1 of #", "@-# goroutine 1",
  "@: thread #", "@[thread #]", "@ (&) thread #", "@ thread #/&", "pool D thread # @",
]

const nested_names: List<Text> = [
  "@[&]-#", "es[node-#][@][&][T#1]", "@[&[#]]", "@[&] worker #", "[@] &-#", "@[& #]-1",
  "es[10.0.0.#][@][&]",
]

const name_words: List<Text> = ["writer", "reader", "write", "read", "io", "search", "Pool", "é"]

data Drawn { form: u8, word: u8, other: u8, number: u16 }

fn Drawn.name(self, forms: [Text]) -> Text {
  forms[Int(@form) % forms.size]
    .replace("T#", "T^")
    .replace("#", "{@number}")
    .replace("T^", "T#")
    .replace("@", name_words[Int(@word) % name_words.size])
    .replace("&", name_words[Int(@other) % name_words.size])
}

// Where a name may stand, with % for it.
const name_settings: List<Text> = [
  "[%] wrote x [a]",
  "09:15:02 INFO (%) wrote x",
  "09:15:02 INFO com.shop.Till [ % ] wrote x",
  `thread="%" wrote x`,
  "[thread=% req=5] wrote x",
  "host shop: [req=5 thread=%] wrote x",
]

test "a line's thread is the whole of the name that it was written with" (drawn: Drawn) {
  name = drawn.name(counted_names + nested_names)
  for setting in name_settings {
    line = setting.replace("%", name)
    expect (line, thread_of(line)) == (line, name)
  }
}

const remarks: List<Text> = [
  "09:15:02", "2027-01-08 09:15:02,114", "12.345", "INFO", "WARN -", "req=5", "http.path=/a",
  `user="Al Li"`, "user: ann", "pid 4211", "request 17", "req-81", "INFO 4211",
]

test "a time, a level or a field beside a name is no part of it" (drawn: Drawn, pick: u8) {
  (counted, nested) = (drawn.name(counted_names), drawn.name(nested_names))
  remark = remarks[Int(pick) % remarks.size]
  cases: List<(Text, Text)> = [
    ("[{remark} {counted}]", counted),
    ("[{counted} {remark}]", counted),
    ("host shop: [{counted}, {remark}]", counted),
    ("[{remark} thread 12 {remark}]", "12"),
    ("[{remark} thread=a {remark}]", "a"),
    ("[{nested} {remark.replace(": ", "=")}]", nested),
  ]
  for (start, name) in cases {
    expect (start, thread_of("{start} wrote x")) == (start, name)
  }
}

test "a name that has no brackets around it is whole too, where the line shows its end" {
  cases: List<(Text, Text)> = [
    ("thread=% wrote x", "pool[io, 2]-1"),
    ("thread=%, wrote x", "pool(io)-1"),
    (`{"thread":%,"msg":"wrote x"}`, `{"id":1,"name":"w-1"}`),
    ("09:15:02 %: wrote x", "worker-1[io]-2"),
    ("09:15:02 % wrote x", "worker-1.2"),
    ("09:15:02 - % - INFO - wrote x", "Thread-1 (run)"),
    ("09:15:02 - shop - % - INFO - wrote x", "writer thread 1"),
    ("09:15:02 | INFO | % | wrote x", "writer thread 1"),
  ]
  for (setting, name) in cases { expect thread_of(setting.replace("%", name)) == name }
}

test "a name that's found is whole, however long it is" {
  name = each("es[node-1][{"write".repeat(20)}][T#1]", "request {"handler ".repeat(20)}thread 1")
  expect thread_of("[{name}] wrote x") == name
}

test "a name takes in none of the message" {
  lines = [
    "[ts=1 thread=7 wrote x]",
    "(thread 7 wrote x)",
    "[thread=7 Till] wrote x",
    "09:15:02 - INFO - wrote x on thread 7 - done",
    "[pid 4211:tid 7] wrote x",
    "[thread 7/INFO] wrote x",
    "[I thread 7] wrote x",
    "[[thread 7] [req=5]] wrote x",
  ]
  for line in lines { expect (line, thread_of(line)) == (line, "7") }
  expect thread_of("[thread=a wrote x]") == "a" and thread_of("thread=a[ wrote x") == "a["
  expect thread_of("[req-81 io-1 thread 1] wrote x") == "io-1 thread 1"
  expect thread_of("[pool [thread=a] 5] wrote x") == "a"
  expect thread_of("09:15:02 Thread-1 (again) wrote x") == "Thread-1"
  expect thread_of("09:15:02 Thread-1[INFO] wrote x") == "Thread-1"
  expect thread_of("09:15:02 cache.put(k) [cached] thread=a") == "a"
  expect thread_of("[Till thread 7] wrote x", field: "thread") == "7"
}

test "a logger may be called anything, if it's set off from the thread" {
  logger = each("main", "store", "scheduling", "thread", "request", "worker1.jobs")
  expect thread_of("09:15:02 - {logger} - Thread-1 - INFO - open") == "Thread-1"
  expect thread_of("{logger} - Thread-1 (run) - INFO - open") == "Thread-1 (run)"
  expect thread_of("09:15:02:INFO:shop:Thread-1:open") == "Thread-1"
  expect thread_of("09:15:02 INFO store Thread-1 could not open") == "Thread-1"
}

test "a message's first word is no logger, and the thread that it mentions stays out of it" {
  for line in ["started Thread-1", "wrote T1", "retry (attempt 2)", "Till: (cached) open"] {
    expect (line, thread_of("09:15:02 INFO {line}")) == (line, none)
  }

  lines = [
    "INFO started Thread-1 early thread=7",
    "INFO join Thread-1 thread=7",
    "thread=7 worker-1 - up",
    "INFO shop.Till - worker-1 failed thread=7",
    "INFO Till - [cache] thread 7 wrote x",
    "INFO Till - [req-5] - open thread=7",
    "goroutine 7 Thread-1 - up",
  ]
  for line in lines { expect (line, thread_of("09:15:02 {line}")) == (line, "7") }
  expect thread_of("09:15:02 4250 INFO Till: worker-1 is up") == "4250"
  expect thread_of("09:15:02 main Thread-1 started") == "main"
}

test "a thread's name is taken whole, with its spaces and brackets" {
  (layout, a, b): (Text, Text, Text) = each(
    ("[%]", "writer thread 1", "reader thread 1"),
    ("[%]", "elasticsearch[node-1][write][T#1]", "elasticsearch[node-1][search][T#1]"),
    ("thread=%", "pool[io]-1", "pool[io]-2"),
    ("[thread=% req=5]", "a", "b"),
  )
  expect threads_and_places(
    "{layout.replace("%", a)} wrote /d/x.json",
    "{layout.replace("%", b)} read /d/x.json",
  ) == (["main", a, b], [("/d/x.json", [2, 3, 2, 3])])
}

test "one thread doesn't race with itself because its message mentions another" {
  a = `{"msg":"wrote x for thread 5","thread":"main"}`
  b = `{"msg":"read x for goroutine 6","thread":"main"}`
  found = compared("{a}|{b}", "{b}|{a}")
  expect found.findings.is_empty() and found.alignment.passing.threads().keys() == ["main"]
}

test "a glog log from a container has its race and its error found" {
  (a, b) =
    ("I0108 09:15:02.114237 7 till.cc:12] wrote x", "I0108 09:15:02.114240 12 till.cc:30] read x")
  found = compared("{a}|{b}", "{b}|{a}|E0108 09:15:02.114250 12 till.cc:31] no total")
  expect found.findings.map(it => it.resource.passing) == ["x"] and found.first_error == 2
}
