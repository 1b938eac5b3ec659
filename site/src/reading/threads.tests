import ./tokens { tokenize }

fn thread_of(line: Str, field: Str = "") -> Text? {
  found = tokenize(line)
  span = try find_thread(found, field)
  "{line[found[span.from].start..found[span.to - 1].end()]}"
}

test "the usual formats name their thread" {
  expect thread_of("09:15:02.114 [pool-1-thread-2] INFO shop.Till - open") == "pool-1-thread-2"
  expect thread_of("[2027-01-08 09:15:02] [INFO] [Test worker] open") == "Test worker"
  expect thread_of("2027-01-08 09:15:02.114  INFO 4211 --- [   main] shop.Till : open") == "main"
  expect thread_of("09:15:02 INFO com.shop.Till [exec-4] open") == "exec-4"
  expect thread_of("2027-01-08 09:15:02,114 - DEBUG - Thread-3 - open") == "Thread-3"
  expect thread_of("09:15:02 (MainThread) open") == "MainThread"
  expect thread_of("T2: read counter") == "T2"
  expect thread_of("[  12.345678] [pid=7] [tid=12] open") == "12"
  expect thread_of("time=09:15:02 level=info goroutine=18 msg=open") == "18"
  expect thread_of(`{"msg": "got [a]", "thread": "Test worker"}`) == "Test worker"
  expect thread_of("01-08 09:15:02.114  4211  4250 I Till: open") == "4250"
  expect thread_of("I0108 09:15:02.114237 4250 till.cc:12] open") == "4250"
}

test "a capital letter may be a level, but a small one names a thread" {
  expect thread_of("[D] [main] open") == "main" and thread_of("[d] open") == "d"
}

test "a thread that the message mentions isn't the one that wrote it" {
  expect thread_of("09:15:02 [main] started thread=worker-1") == "main"
}

test "brackets and numbers in a message don't name a thread" {
  expect thread_of("09:15:02 INFO loaded the list [apples]") is none
  expect thread_of("09:15:02 INFO 5 items [a, b]") is none
  expect thread_of("    at shop.Till.open(Till.java:12) ~[shop.jar]") is none
  expect thread_of("09:15:02 main.go:12 open") is none
  expect thread_of("[] thread=") is none
}

test "a field of the person's choice overrides the usual formats" {
  expect thread_of("09:15:02 [shop] Actor=till-2 open", field: "actor") == "till-2"
  expect thread_of("09:15:02 [shop] open", field: "actor") is none
}

test "a bracket that has no partner isn't counted, and there's no pair 0" {
  expect thread_of("] [ [shop] [main] open", field: "[2]") == "main"
  expect thread_of("[shop] open", field: "[0]") is none
}

// Each layout has the thread 4250, and % for the message.
const layouts: List<Text> = [
  "09:15:02 [4250] INFO shop.Till - %",
  "09:15:02 INFO com.shop.Till [4250] %",
  "09:15:02 INFO goroutine 4250 %",
  `thread=4250 msg="%"`,
  `time=09:15:02 msg="%" goroutine=4250`,
  `msg="said \"hi\", %" tid=4250`,
  `{"tid": 4250, "msg": "%"}`,
  `{"level":"info","msg":"%","thread":"4250"}`,
  "01-08 09:15:02.114  4211  4250 I Till: %",
]

test "a line has the same thread whatever its message says about others" {
  layout = layouts[each(0..layouts.size)]
  for start in ["started", "waiting for", "main joined [a] and"] {
    for mention in ["thread 5", "goroutine 12", "thread=w-2", "tid: 7", "Thread-3", "(worker-1)"] {
      line = layout.replace("%", "{start} {mention}")
      expect (line, thread_of(line)) == (line, "4250")
    }
  }
}

test "a message's words lose to a later field, but count where there's nothing else" {
  expect thread_of("09:15:02 INFO joined goroutine 12 goroutine=7") == "7"
  expect thread_of("09:15:02 INFO Till [main] started thread 5") == "main"
  expect thread_of("I0108 09:15:02.114237 4250 worker2.cc:12] started thread 5") == "4250"
  expect thread_of(`msg="worker 3 is done" worker=2`, field: "worker") == "2"
  expect thread_of(`level=info msg="thread 5 wrote x"`) == "5"
  expect thread_of("09:15:02 INFO 4211 Till: thread 5 wrote x") == "5"
}

// Kubernetes writes as glog does, but with the process's number.
test "a field outweighs the number in a glog line" {
  expect thread_of("I0108 09:15:02.114237 4211 till.go:12] open goroutine=7") == "7"
}
