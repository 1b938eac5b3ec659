import ./helpers { studied }

test "a sound comparison has no cautions" {
  expect cautions(studied("[a] write x|[b] read x", "[b] read x|[a] write x")) == []
}

test "logs with no threads, or with little in common, are pointed out" {
  expect cautions(studied("[a] one|[a] two", "three|four")) == [
    "Only one thread, a, was found in the passing log, and a race takes two. If that's wrong, "
      + "open the log again and fill in the Thread field.",
    "No threads were found in the failing log. Open it again, and name its thread field.",
    "Less than a quarter of the lines could be aligned. Are both logs of the same test?",
  ]
}

test "one thread is pointed out in just the log that has one, and unsigned lines aren't a second" {
  found = cautions(studied("[a] one|[b] two", "starting|[a] one"))
  expect found.map(it => it.cut_text(", and").0)
    == ["Only one thread, a, was found in the failing log"]
}

// Each of 400 threads overtakes all those before it, which makes 79,800 crossings.
test "a search that was cut short is pointed out" {
  set_time_limit(120s)
  lines = List.filled_by(400, n => "[t{n}] write x")
  expect cautions(studied(lines.join("|"), lines.reversed().join("|")))
    == ["There are too many swaps on x to examine them all. The later ones were skipped."]
}

test "Python's threads are found after a logger's name, so their race has no warning" {
  header = each("- shop - % - INFO -", "- shop - INFO - % -", "INFO shop %")
  layout = "2027-01-08 09:15:02,114 {header}"
  a = "{layout.replace("%", "MainThread")} wrote /d/x.json for Thread-1\n"
  b = "{layout.replace("%", "Thread-1")} read /d/x.json\n"
  study = studied(a + b, b + a)
  expect study.comparison.alignment.passing.threads().keys() == ["MainThread", "Thread-1"]
  expect study.comparison.findings.map(it => it.resource.passing) == ["/d/x.json"]
  expect cautions(study) == []
}

test "a thread that logs at two levels is one thread, so it has a warning and no race" {
  (one, other) = each(("INF", "DBG"), ("FINE", "FINER"))
  a = "[09:15:02 {one} Thread 1] wrote /d/x.json"
  b = "[09:15:02 {other} Thread 1] read /d/x.json"
  study = studied("{a}|{b}", "{b}|{a}")
  expect study.comparison.findings.map(it => it.resource.passing) == []
  expect cautions(study).map(it => it.cut_text(", and").0) == [
    "Only one thread, thread 1, was found in the passing log",
    "Only one thread, thread 1, was found in the failing log",
  ]
}
