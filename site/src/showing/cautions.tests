import ./helpers { studied }

test "a sound comparison has no cautions" {
  expect cautions(studied("[a] write x|[b] read x", "[b] read x|[a] write x")) == []
}

test "logs with no threads, or with little in common, are pointed out" {
  expect cautions(studied("[a] one|[a] two", "three|four")) == [
    "No threads were found in the failing log. Open it again, and name its thread field.",
    "Less than a quarter of the lines could be aligned. Are both logs of the same test?",
  ]
}

// Each of 400 threads overtakes all those before it, which makes 79,800 crossings.
test "a search that was cut short is pointed out" {
  set_time_limit(120s)
  lines = List.filled_by(400, n => "[t{n}] write x")
  expect cautions(studied(lines.join("|"), lines.reversed().join("|")))
    == ["There are too many swaps on x to examine them all. The later ones were skipped."]
}
