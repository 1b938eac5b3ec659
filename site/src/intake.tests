test "a log is refused only past a limit" {
  expect problem_with("a\n".repeat(100_000)) is none
  expect problem_with("a\n".repeat(100_001)) == :too_long
  expect problem_with("a".repeat(20_000_001)) == :too_large
  expect problem_with(" \n") == :empty
  expect problem_with(text_of([0xff, 0xfe, 'a', 0, 'b', 0])) == :not_text
}

test "a byte order mark is dropped, and a stray byte doesn't spoil the log" {
  expect text_of([0xef, 0xbb, 0xbf, 'a', 0xff, 'b']) == "a\u{fffd}b"
}

test "the preview names each thread once" {
  expect first_threads("[a] x\nplain\n[b] y\n[a] z", "") == ["a", "b"]
}

test "an excerpt's threads are found however far down it starts" {
  text = "[a] x\n".repeat(10_000) + "[b] GO\n[c] STOP\n[d] y"
  expect glance_at(text, "", Bounds { start: "GO", stop: "STOP" })
    == Glance { excerpt: Excerpt { from: 10_000, to: 10_002 }, threads: ["b", "c"] }
}
