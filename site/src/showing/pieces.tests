test "each part of a line gets its style, and only a number that differs is marked" {
  pieces = pieces_of("09:15:02 [w-1] read /tmp/a1 for job-7 n=1 m=2", Format {}, ["1", "3"])
  expect pieces.filter(it => it.style != :plain).map(it => "{it.style.name} {it.text}")
    == ["time 09:15:02", "thread w-1", "resource /tmp/a1", "identifier job-7", "changed 2"]
}

test "the pieces add up to the line" (text: Text) {
  for line in [text, "[main] {text}"] {
    expect pieces_of(line, Format {}).map(piece => piece.text).join("") == line
  }
}
