import ./helpers { with_breaks }

const suite = "END zero|a START one|x|b END one.|START two|y|END two|START one|z"

fn cut(start: Str, stop: Str) -> Text? {
  lines = with_breaks(suite).lines()
  excerpt = try Bounds { start, stop }.excerpt_of(lines)
  lines[excerpt.from..excerpt.to].join("|") + if excerpt.lacks_stop { " and no stop" } else { "" }
}

test "an excerpt runs from the first Start text to the next Stop text, and has both lines" {
  expect cut("START one", "END") == "a START one|x|b END one."
  expect cut("START two", "END") == "START two|y|END two"
}

test "an empty field stands for the top or the end" {
  expect cut("", "") == suite
  expect cut("", "END one") == "END zero|a START one|x|b END one."
  expect cut("END two", "") == "END two|START one|z"
  expect Bounds { stop: "END" }.excerpt_of([]) == Excerpt { from: 0, to: 0, lacks_stop: true }
}

test "an excerpt never stops at its own first line, or before it" {
  expect cut("START", "START") == "a START one|x|b END one.|START two"
  expect cut("", "END") == "END zero|a START one|x|b END one."
  expect cut("END two", "END") == "END two|START one|z and no stop"
}

test "the texts are plain, and their capitals count" {
  expect cut("start one", "") is none and cut("START.one", "") is none
  expect cut("END two", "Z") == "END two|START one|z and no stop"
}
