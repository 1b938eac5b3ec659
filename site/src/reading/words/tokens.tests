import ../helpers { event }

fn of_kind(line: Str, kind: Kind) -> List<Text> {
  tokenize(line).filter(token => token.kind == kind).map(token => "{token.text}")
}

test "the usual ways to write a time are each one token" {
  stamps = [
    "2027-01-08T09:15:02.114Z", "2027-01-08 09:15:02,114", "2027-01-08T09:15:02+01:00",
    "2027/01/08 09:15:02", "08/Jan/2027:09:15:02 +0000", "Jan  8 09:15:02", "Fri Jan 18 09:15:02",
    "01-08 09:15:02.114", "09:15:02.114237", "9:15:02", "2027-01-08", "1799399702.114",
    "1799399702114", "12ms", "1.5 s", "40µs", "1m30s", "9:15:02 PM EST",
  ]
  for stamp in stamps { expect of_kind("at [{stamp}] done", :time) == [stamp] }
}

test "glog's level is kept apart from its date" {
  expect tokenize("E0108 09:15:02.114 oops").map(token => token.text)
    == ["E", "0108 09:15:02.114", "oops"]
}

test "what only resembles a time isn't masked" {
  expect of_kind("May 12 people, 10-20 items, 5 sheep, port 80:80, 12msg, 1m2", :time) == []
  expect of_kind("09:15:02 ESTABLISHED, 09:15:02 PM2", :time) == ["09:15:02", "09:15:02"]
}

test "generated names are identifiers, and amounts are numbers" {
  line = "order-81 0x7f3a 550e8400-e29b-41d4-a716-446655440000 cafebabe 123456789 left=-1 2.5 64KB"
  expect of_kind(line, :identifier)
    == ["order-81", "0x7f3a", "550e8400-e29b-41d4-a716-446655440000", "cafebabe", "123456789"]
  expect of_kind(line, :number) == ["-1", "2.5", "64KB"]
  expect of_kind(line, :word) == ["left"]
}

test "a terminal's colors are skipped" {
  expect tokenize("\u{1b}[1;31mERROR\u{1b}[0m café").map(token => token.text) == ["ERROR", "café"]
}

test "only the start of a very long line is read, and no name is cut in two" {
  line = "{"x ".repeat(997)}/tmp/report {"y ".repeat(100_000)}"
  expect tokenize(line).size == 997
}

test "tokens are parts of their line, in order" (line: Text) {
  var at = 0
  for token in tokenize(line) {
    expect at <= token.start < token.end()
    expect line[token.start..token.end()] == token.text
    at = token.end()
  }
}

const random_characters = ["x", "Q", "a", "7", "_", "s", "é"]

type RandomPart = List<u8> where it.size <= 10

// Where a piece of a path may stand, with % for the piece.
const piece_settings: List<Text> = [
  "wrote /tmp/%/a.txt", "created /tmp/%.", "wrote C:\\Temp\\%\\a.txt", "wrote %/a.txt",
  "cwd='/var/%' ok", "at /tmp/%/till.py:12", "msg=\"made /tmp/%\\\" again\"",
]

test "a piece of a path is one identifier if it has tmp and six more characters, whichever they are" (
  drawn: RandomPart,
) {
  (start, counted) = each(("tmp", 0), (".tmp", 0), ("tmp.", 1), ("tmp-", 1))
  rest = drawn.map(pick => random_characters[Int(pick) % random_characters.size]).join("")
  piece = "{start}{rest}"
  for setting in piece_settings {
    found = event("[a] {setting.replace("%", piece)}")
    if counted + drawn.size >= 6 {
      usual = event("[a] {setting.replace("%", "tmpk3jx9a")}")
      expect (found.text, found.identifiers, found.shape) == (found.text, [piece], usual.shape)
    } else if not piece.has('7') {
      expect (found.text, found.identifiers) == (found.text, [])
    }
  }
}

test "no other word is an identifier for having tmp in it" {
  for rest in [
    "tmpabcxyz", "/a/mytmpabcxyz/b", "/a/b.tmpabcxyz/c", "\\\"tmpabcxyz\\\"", "/a/TMPABCXYZ",
  ] {
    expect (rest, event("[a] made {rest}").identifiers) == (rest, [])
  }
}
