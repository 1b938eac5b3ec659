import ../../comparing/clues { Clue }
import ../../comparing/helpers as comparing { compared, races, ranking }
import ../helpers { event }
import ../log { Event }

// How one line starts in two runs, with % for its thread.
const line_starts: List<(Text, Text)> = [
  ("2027-01-08 9:15:02 AM [%]", "2027-01-08 12:42:37 PM [%]"),
  ("Jan 8, 2027 9:15:02 AM [%]", "Feb 18, 2028 4:42:37 PM [%]"),
  ("1/8/2027 9:15:02 AM [%]", "12/18/2028 4:42:37 PM [%]"),
  ("08-Jan-2027 09:15:02.114 INFO [%]", "09-Feb-2027 16:42:37.003 INFO [%]"),
  ("Fri, 08 Jan 2027 09:15:02 GMT [%]", "Sat, 09 Jan 2027 16:42:37 GMT [%]"),
  ("Fri Jan 08 09:15:02 CET 2027 [%]", "Sun Jul 09 16:42:37 CEST 2028 [%]"),
  ("20270108T091502Z [%]", "20270109T164237.003Z [%]"),
  ("08.01.2027 09:15:02 [%]", "09.02.2028 16:42:37 [%]"),
  ("27/01/08 09:15:02:114 INFO [%]", "28/02/09 16:42:37:003 INFO [%]"),
  ("09:15:02.114  INFO 4211 --- [%]", "16:42:37.003  INFO 99 --- [%]"),
  ("01-08 09:15:02.114  4211  % I Till:", "02-09 16:42:37.003  9934  % I Till:"),
  ("[   12.345678] [%]", "[ 9007.000113] [%]"),
  ("114 [%] INFO", "20871 [%] INFO"),
  ("ts=0.114 thread=%", "ts=20.871 thread=%"),
  ("[%] after 59.5s", "[%] after 1h2m3.5s"),
]

test "a line is read the same in two runs that differ only in their clocks and processes" {
  (passing, failing) = line_starts[each(0..line_starts.size)]
  for message in ["wrote x = 5", "5 left of order-81"] {
    a = event("{passing.replace("%", "4250")} {message}")
    b = event("{failing.replace("%", "4250")} {message}")
    expect (passing, a.thread, a.values) == (passing, "4250", ["5"])
    expect (a.thread, a.shape, a.identifiers, a.values)
      == (b.thread, b.shape, b.identifiers, b.values)
  }
}

data Instant { day: u16, hour: u8, minute: u8, second: u8 }

// `form` has % for the year, the month and so on, in order.
fn Instant.written(self, form: Str) -> Text {
  date = time.Date.from_day_number(@day)
  parts: List<Int> = [date.year, date.month, date.day, @hour % 24, @minute % 60, @second % 60]
  var text = ""
  for at, piece in form.split('%').list() {
    text.add(if at == 0 { "{piece}" } else { "{parts[at - 1].zero_pad(2)}{piece}" })
  }

  text
}

const compact_forms: List<Text> = ["%%%%%%", "%-%-%_%-%-%", "%%%%%%.114", "%%%%%%Z"]

// Everything that's read from a line, apart from its text.
fn reading(line: Str) -> Event { Event { ..event(line), text: "" } }

test "a line is read the same whether or not its time has punctuation" (instant: Instant) {
  settings = [
    "% [a] INFO app.db - wrote x",
    "[%] [a] wrote x = 5",
    "% INFO com.shop.Till [a] wrote x",
    "when=% thread=a wrote x",
    `{"at":"%","thread":"a","msg":"wrote x"}`,
    "[% thread 1] wrote x",
    "[a] wrote x, updated at %",
    "[a] wrote x at %.",
    "% 4250 wrote x",
  ]
  for setting in settings {
    usual = reading(setting.replace("%", instant.written("%-%-%T%:%:%")))
    for form in compact_forms {
      line = setting.replace("%", instant.written(form))
      expect (line, reading(line)) == (line, usual)
    }
  }
}

test "a time without punctuation is paired in a resource's name, or as an id's value" (
  instant: Instant,
) {
  for form in compact_forms {
    stamp = instant.written(form)
    for name in ["order %", "/d/%/a", "/d/%.tar", "/stock?ts=%", "key %"] {
      found = event("[a] wrote {name.replace("%", stamp)}")
      expect found.touches[0].resource == name.replace("%", stamp) and found.identifiers == [stamp]
    }

    expect event("[a] paid order_id={stamp}").identifiers == [stamp]
  }
}

test "fourteen digits that spell no date and time are an identifier" {
  digits = each(
    "20271308091502",
    "20270231091502",
    "20270108241502",
    "20270108096002",
    "20270108091561",
    "88410108091502",
    "202701080915021",
    "20270108091502-7",
  )
  expect event("[a] paid {digits}").identifiers == [digits]
}

test "any number in a time's field is masked" (number: u64, shift: u8, fraction: u16) {
  whole = number >> (shift % 64)
  for field in ["ts=%", "time: %", `"timestamp":"%"`, `"@timestamp": %,`, "TS=%", "uptime=%"] {
    usual = reading("{field.replace("%", "5")} thread=a wrote x")
    expect usual.values.is_empty() and usual.identifiers.is_empty()
    for value in ["{whole}", "-{whole}", "{whole}.{fraction}", "1.{fraction}e+09", "1799399702"] {
      line = "{field.replace("%", value)} thread=a wrote x"
      expect (line, reading(line)) == (line, usual)
    }
  }
}

test "a number that starts a message is still a value, though the thread comes later" {
  expect event("09:15:02 INFO 5 seats left thread=main").values == ["5"]
  expect event("count=5 thread=main").values == ["5"]
}

// The clues of each finding, when a write and a read swap and each run's lines start as given.
fn clues_under(passing_start: Str, failing_start: Str) -> List<List<Clue>> {
  ranking(
    "{passing_start} [a] wrote x|{passing_start} [b] read x",
    "{failing_start} [b] read x|{failing_start} [a] wrote x",
  ).map(it => it.1)
}

test "a run in the morning is compared with one in the afternoon" {
  expect clues_under("2027-01-08 9:15:02 AM", "2027-01-08 4:42:37 PM") == [[:read_write]]
  expect clues_under("08-Jan-2027 09:15:02.114", "09-Jan-2027 16:42:37.003") == [[:read_write]]
}

test "a process's number or an uptime isn't a value that changed" {
  expect clues_under("09:15:02 INFO 4211 ---", "16:42:37 INFO 9934 ---") == [[:read_write]]
  expect clues_under("[   12.345678]", "[  907.000113]") == [[:read_write]]
}

test "a timestamp without punctuation is masked like any other" {
  times: List<Text> = each(
    ["20270108091502", "20270108101700", "20270108101701"],
    ["2027-01-08_09-15-02", "2027-01-08_10-17-00", "2027-01-08_10-17-01"],
    ["86400000", "86500000", "86500001"],
  )
  starts: List<Text> = if times[0].size == 8 {
    ["ts=% thread=@"]
  } else {
    ["ts=% thread=@", "% [@]"]
  }

  for start in starts {
    a = times.map(time => "{start.replace("%", time).replace("@", "a")} wrote /d/x.json")
    b = times.map(time => "{start.replace("%", time).replace("@", "b")} read /d/x.json")
    found = compared("{a[0]}|{b[0]}", "{b[1]}|{a[2]}")
    expect found.findings.map(it => (it.resource.passing, it.score())) == [("/d/x.json", 40)]
    expect found.alignment.passing.identifiers().keys() == ["a", "b"]
    expect found.alignment.failing.identifiers().keys() == ["b", "a"]
  }
}

test "such a timestamp still tells two resources apart" {
  expect races("wrote /d/b-20270108091502.tar", "read /d/b-20270108091503.tar") == []
  expect races("updated order 20270108091502", "read order 20270108091503") == []
}
