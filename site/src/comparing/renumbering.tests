// Writes lines about things whose numbers change between the runs, and checks that each keeps one
// counterpart, and still races.
import ../reading/helpers as reading { with_breaks }
import ./comparison { Comparison, compare }
import ./helpers { Layout, Which, compared, laid_out, loggers, paired_resources, races }
import ./naming { Mentions, message, reported_pairs }

// Things whose numbers change between the runs. Those of one series are numbered together, as an
// account, its lock and its balance are.
table Numbered | series: Int | wordings: Str {
  account      | 0           | "account %|the account #%|account[%]|account id=%|account with id %"
  lock         | 0           | "lock on account %|exclusive lock on account #%|lock on account id=%"
  balance      | 0           | "balance of account %|the balance of the account #%"
  credit       | 0           | "credit for account %|the credit for the account #%"
  order        | 1           | "order '%'|order #%|order id=%|order order_id=%|order number %"
  queue        | 2           | "queue %|the queue #%|Queue %|queue %, then wrote queue %"
  connection   | 3           | "connection conn-%|the connection 'conn-%'"
  file         | 4           | "/data/%/out.txt|output to /data/%/out.txt"
  order_row    | 5           | "row % in table orders|row % of the orders table"
  user_row     | 6           | "row % in table users|row #% of users"
  cache_entry  | 7           | "key % from cache pages|key % in the pages cache"
  shard        | 8           | "row 7 in table %|row 7 of the table #%"
  record       | 9           | "Cart(id=%)|Cart\{id=%, paid=true}|Cart %"
  rooted       | 10          | "/%/out.txt|output to /%/out.txt"
  nested       | 11          | "/tiles/17/%/a.png|output to '/tiles/17/%/a.png'"
  daily        | 12          | "/backup/%/out.txt|output to /backup/%/out.txt"
  dated_file   | 13          | "%.csv|the file '%.csv'"
  report       | 14          | "report %|the report '%'|report[%]|report id=%"
  dated_key    | 15          | "table sales key %|key=% table=sales"
  tagged       | 16          | "key user:\{%}:name|key=user:\{%}:name"
  named        | 17          | "User(name=%)|User\{key='%', age=3}"
  temporary    | 18          | "/tmp/%/out.txt|output to '/tmp/%/out.txt'"
  filed        | 19          | "table t-%|rows to table t-%|rows from the t-% table"
}

const series_count = 20

const temporary_names = [
  "tmpabcxyz", "tmpk3jx9a", "tmp_qwerty", ".tmpXqZwRt", "tmp.PqRsTuVwXy", "tmp.4821937465",
]

const people = ["ann", "bob", "cy", "di", "u17", "Ann"]

// Every series has the same short numbers. A long one is one identifier wherever it stands, so each
// series has its own. The last looks like the seconds since 1970. A dated series has its own month.
fn number(series: Int, pick: Int) -> Text {
  numbers = [17, 42, 999, 1000 + series, 88_410_000 + series, 1_799_399_700 + series]
  match series {
    12..=15 => "2027-0{series - 11}-0{pick % 6 + 1}"
    17 => "{people[pick % 6]}"
    18 => "{temporary_names[pick % 6]}"
    else => "{numbers[pick % 6]}"
  }
}

// What one line is about, and its number in each run.
data Subject { kind: Numbered, passing: Text, failing: Text }

// The lines of both logs, in the passing log's order.
fn renumbered(layout: Layout, subjects: [Subject], mentions: Mentions) -> List<(Text, Text)> {
  List.filled_by(subjects.size, at => {
    (subject, mention) = (subjects[at], mentions[at].1)
    (
      laid_out(layout, at, loggers[at], message(subject.kind.wordings, subject.passing, mention)),
      laid_out(layout, at, loggers[at], message(subject.kind.wordings, subject.failing, mention)),
    )
  })
}

fn compare_reversed(lines: [(Text, Text)]) -> Comparison {
  compare(lines.map(it => it.0).join("\n"), lines.reversed().map(it => it.1).join("\n"))
}

// A shift moves a series along its numbers, so some trade places and some grow longer or shorter.
test "two lines about one thing still race when its number has changed between the runs" (
  layout: Layout,
  one: Numbered,
  other: Numbered,
  mentions: Mentions,
  start: u8,
  shifts: [u8; series_count],
) {
  subjects = mentions.map(((is_other, it)) => {
    kind = if is_other { other } else { one }
    pick = Int(start) + it.which
    Subject {
      kind,
      passing: number(kind.series, pick),
      failing: number(kind.series, pick + shifts[kind.series]),
    }
  })

  lines = renumbered(layout, subjects, mentions)
  found = compare_reversed(lines)
  reported = reported_pairs(found)
  for j in 0..lines.size {
    expect (lines[j], found.alignment.in_failing[j]) == (lines[j], some(lines.size - 1 - j))
    for i in 0..j {
      expect (lines[i], lines[j], reported.has((i, j)))
        == (lines[i], lines[j], subjects[i] == subjects[j])
    }
  }

  // A number that's part of a name isn't a value that changed.
  expect found.findings.all(finding => not finding.best().clues.has(:value_changed))
}

// Each line's number changes in its own way, so one thing may become two, or two become one.
test "however the numbers change, a thing in one log never stands for two in the other" (
  layout: Layout,
  one: Numbered,
  other: Numbered,
  mentions: Mentions,
  start: u8,
  picks: [Which; 8],
) {
  subjects = List.filled_by(mentions.size, at => {
    kind = if mentions[at].0 { other } else { one }
    Subject {
      kind,
      passing: number(kind.series, Int(start) + mentions[at].1.which),
      failing: number(kind.series, Int(start) + picks[at]),
    }
  })

  lines = renumbered(layout, subjects, mentions)
  found = compare_reversed(lines)
  reported = reported_pairs(found)
  is_aligned = found.alignment.in_failing.map(counterpart => counterpart is not none)
  expect is_aligned.has(true) or lines.is_empty()
  for j in 0..lines.size {
    for i in 0..j {
      (a, b) = (subjects[i], subjects[j])
      are_aligned = is_aligned[i] and is_aligned[j]
      if are_aligned and a.kind.series == b.kind.series {
        expect (lines[i], lines[j], a.passing == b.passing)
          == (lines[i], lines[j], a.failing == b.failing)
      }

      expect (lines[i], lines[j], reported.has((i, j)))
        == (lines[i], lines[j], are_aligned and a == b)
    }
  }
}

test "an account and an order with the same id each get their own counterpart" {
  expect paired_resources(
    "[a] wrote account id=17|[b] read account id=17|[c] wrote order id=17|[d] read order id=17",
    "[b] read account id=58|[a] wrote account id=58|[d] read order id=59|[c] wrote order id=59",
  ) == ["account 17 is account 58", "order 17 is order 59"]
}

test "an account that's written in two ways has only one counterpart" {
  expect paired_resources(
    "[a] wrote account 17|[b] read account 17|[c] wrote account id=17|[d] read account id=17",
    "[b] read account 58|[a] wrote account 58|[d] read account id=59|[c] wrote account id=59",
  ) == ["account 17 is account 58"]
}

test "rows with one number in two tables each get their own counterpart" {
  expect paired_resources(
    "[a] wrote row 17 of orders|[b] read row 17 of orders"
      + "|[c] wrote row 17 of users|[d] read row 17 of users",
    "[b] read row 58 of orders|[a] wrote row 58 of orders"
      + "|[d] read row 59 of users|[c] wrote row 59 of users",
  ) == ["table orders row 17 is table orders row 58", "table users row 17 is table users row 59"]
}

test "every number in a resource's name is paired, so it can't stand for two" {
  name = each("row 7 in table %", "order 179939970%")
  swap = "[b] read {name}|[a] wrote {name}|"
  found = compare(
    "[a] wrote {name}\n[b] read {name}\n".replace("%", "1").repeat(2),
    with_breaks(swap.replace("%", "2") + swap.replace("%", "3")),
  )
  expect found.findings.size == 1 and found.alignment.in_failing.count(it => it is none) == 2
}

test "a resource's number isn't a changed value where the line names it a second time" {
  (a, b) = ("[a] read account %, then wrote account %\n", "[b] read account %\n")
  found = compare((a + b).replace("%", "17"), (b + a).replace("%", "58"))
  expect found.findings.map(it => it.best().clues.has(:value_changed)) == [false]
}

test "a path with a date in it stands for only one path, and isn't mixed up with another day's" {
  (early, late) = ("/backup/2027-01-08/f", "/backup/2027-01-09/f")
  expect paired_resources(
    "[a] wrote {early}|[a] wrote {late}|[b] read {late}",
    "[b] read {late}|[a] wrote {late}",
  ) == ["{late} is {late}"]
  expect paired_resources(
    "[a] wrote {early}|[b] read {early}|".repeat(2),
    "[b] read {early}|[a] wrote {early}|[b] read {late}|[a] wrote {late}",
  ) == ["{early} is {early}"]
}

test "two equal numbers in one path may change differently" {
  expect paired_resources("[a] wrote /t/1/1|[b] read /t/1/1", "[b] read /t/2/1|[a] wrote /t/2/1")
    == ["/t/1/1 is /t/2/1"]
}

test "a temporary folder is paired though its name has no digit" {
  other = each("tmpk3jx9a", "tmpqwertyu")
  expect paired_resources(
    "[a] wrote /tmp/tmpabcxyz/s.json|[b] read /tmp/tmpabcxyz/s.json",
    "[b] read /tmp/{other}/s.json|[a] wrote /tmp/{other}/s.json",
  ) == ["/tmp/tmpabcxyz/s.json is /tmp/{other}/s.json"]
  (a, b) = ("[a] wrote /tmp/tmpabcxyz/s.json", "[b] read /tmp/{other}/s.json")
  expect paired_resources("{a}|{b}", "{b}|{a}") == []
}

test "a date is part of the name before it, and is paired" {
  expect races("wrote report 2027-01-08", "wrote report 2027-01-09") == []
  found = compared(
    "[a] wrote report 2027-01-08|[b] read report 2027-01-08",
    "[b] read report 2027-01-09|[a] wrote report 2027-01-09",
  )
  expect found.findings.map(it => (it.resource.passing, it.resource.failing))
    == [("report 2027-01-08", "report 2027-01-09")]
  expect found.alignment.pairing.pairs("2027-01-08", "2027-01-09")
}
