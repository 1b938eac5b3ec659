import ../comparing/comparison { compare }
import ../comparing/helpers as comparing { Which }
import ../comparing/split { Split }
import ../reading/bounds { Bounds }
import ../reading/helpers { with_breaks }
import ../reading/line { Format }

test "a review that was saved before there were splits still loads" {
  review = json.decode<Review>(
    `{"verdicts":{"x":"suspect"},"notes":{"x":"Lock it."},"settings":{"format":{"thread_field":"","watched":["n"]},"pins":[{"passing":"a","failing":"b"}]}}`
  )

  expect (review.old_verdicts["x"], review.old_notes["x"]) == (Verdict.suspect, "Lock it.")
  expect review.settings.pins.size == 1 and review.settings.splits.is_empty()
}

test "a review that was saved before there were excerpts still loads, and is of the whole logs" {
  review = json.decode<Review>(
    `{"verdicts":{},"notes":{},"settings":{"format":{"thread_field":"[2]","watched":[]},"pins":[],"splits":[{"passing":4,"failing":7}]}}`
  )

  expect review.settings.splits == [Split.at_numbers(5, 8)]
  expect review.settings.format.thread_field == "[2]" and review.settings.bounds.is_empty()
}

test "a verdict and a note that were saved under a number sign still count, until they're changed" {
  (write, read) = ("[a] wrote order #17\n", "[b] read order #17\n")
  found = compare(write + read, read + write)
  id = found.findings[0].id
  saved_id =
    "order #17\norder #17\n[ <thread> ] read order # <id> \n[ <thread> ] wrote order # <id> "
  var review = Review {}
  (review.old_verdicts[saved_id], review.old_notes[saved_id]) = (:dismissed, "Fine.")
  expect review.as_of(found).verdict(id) == :dismissed
  review.old_verdicts[id] = :undecided
  expect review.as_of(found).verdict(id) == :undecided
  expect review.as_of(found).note(id) == "Fine."
}

fn judge(edit review: Review, found: Comparison, at: Int, verdict: Verdict, note: Str) {
  review.decide(found, [found.findings[at].id], it => (it.verdict, it.note) = (verdict, note))
}

// Each finding's verdict and note, in order of rank.
fn shown(review: Review, found: Comparison) -> List<(Verdict, Text)> {
  current = review.as_of(found)
  found.findings.map(it => (current.verdict(it.id), current.note(it.id)))
}

// Three tests, each with its own file and account. b's next lines differ only after a test's end,
// so which of its two swaps ranks higher depends on the excerpt.
fn suite(is_failing: Bool) -> Text {
  List
    .filled_by(3, n => {
      write = "[a] [w-x] wrote /d/f{n}.json account={n} by User(name=ann)\n"
      uses = ["read", "deleted"].map(verb => "[b] [w-y] {verb} /d/f{n}.json account={n}\n").join("")
      "[m] [w-z] START {n}\n{if is_failing { uses + write } else { write + uses }}[m] [w-z] END\n"
        + "[b] [w-y] ready\n".repeat(2)
        + "[b] [w-y] {if is_failing { "busy" } else { "idle" }}\n"
    })
    .join("")
}

// The person compares again with these settings, and may then judge a finding.
data Turn {
  has_account: Bool,
  has_user: Bool,
  has_field: Bool,
  start: Which?,
  has_stop: Bool,
  judged: (u8, Verdict)?,
}

type Turns = List<Turn> where it.size <= 6

fn Turn.settings(self) -> Settings {
  var watched = List<Text>()
  if @has_account { watched.push("account=") }
  if @has_user { watched.push("name=") }
  Settings {
    format: Format { thread_field: if @has_field { "[2]" } else { "" }, watched },
    bounds: Bounds {
      start: @start.map(n => "START {n}") else "",
      stop: if @has_stop { "END" } else { "" },
    },
  }
}

// Each resource has one stretch of swaps, so its name says which lines a finding is about.
test "however the logs are compared again, each finding has what was last decided of its lines" (
  turns: Turns,
) {
  var review = Review {}, decided = Map<Text, (Verdict, Text)>()
  for count, turn in turns {
    found = compare(suite(false), suite(true), turn.settings())
    names = found.findings.map(it => it.resource.passing)
    expect shown(review, found) == names.map(name => decided.get(name) else (Verdict.undecided, ""))
    (pick, verdict) = turn.judged else continue
    at = Int(pick) % names.size
    judge(edit review, found, at, verdict, "note {count}")
    decided[names[at]] = (verdict, "note {count}")
    expect shown(review, found) == names.map(name => decided.get(name) else (Verdict.undecided, ""))
  }
}

// Each two lines of the passing log swap.
fn swapped(passing: Str, watched: List<Text> = [], field: Str = "", start: Str = "") -> Comparison {
  lines = with_breaks(passing).lines()
  failing = lines.chunks(2).map(pair => "{pair[1]}\n{pair[0]}").join("\n")
  format = Format { thread_field: field, watched }
  compare(lines.join("\n"), failing, Settings { format, bounds: Bounds { start } })
}

const unjudged = (Verdict.undecided, "")

test "a finding that an added name renames keeps its verdict, and passes it to no other" {
  (thing, added): (Text, Text) =
    each(("balance for account 17", "balance"), ("user ann", "user"), ("order o-1", "o-1"))
  log = "[a] updated {thing}, tally 1|[b] read {thing}, tally 1"
  var review = Review {}
  judge(edit review, swapped(log), 0, :suspect, "n")
  renamed = swapped(log, [added, "tally"])
  at = renamed.findings.find_where(it => it.resource.passing == added) else panic("it's gone")
  expect shown(review, renamed)[at] == (:suspect, "n")
    and shown(review, renamed)[1 - at] == unjudged
}

test "findings that become one have all their notes, and their own again when they part" {
  log = "[a] wrote x n=1|[b] read x|[a] wrote x n=c1|[b] read x"
  (apart, joined) = (swapped(log), swapped(log, ["n="]))
  var review = Review {}
  judge(edit review, apart, 0, :dismissed, "one")
  judge(edit review, apart, 1, :suspect, "two")
  expect shown(review, joined) == [(:suspect, "one\ntwo")]
  review.keep_lines(joined)
  expect shown(review, apart) == [(:dismissed, "one"), (:suspect, "two")]
  judge(edit review, joined, 0, :undecided, "both")
  expect shown(review, apart) == [(:undecided, "both"), (:undecided, "both")]
}

test "a finding that becomes two passes on its verdict, and each can then be judged alone" {
  log = "[a] wrote x n=1|[b] read x|[a] wrote x n=c1|[b] read x"
  apart = swapped(log)
  var review = Review {}
  judge(edit review, swapped(log, ["n="]), 0, :suspect, "n")
  var expected: List<(Verdict, Text)> = [(:suspect, "n"), (:suspect, "n")]
  expect shown(review, apart) == expected
  at = each(0, 1)
  judge(edit review, apart, at, :dismissed, "")
  expected[at] = (:dismissed, "")
  expect shown(review, apart) == expected
}

test "the same statements have one verdict in any excerpt, which stays when they're read anew" {
  log = "[a] [x] wrote f|[b] [y] read f|[m] [z] TWO|[m] [z] TWO|[a] [x] wrote f|[b] [y] read f"
  first = compare(with_breaks(log), "[b] [y] read f\n[a] [x] wrote f")
  second = swapped(log, start: "TWO")
  var review = Review {}
  judge(edit review, first, 0, :dismissed, "one")
  expect shown(review, second) == [(:dismissed, "one")]
  review.keep_lines(second)
  expect shown(review, swapped(log, field: "[2]", start: "TWO")) == [(:dismissed, "one")]
  judge(edit review, second, 0, :suspect, "two")
  expect shown(review, first) == [(:suspect, "two")] and review.decisions.size == 1
}

test "a finding with thousands of places takes little room, and is kept like any other" {
  log = "[a] wrote x n=1|[b] read x|".repeat(3000).trim_suffix("|")
  var review = Review {}
  for note in ["n", "no", "not", "note"] { judge(edit review, swapped(log), 0, :suspect, note) }
  expect json.encode(review).size < 2000
  expect shown(review, swapped(log, ["n="])) == [(:suspect, "note")]
}

test "a verdict outlasts an added resource and then an excerpt that has none of its saved lines" {
  pair = "[a] wrote x n=1|[b] read x"
  log = "{pair}|".repeat(301) + "[m] LAST|[m] LAST|{pair}"
  var review = Review {}
  judge(edit review, swapped(log), 0, :dismissed, "n")
  expect shown(review, swapped(log, ["n="], start: "LAST")) == [(:dismissed, "n")]
}

// Two lines, with % for the verb, and the resource and the statement that were saved for them
// before there were decisions.
const read_anew: List<(Text, Text, Text)> = [
  ("[a] % x n=17|[b] % x n=17", "x", "[ <thread> ] % x n = <number> "),
  ("ts=0.5 thread=a % x|ts=0.7 thread=b % x", "x", "ts = <number> thread = <thread> % x "),
  ("ts=86400000 thread=a % x|ts=86400001 thread=b % x", "x", "ts = <id> thread = <thread> % x "),
  ("[io thread 1] % x|[io thread 2] % x", "x", "[ io thread <thread> ] % x "),
  ("[es[n1][io]] % x|[es[n2][io]] % x", "x", "[ <thread> ] [ io ] ] % x "),
  ("Thread-1 (run) - % x|Thread-2 (run) - % x", "x", "<thread> ( run ) - % x "),
  ("[a] % cart for user 7|[b] % cart for user 7", "cart", "[ <thread> ] % cart for user <number> "),
]

test "a verdict that was saved by its id alone is kept, though the lines are now read in another way" {
  (lines, resource, statement) = read_anew[each(0..read_anew.size)]
  log = with_breaks(lines).lines()
  passing = "{log[0].replace("%", "wrote")}|{log[1].replace("%", "read")}"
  id = json.encode(
    [resource, resource, statement.replace("%", "read"), statement.replace("%", "wrote")].join("\n")
  )
  var review = json.decode<Review>("\{\"verdicts\":\{{id}:\"suspect\"},\"notes\":\{{id}:\"n\"}}")
  for watched in [List<Text>(), ["n="]] {
    found = swapped(passing, watched)
    at = found.findings.find_where(it => it.resource.passing.starts_with(resource))
      else panic("it's gone")
    expect shown(review, found)[at] == (:suspect, "n")
  }

  expect shown(review, swapped(passing.replace(" read ", " slowly read "))) == [unjudged]
  found = swapped(passing)
  review.decide(found, [found.findings[0].id], it => it.note = "new")
  expect shown(json.decode<Review>(json.encode(review)), found) == [(:suspect, "new")]
}

test "a verdict doesn't pass to statements that are only like its own" {
  log = "thread=a slowly wrote x|thread=b read x|[m] TWO|[m] TWO|thread=a wrote x|thread=b read x"
  both = swapped(log)
  var review = Review {}
  judge(edit review, both, 0, :dismissed, "n")
  expect shown(review, both) == [(:dismissed, "n"), unjudged]
  expect shown(review, swapped(log, start: "TWO")) == [unjudged]
}

test "a verdict on a table stays when its line's object becomes a part of it" {
  found = swapped("[a] updated order 17 in table orders|[b] truncated table orders")
  id = "table orders\ntable orders\n[ <thread> ] truncated table orders \n"
    + "[ <thread> ] updated order <number> in table orders "
  review = Review {
    decisions: [
      Decision { id, resource: "table orders", swaps: [(1, 2)], verdict: :suspect, note: "n" },
    ],
  }

  expect shown(review, found) == [(:suspect, "n")]
}

test "a verdict stays when a level that was part of its threads' names no longer is" {
  found = swapped("[09:15:02 INF Thread 1] wrote x|[09:15:02 INF Thread 2] read x")
  id = "x\nx\n[ <time> <thread> ] read x \n[ <time> <thread> ] wrote x "
  review = Review {
    decisions: [Decision { id, resource: "x", swaps: [(1, 2)], verdict: :suspect, note: "n" }],
  }

  expect shown(review, found) == [(:suspect, "n")]
}
