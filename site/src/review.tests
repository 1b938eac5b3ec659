import ./comparing/comparison { Comparison, compare }
import ./comparing/split { Split }
import ./reading/bounds { Bounds }
import ./reading/line { Format }

fn twelve_findings() -> List<Finding> {
  passing = List.filled_by(12, n => "[a] write /f{n}\n[b] read /f{n}\n").join("")
  failing = List.filled_by(12, n => "[b] read /f{n}\n[a] write /f{n}\n").join("")
  compare(passing, failing).findings
}

test "the short list is the top ten that aren't dismissed, until there are suspects" {
  findings = twelve_findings()
  var review = Review {}
  review.verdicts[findings[1].id] = :dismissed
  expect short_list(findings, review) == [0, 2, 3, 4, 5, 6, 7, 8, 9, 10]
  review.verdicts[findings[11].id] = :suspect
  review.verdicts[findings[4].id] = :suspect
  expect short_list(findings, review) == [4, 11]
}

test "a verdict on a finding that has gone counts for nothing" {
  var review = Review {}
  review.verdicts["gone"] = :suspect
  expect short_list(twelve_findings(), review).size == 10
}

test "a review that was saved before there were splits still loads" {
  review = json.decode<Review>(
    `{"verdicts":{"x":"suspect"},"notes":{"x":"Lock it."},"settings":{"format":{"thread_field":"","watched":["n"]},"pins":[{"passing":"a","failing":"b"}]}}`
  )

  expect (review.verdict("x"), review.note("x")) == (Verdict.suspect, "Lock it.")
  expect review.settings.pins.size == 1 and review.settings.splits.is_empty()
}

test "a review that was saved before there were excerpts still loads, and is of the whole logs" {
  review = json.decode<Review>(
    `{"verdicts":{},"notes":{},"settings":{"format":{"thread_field":"[2]","watched":[]},"pins":[],"splits":[{"passing":4,"failing":7}]}}`
  )

  expect review.settings.splits == [Split { passing: 4, failing: 7 }]
  expect review.settings.format.thread_field == "[2]" and review.settings.bounds.is_empty()
}

test "a verdict and a note that were saved under a number sign still count, until they're changed" {
  (write, read) = ("[a] wrote order #17\n", "[b] read order #17\n")
  id = compare(write + read, read + write).findings[0].id
  saved_id =
    "order #17\norder #17\n[ <thread> ] read order # <id> \n[ <thread> ] wrote order # <id> "
  var review = Review {}
  (review.verdicts[saved_id], review.notes[saved_id]) = (:dismissed, "Fine.")
  expect review.with_current_ids().verdict(id) == :dismissed
  review.verdicts[id] = :undecided
  expect review.with_current_ids().verdict(id) == :undecided
  expect review.with_current_ids().note(id) == "Fine."
}

fn judge(edit review: Review, found: Comparison, at: Int, verdict: Verdict, note: Str) {
  (review.verdicts[found.findings[at].id], review.notes[found.findings[at].id]) = (verdict, note)
}

// Each finding's verdict and note, in order of rank.
fn shown(review: Review, found: Comparison) -> List<(Verdict, Text)> {
  current = review.with_current_ids()
  found.findings.map(it => (current.verdict(it.id), current.note(it.id)))
}

// Three tests, each with its own file and account. b's next lines differ only after a test's end,
// so which of its two swaps ranks higher depends on the excerpt.
fn suite(is_failing: Bool) -> Text {
  List
    .filled_by(3, n => {
      write = "[a] [w-x] wrote /d/f{n}.json account={n} by User(name=ann)\n"
      uses = ["read", "deleted"].map(verb => "[b] [w-y] {verb} /d/f{n}.json account={n}\n").join("")
      "[m] [w-z] START {n}\n{if is_failing { uses + write } else { write + uses }}[m] [w-z] END\n"
        + "[b] [w-y] ready\n".repeat(2)
        + "[b] [w-y] {if is_failing { "busy" } else { "idle" }}\n"
    })
    .join("")
}

type Which = Int where 0 <= it <= 2

// The person compares again with these settings, and may then judge a finding.
data Turn {
  has_account: Bool,
  has_user: Bool,
  has_field: Bool,
  start: Which?,
  has_stop: Bool,
  judged: (u8, Verdict)?,
}

type Turns = List<Turn> where it.size <= 6

fn Turn.settings(self) -> Settings {
  var watched = List<Text>()
  if @has_account { watched.push("account=") }
  if @has_user { watched.push("name=") }
  Settings {
    format: Format { thread_field: if @has_field { "[2]" } else { "" }, watched },
    bounds: Bounds {
      start: @start.map(n => "START {n}") else "",
      stop: if @has_stop { "END" } else { "" },
    },
  }
}

// Each resource has one stretch of swaps, so its name says which lines a finding is about.
test "however the logs are compared again, each finding has what was last decided of its lines" (
  turns: Turns,
) {
  var review = Review {}, decided = Map<Text, (Verdict, Text)>()
  for count, turn in turns {
    found = compare(suite(false), suite(true), turn.settings())
    names = found.findings.map(it => it.resource.passing)
    expect shown(review, found) == names.map(name => decided.get(name) else (Verdict.undecided, ""))
    (pick, verdict) = turn.judged else continue
    at = Int(pick) % names.size
    judge(edit review, found, at, verdict, "note {count}")
    decided[names[at]] = (verdict, "note {count}")
    expect shown(review, found) == names.map(name => decided.get(name) else (Verdict.undecided, ""))
  }
}
