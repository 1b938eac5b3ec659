// The findings that come from reworded steps.
import ../reading/line { Format }
import ../reading/words/verbs { Access }
import ./alignment { Step }
import ./clues { Clue }
import ./comparison { Settings }
import ./funnel { Funnel }
import ./helpers { compared }
import ./matching { Pin }
import ./rewording_model { Script, said_in, shared, text_of }
import ./split { Split }

fn scores(passing: Str, failing: Str, settings: Settings = Settings {}) -> List<(Text, Int)> {
  compared(passing, failing, settings).findings.map(it => (it.resource.passing, it.score()))
}

fn clues(passing: Str, failing: Str) -> List<List<Clue>> {
  compared(passing, failing).findings.map(it => it.best().clues)
}

test "a read that fails before the write is a race, but a bare exception isn't" {
  passing = "[a] wrote /d/x.json|[b] read /d/x.json"
  failing = "[b] ERROR could not read /d/x.json: no such file|[a] wrote /d/x.json"
  expect scores(passing, failing) == [("/d/x.json", 90)]
  expect clues(passing, failing) == [[:read_write, :reworded, :named_by_error]]
  expect scores(passing, "[b] ERROR NullPointerException|[a] wrote /d/x.json") == []
}

test "a hit that becomes a miss is a race only if it swapped" {
  passing = "[a] put key=user-7|[b] get key=user-7 hit"
  expect scores(passing, "[b] get key=user-7 miss|[a] put key=user-7") == [("key user-7", 70)]
  found = compared(passing, "[a] put key=user-7|[b] get key=user-7 miss")
  expect found.findings.is_empty() and found.alignment.is_reworded(Step { passing: 1, failing: 1 })
}

test "a reworded line has to name the counterpart of the resource" {
  passing = "[a] wrote /tmp/run-1a/x.json|[b] read /tmp/run-1a/x.json"
  (folder, count) = each(("run-2b", 1), ("run-3c", 0))
  failing = "[b] could not read /tmp/{folder}/x.json|[a] wrote /tmp/run-2b/x.json"
  expect scores(passing, failing).size == count
}

test "a reworded line can't be about another job" {
  passing = "[a] wrote /d/x.json for job-1|[b] read /d/x.json for job-1"
  (job, count) = each((" for job-2", 1), ("", 1), (" for job-9", 0))
  expect scores(passing, "[b] could not read /d/x.json{job}|[a] wrote /d/x.json for job-2").size
    == count
}

test "matching two lines doesn't pair their identifiers" {
  found = compared(
    "[a] wrote /d/x.json|[b] read /d/x.json request_id=r1",
    "[b] could not read /d/x.json request_id=r2|[a] wrote /d/x.json",
  )
  pairing = found.alignment.pairing
  expect found.findings.size == 1
  expect not pairing.to_failing.has("r1") and not pairing.to_passing.has("r2")
}

test "an aligned line between two lines keeps them from matching" {
  found = compared(
    "[a] wrote /d/x.json|[b] read /d/x.json|[b] done",
    "[b] done|[b] could not read /d/x.json|[a] wrote /d/x.json",
  )
  expect found.findings.is_empty() and found.alignment.in_failing == [some(2), none, some(0)]
}

test "a step on a row and its table races only with lines on the table" {
  (failed, other, expected): (Str, Str, List<Text>) = each(
    ("ERROR no such table: orders", "deleted table orders", ["table orders"]),
    ("could not read row 18 in table orders", "deleted table orders", []),
    ("ERROR no such table: orders", "updated table orders row 18", []),
    ("ERROR no such table: orders", "updated table orders row 17", []),
    ("could not read row 17 in table orders", "deleted table orders", ["table orders"]),
    (
      "could not read row 17 in table orders",
      "updated table orders row 17",
      ["table orders row 17"],
    ),
  )
  found = scores("[b] read row 17 in table orders|[a] {other}", "[a] {other}|[b] {failed}")
  expect found.map(it => it.0) == expected
}

test "a read of an order in a table is matched with a failure that names just the order" {
  (start, write) = ("[a] starting|[b] waiting", "[a] updated order 17 in table orders")
  found = compared(
    "{start}|{write}|[b] read order 17 from table orders",
    "{start}|[b] could not read order 17|{write}",
  )
  expect found.findings.map(it => (it.resource.passing, it.best().clues, it.score()))
    == [("order 17", [:read_write, :reworded], 70)]
}

test "a step swaps only on a resource that both of its lines name" {
  file = each("/d/x.json", "/d/y.json")
  found = compared(
    "[a] wrote {file}|[b] copied /d/x.json to /d/y.json",
    "[b] could not read /d/x.json|[a] wrote {file}",
  )
  expect found.alignment.is_reworded(Step { passing: 1, failing: 0 })
  expect found.findings.map(it => it.resource.passing).join("")
    == if file == "/d/x.json" { file } else { "" }
}

test "a step writes if either line does, and otherwise does what the first to say so does" {
  (passing, failing, access) = each(
    ("read /d/x", "could not write /d/x", Access.write),
    ("wrote /d/x", "could not read /d/x", Access.write),
    ("read /d/x", "could not read /d/x, nor write /d/x", Access.write),
    ("read /d/x", "could not lock /d/x", Access.read),
    ("locked /d/x", "could not read /d/x", Access.lock),
    ("saw /d/x", "could not lock /d/x", Access.lock),
    ("saw /d/x", "no /d/x", Access.unknown),
  )
  found = compared("[a] wrote /d/x|[b] {passing}", "[b] {failing}|[a] wrote /d/x")
  expect found.findings.map(it => it.best().crossing.second.access) == [access]
}

test "two reworded steps earn their points once" {
  expect scores("[a] wrote x|[b] read x", "[b] can't read x|[a] wrote x anyway") == [("x", 70)]
}

test "a reworded step's own numbers earn nothing, but the other step's do" {
  passing = "[a] write n = 1|[b] read n = 1"
  expect clues(passing, "[b] oddly read n = 0|[a] write n = 1") == [[:read_write, :reworded]]
  expect clues(passing, "[b] oddly read n = 1|[a] write n = 2")
    == [[:read_write, :reworded, :value_changed]]
}

test "a thread diverges before a reworded step" {
  expect clues("[a] wrote x|[b] read x|[b] read y", "[b] read x|[a] wrote x|[b] can't read y")
    == [[:read_write, :diverges]]
}

test "a reworded step isn't hidden by an aligned one that was overtaken too" {
  expect clues(
    "[b] read /d/x|[b] checked /d/x|[a] deleted /d/x",
    "[a] deleted /d/x|[b] could not read /d/x|[b] checked /d/x",
  ) == [[:read_write, :reworded]]
}

test "reworded lines are counted among those that differ" {
  found = compared("[a] wrote x|[b] read x", "[b] can't read x|[a] wrote x")
  expect Funnel.of(found.alignment).untangled == 2
}

test "adding a resource or correcting an identifier can make or break a match" {
  (passing, failing) = ("[a] set tally|[b] got tally", "[b] no tally|[a] set tally")
  expect scores(passing, failing) == []
  expect scores(passing, failing, Settings { format: Format { watched: ["tally"] } })
    == [("tally", 70)]

  before = "[a] wrote /d/x|[b] read /d/x job-1|[c] job-3"
  after = "[b] can't read /d/x job-2|[a] wrote /d/x|[c] job-4"
  expect [none, some("job-2"), some("job-4")].map(choice => {
    pins: List<Pin> = if choice is some(job) {
      [Pin { passing: "job-1", failing: job }]
    } else {
      []
    }

    scores(before, after, Settings { pins }).size
  }) == [1, 1, 0]
}

test "just the resources on which two steps swapped have findings" (script: Script) {
  found = compared(text_of(script, :passing), text_of(script, :failing))
  (passing, failing) = (said_in(script, :passing), said_in(script, :failing))
  steps =
    List.filled_by(passing.size, at => at).filter_map(at => found.alignment.step_of(:passing, at))
  var expected = Set<(Text, Text)>()
  for at, first in steps {
    for second in steps[at..] {
      if first.failing <= second.failing { continue }
      (a, b) = (passing[first.passing].remark, failing[first.failing].remark)
      (c, d) = (passing[second.passing].remark, failing[second.failing].remark)
      for names in shared(found.alignment, a, b).intersection(shared(found.alignment, c, d)) {
        is_first_on_part = a.has_part_of(names.0) or b.has_part_of(names.1)
        is_second_on_part = c.has_part_of(names.0) or d.has_part_of(names.1)
        if not (is_first_on_part and is_second_on_part) { expected.add(names) }
      }
    }
  }

  expect Set.of(found.findings.map(it => (it.resource.passing, it.resource.failing))) == expected
}

test "when a match is split, the matching is done again" {
  passing = "[a] wrote /d/x.json|[b] read /d/x.json|[b] done"
  failing = "[b] could not read /d/x.json|[a] wrote /d/x.json|[b] giving up on /d/x.json|[b] done"
  (first, second) = (Step { passing: 1, failing: 0 }, Step { passing: 1, failing: 2 })
  expect compared(passing, failing).findings.map(it => it.best().crossing.second.step) == [first]
  splits = [first, second].map(step => Split.at_numbers(step.passing + 1, step.failing + 1))
  once = compared(passing, failing, Settings { splits: splits[..1] })
  expect once.findings.is_empty() and once.alignment.is_reworded(second)
  twice = compared(passing, failing, Settings { splits })
  expect twice.alignment.in_failing == [some(1), none, some(3)]
}

test "a split of aligned lines, or of lines that aren't there, changes nothing" {
  splits: List<Split> = [Split.at_numbers(2, 1), Split.at_numbers(0, 10)]
  expect scores("[a] wrote x|[b] read x", "[b] read x|[a] wrote x", Settings { splits })
    == [("x", 40)]
}
