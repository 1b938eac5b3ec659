// Comparing an excerpt of each log gives what cutting the logs by hand would.
import ../reading/bounds { Bounds }
import ../showing/cautions { cautions }
import ../study { Logs, Source, Study }
import ./alignment { Run, Step }
import ./citations { cite }
import ./comparison { Settings, compare }
import ./helpers { Act, Clutter, cluttered, failing_log, passing_log }
import ./matching { Pin }
import ./split { Split }

fn study_of(passing: [Text], failing: [Text], settings: Settings = Settings {}) -> Study {
  Study(
    Logs {
      passing: Source { name: "p", text: passing.map(line => "{line}\n").join("") },
      failing: Source { name: "f", text: failing.map(line => "{line}\n").join("") },
    },
    settings,
  )
}

// Lines that would change a score, a pairing or a name if they were read.
table Other  | line: Str {
  error      | "[p-0] ERROR could not read /run-52/a"
  same_error | "[main] ERROR lost /run-52/b"
  write      | "[p-1] beta wrote /run-17/a"
  renamed    | "[f-1] beta wrote /run-52/a"
  spelling   | "[p-2] read order #17"
  trace      | "  at Till.open"
  blank      | ""
  stop       | "[main] END other"
}

data Surroundings { above: List<Other>, below: List<Other> }

fn Surroundings.around(self, lines: [Text]) -> List<Text> {
  var whole = @above.map(it => "{it.line}")
  whole.extend(lines)
  whole.append(@below.map(it => "{it.line}"))
  whole + ["[main] START it", "[main] END it"]
}

test "nothing outside the excerpts affects what's found, apart from the lines' numbers" (
  acts: List<Act>,
  clutter: List<Clutter>,
  around_passing: Surroundings,
  around_failing: Surroundings,
) {
  (start, stop): (List<Text>, List<Text>) = (["  START it"], ["[main] END it"])
  passing = start
    + cluttered(passing_log(acts), clutter).lines
    + ["[x] wrote order 17", "[y] read order 17"]
    + stop
  failing = start
    + cluttered(failing_log(acts), clutter.reversed()).lines
    + ["[y] could not read order 17", "[x] wrote order 17", "[main] ERROR lost /run-52/b"]
    + stop
  wholes = [around_passing.around(passing), around_failing.around(failing)]
  settings = Settings { bounds: Bounds { start: "START it", stop: "END" } }
  (found, by_hand) = (study_of(wholes[0], wholes[1], settings), study_of(passing, failing))

  expect found.comparison.findings == by_hand.comparison.findings
  expect found.comparison.first_error == by_hand.comparison.first_error
  expect found.comparison.alignment.pairing == by_hand.comparison.alignment.pairing
  expect found.comparison.alignment.in_failing == by_hand.comparison.alignment.in_failing
  expect found.funnel == by_hand.funnel and found.lanes == by_hand.lanes
  expect cautions(found) == cautions(by_hand) and not found.comparison.findings.is_empty()
  for finding in found.comparison.findings {
    for run in Run.all {
      (earlier, later) = cite(found.comparison.alignment, finding.best().crossing, run)
      expect [earlier, later].all(it => it.text == wholes[Int(run)][it.number - 1])
    }
  }
}

const twice_passing = "[m] one\n[a] wrote x\n[b] read x\n[b] two\n[a] wrote y\n[b] read y"

const twice_failing =
  "\n[m] one\n[b] can't read x\n[a] wrote x\n[b] two\n[b] can't read y\n[a] wrote y"

fn found_from(start: Str, splits: List<Split>) -> List<Text> {
  found = compare(twice_passing, twice_failing, Settings { splits, bounds: Bounds { start } })
  found.findings.map(it => it.resource.passing).sorted()
}

test "a split stays with its lines, wherever the excerpts start" {
  (on_x, on_y) = (Split.at_numbers(3, 3), Split.at_numbers(6, 6))
  expect found_from("", []) == ["x", "y"] and found_from("two", []) == ["y"]
  expect found_from("", [on_x]) == ["y"] and found_from("one", [on_x]) == ["y"]
  expect found_from("two", [on_x]) == ["y"] and found_from("two", [on_y]) == []

  // These are the numbers that the lines on y have within their excerpts.
  expect found_from("two", [Split.at_numbers(3, 2)]) == ["y"]
}

test "a step in the excerpts is split by its lines in the whole logs" {
  settings = Settings { bounds: Bounds { start: "two" } }
  alignment = compare(twice_passing, twice_failing, settings).alignment
  (step, split) = (Step { passing: 2, failing: 1 }, Split.at_numbers(6, 6))
  expect Split.of(alignment, step) == split and split.step_in(alignment) == step
  expect Split.at_numbers(6, 4).step_in(alignment) is none
}

test "a pair that's chosen by hand counts only while both of its identifiers are in the excerpts" {
  (start, counterpart): (Text, Text) = each(("", "job-7"), ("two", "job-9"))
  found = compare("[a] one job-1\n[a] two job-2", "[a] one job-7\n[a] two job-9", Settings {
    pins: [Pin { passing: "job-2", failing: "job-7" }],
    bounds: Bounds { start },
  })

  expect found.alignment.pairing.pairs("job-2", counterpart)
}
