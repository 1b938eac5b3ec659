// A plain model of the rules for reworded lines, for other tests to check the code against. It
// makes up logs whose lines are about known things and jobs, and works out from those which lines
// should match. Only the pairing and the aligned lines are taken from the code.
import ./alignment { Alignment, Run, Step }

// A % in a name or an identifier is 1 in the passing run and 2 in the failing one.
pub table Thing | name: Str             | identifier: Str       | whole: Str {
  file          | "/d/x.json"           | ""                    | "/d/x.json"
  draft         | "/run-%/y.json"       | "run-%"               | "/run-%/y.json"
  orders        | "table orders"        | ""                    | "table orders"
  row           | "table orders row 17" | "table orders row 17" | "table orders"
  other_row     | "table orders row %8" | "table orders row %8" | "table orders"
}

pub fn Thing.is_part(self) -> Bool { @name != @whole }

table Job | identifier: Str {
  first   | "job-a%"
  second  | "job-b%"
  shop    | "shop-7"
  request | "req-%"
}

type Things = List<Thing> where it.size <= 2
type Jobs = List<Job> where it.size <= 3
type Wording = Int where 0 <= it <= 2

pub data Remark { things: Things, jobs: Jobs, wording: Wording, is_write: Bool }

// What a thread says at one point: the same in both runs, something else in each, or only in one.
type Turn =
  | same(Remark)
  | reworded(Remark)
  | both(Remark, Remark)
  | passing(Remark)
  | failing(Remark)

// `delay` holds the line back in the failing run.
data Cue { is_b: Bool, turn: Turn, delay: u8 }

pub data Script { cues: List<Cue> } where cues.size <= 14

pub data Said { thread: Text, remark: Remark }

pub fn said_in(script: Script, run: Run) -> List<Said> {
  var lines = List<(Int, Said)>(), clocks = [0; 2]
  for at, cue in script.cues {
    remark = match (cue.turn, run) {
      (:same(it) | :reworded(it) | :both(it, _) | :passing(it), :passing) => it
      (:same(it) | :both(_, it) | :failing(it), :failing) => it
      (:reworded(it), :failing) => Remark { ..it, wording: (it.wording + 1) % 3 }
      else => continue
    }

    edit clock = clocks[if cue.is_b { 1 } else { 0 }]
    clock = max(clock, at + if run == :failing { Int(cue.delay) % 8 } else { 0 })
    lines.push((clock, Said { thread: if cue.is_b { "b" } else { "a" }, remark }))
  }

  lines.sorted_by(it => it.0).map(it => it.1)
}

pub fn spelled(name: Str, run: Run) -> Text {
  name.replace("%", if run == :passing { "1" } else { "2" })
}

// The main thread's last line pairs all the identifiers but the request's.
pub fn text_of(script: Script, run: Run) -> Text {
  lines = said_in(script, run).map(it => {
    "[{it.thread}] {message(it.remark, thing => thing.name)} {it.remark.jobs.map(job => job.identifier).join(" ")}|"
  })

  spelled(lines.join("") + "[main] ran job-a% job-b% shop-7 run-%", run)
}

fn message(remark: Remark, name: fn(Thing) -> Str) -> Text {
  verb = if remark.is_write { "updated" } else { "read" }
  clauses = remark.things.map(thing => "{verb} {name(thing)}, then")
  "{["fine,", "slow,", "oh no,"][remark.wording]} {clauses.join(" ")} went on for"
}

// The two rows are worded alike.
fn words_of(remark: Remark) -> Text {
  message(remark, thing => if thing.is_part() { "a row" } else { thing.name })
}

fn identifiers_of(remark: Remark, run: Run) -> List<Text> {
  (
    remark.things.map(it => spelled(it.identifier, run))
      + remark.jobs.map(it => spelled(it.identifier, run))
  ).filter(it => not it.is_empty())
}

pub fn Remark.has_part_of(self, whole: Str) -> Bool {
  @things.any(thing => thing.is_part() and thing.whole == whole)
}

// The resources that both lines name, in whole or in part, under their names in the two runs.
pub fn shared(alignment: Alignment, passing: Remark, failing: Remark) -> Set<(Text, Text)> {
  var found = Set<(Text, Text)>()
  for a in passing.things {
    for b in failing.things {
      if a.whole == b.whole {
        found.add((spelled(a.whole, :passing), spelled(b.whole, :failing)))
      }

      (row, twin) = (spelled(a.name, :passing), spelled(b.name, :failing))
      if a.is_part() and b.is_part() and alignment.pairing.pairs(row, twin) {
        found.add((row, twin))
      }
    }
  }

  if not alignment.pairing.pairs("run-1", "run-2") { found.retain(it => it.0 != "/run-1/y.json") }
  found
}

fn should_fit(alignment: Alignment, passing: Said, failing: Said) -> Bool {
  (pairing, a, b) = (alignment.pairing, passing.remark, failing.remark)
  (left, right) = (identifiers_of(a, :passing), identifiers_of(b, :failing))
  left_spare = left.filter(one => not right.any(other => pairing.pairs(one, other)))
  right_spare = right.filter(other => not left.any(one => pairing.pairs(one, other)))
  is_any_paired = left_spare.any(it => pairing.to_failing.has(it))
    or right_spare.any(it => pairing.to_passing.has(it))
  pairing.pairs(passing.thread, failing.thread)
    and words_of(a) != words_of(b)
    and shared(alignment, a, b).keys().any(it => not (a.has_part_of(it.0) and b.has_part_of(it.1)))
    and (left_spare.is_empty() or right_spare.is_empty() or not is_any_paired)
}

// `alignment` has just the aligned lines.
pub fn expected_matches(script: Script, alignment: Alignment, splits: Set<Step>) -> List<Int?> {
  (passing, failing) = (said_in(script, :passing), said_in(script, :failing))
  var matches = List<Int?>.filled(alignment.in_failing.size, none)
  for i, one in passing {
    for j, other in failing {
      if matches[i] is not none or alignment.in_failing[i] is not none { break }
      is_in_order = List.filled_by(passing.size, k => k).all(k => {
        taken = matches[k] else alignment.in_failing[k] else return true
        passing[k].thread != one.thread or if k < i { taken < j } else { j < taken }
      })

      is_split = splits.has(Step { passing: i, failing: j })
      if is_in_order and not is_split and should_fit(alignment, one, other) { matches[i] = j }
    }
  }

  matches
}
