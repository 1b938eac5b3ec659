// Sets a pair of threads side by side, with each line facing its counterpart.
import fields
import ../comparing/alignment { Alignment, Run, Step }
import ../study { Study }
import ./lanes { Lane }

// `passing` and `failing` are line numbers in the whole logs, which count from 1.
pub data ThreadRow {
  passing: Int? = none,
  passing_text: Text = "",
  failing: Int? = none,
  failing_text: Text = "",
  difference: Text,
}

pub ThreadRow is fields.Fields

pub const reworded = "Reworded"

pub fn thread_rows(alignment: Alignment, lane: Lane) -> List<ThreadRow> {
  failing = events_of(alignment, :failing, lane)
  var rows = List<ThreadRow>(), next = 0
  for at in events_of(alignment, :passing, lane) {
    counterpart = alignment.in_failing[at]
    while counterpart is some(other) and failing.get(next) is some(earlier) and earlier <= other {
      if earlier < other { rows.push(row(alignment, none, earlier)) }
      next += 1
    }

    rows.push(row(alignment, at, counterpart))
  }

  for at in failing[next..] { rows.push(row(alignment, none, at)) }
  rows
}

fn events_of(alignment: Alignment, run: Run, lane: Lane) -> List<Int> {
  thread = lane.name(run) else return []
  events = alignment.log(run).events[..]
  List.filled_by(events.size, at => at).filter(at => events[at].thread == thread)
}

fn row(alignment: Alignment, passing: Int?, failing: Int?) -> ThreadRow {
  ThreadRow {
    passing: passing.map(at => alignment.passing.number_of(at)),
    passing_text: passing.map(at => alignment.passing.events[at].text) else "",
    failing: failing.map(at => alignment.failing.number_of(at)),
    failing_text: failing.map(at => alignment.failing.events[at].text) else "",
    difference: match (passing, failing) {
      (some(a), some(b)) if alignment.is_reworded(Step { passing: a, failing: b }) => reworded
      (some(a), some(b)) if alignment.has_changed_values(Step { passing: a, failing: b }) =>
        "Numbers differ"
      (some(_), some(_)) => "Same"
      (some(_), none) => "Passing only"
      (none, _) => "Failing only"
    },
  }
}

// For each lane, how many of its rows aren't the same in both runs.
pub fn differences_by_lane(study: Study) -> List<Int> {
  alignment = study.comparison.alignment
  var counts = List.filled(study.lanes.all.size, 0)
  for run in Run.all {
    for at in 0..alignment.log(run).events.size {
      is_counted = match alignment.step_of(run, at) {
        some(step) => run == :passing and not alignment.is_unchanged(step)
        none => true
      }

      if is_counted { counts[study.lane_of(run, at)] += 1 }
    }
  }

  counts
}
