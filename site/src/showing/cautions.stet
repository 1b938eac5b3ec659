// Reasons why a comparison may have missed something, which both the page and the report give.
import ../comparing/alignment { Run }
import ../reading/log { Log, no_thread }
import ../study { Study }

pub fn cautions(study: Study) -> List<Text> {
  // Where no race could have been found, finding none never passes without a word.
  claim has_two_threads(study.comparison.alignment.passing) or not result.is_empty()
  claim has_two_threads(study.comparison.alignment.failing) or not result.is_empty()
  claim study.comparison.crowded.is_empty() or not result.is_empty()

  alignment = study.comparison.alignment
  var found = List<Text>()
  for run in Run.all {
    if alignment.log(run).events.all(event => event.thread == no_thread) {
      found.push(
        "No threads were found in the {run.name} log. Open it again, and name its thread field."
      )
    } else if lone_thread(alignment.log(run)) is some(thread) {
      found.push(
        "Only one thread, {thread}, was found in the {run.name} log, and a race takes two. If "
          + "that's wrong, open the log again and fill in the Thread field."
      )
    }
  }

  aligned = List
    .filled_by(alignment.in_failing.size, at => at)
    .count(at => alignment.is_aligned(:passing, at))
  if 4 * aligned < min(alignment.passing.events.size, alignment.failing.events.size) {
    found.push("Less than a quarter of the lines could be aligned. Are both logs of the same test?")
  }

  if study.comparison.crowded is [first, ..] {
    others = study.comparison.crowded.size - 1
    more = if others == 0 {
      ""
    } else {
      " and {others.with_noun("other resource", "other resources")}"
    }

    found.push(
      "There are too many swaps on {first.passing}{more} to examine them all. The later ones were skipped."
    )
  }

  found
}

// The log's thread, if it has exactly one. The lines that no thread has signed don't count.
pub fn lone_thread(log: Log) -> Text? {
  claim (result is none)
    == (has_two_threads(log) or every event in log.events { event.thread == no_thread })
  claim if result is some(thread) {
    thread != no_thread and any event in log.events { event.thread == thread }
  }

  first = try log.events.first_where(event => event.thread != no_thread)
  is_alone = log.events.all(event => event.thread == first.thread or event.thread == no_thread)
  if is_alone { first.thread } else { none }
}

spec fn has_two_threads(log: Log) -> Bool {
  any a in log.events {
    any b in log.events {
      a.thread != b.thread and a.thread != no_thread and b.thread != no_thread
    }
  }
}
