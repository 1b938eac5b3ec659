// Reasons why a comparison may have missed something, which both the page and the report give.
import ../comparing/alignment { Run }
import ../reading/log { Log, no_thread }
import ../study { Study }

pub fn cautions(study: Study) -> List<Text> {
  // Where no race could have been found, finding none never passes without a word.
  claim has_two_threads(study.comparison.alignment.passing) or not result.is_empty()
  claim has_two_threads(study.comparison.alignment.failing) or not result.is_empty()

  alignment = study.comparison.alignment
  var found = List<Text>()
  for run in Run.all {
    if alignment.log(run).events.all(event => event.thread == no_thread) {
      found.push(
        "No threads were found in the {run.name} log. Open it again, and name its thread field."
      )
    }
  }

  aligned = alignment.in_failing.count(counterpart => counterpart is not none)
  if 4 * aligned < min(alignment.passing.events.size, alignment.failing.events.size) {
    found.push("Less than a quarter of the lines could be aligned. Are both logs of the same test?")
  }

  if study.comparison.crowded is [first, ..] {
    others = study.comparison.crowded.size - 1
    more = if others == 0 {
      ""
    } else {
      " and {others.with_noun("other resource", "other resources")}"
    }

    found.push(
      "There are too many swaps on {first.passing}{more} to examine them all. The later ones were skipped."
    )
  }

  found
}

spec fn has_two_threads(log: Log) -> Bool {
  any a in log.events {
    any b in log.events { a.thread != b.thread and a.thread != no_thread and b.thread != no_thread }
  }
}
