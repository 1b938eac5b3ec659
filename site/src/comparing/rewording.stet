// Matches the lines that are left over once the logs are aligned, where one step was worded
// differently. `Alignment` refuses any match that would break a rule.
import ./alignment { Alignment, Step }
import ./candidates { Candidates }
import ./fitting { fit }

// The failing line, if any, that each passing line was reworded as.
pub fn rewordings(alignment: Alignment, splits: Set<Step> = Set()) -> List<Int?> {
  var matches = List<Int?>.filled(alignment.passing.events.size, none)
  failing_threads = alignment.failing.threads()
  for thread, left in alignment.passing.threads() {
    counterpart = alignment.pairing.to_failing.get(thread) else continue
    right = failing_threads.get(counterpart) else continue
    var left_start = 0, right_start = 0
    for left_end, at in left {
      other = alignment.in_failing[at] else continue
      right_end = right.partition_point(it => it < other)
      match_gap(
        alignment,
        splits,
        left[left_start..left_end],
        right[right_start..right_end],
        edit matches,
      )
      (left_start, right_start) = (left_end + 1, right_end + 1)
    }

    match_gap(alignment, splits, left[left_start..], right[right_start..], edit matches)
  }

  matches
}

// Each passing line takes the first failing line that fits it and comes after the last one taken.
fn match_gap(
  alignment: Alignment,
  splits: Set<Step>,
  passing: [Int],
  failing: [Int],
  edit matches: List<Int?>,
) {
  if passing.is_empty() or failing.is_empty() { return }
  candidates = Candidates(alignment, passing, failing)
  var first_free = 0
  for position, at in passing {
    var from = first_free
    while candidates.first_for(position, from) is some(found) {
      from = found + 1
      other = failing[found]
      if splits.has(Step { passing: at, failing: other }) { continue }
      if fit(alignment.passing.events[at], alignment.failing.events[other], alignment.pairing) {
        (matches[at], first_free) = (other, from)
        break
      }
    }
  }
}
