// How a finding points to the original logs. The page and the report both quote lines through this.
import ../reading/log { Log }
import ../reading/words/verbs { Access }
import ./alignment { Alignment, Run, threads_stay_paired }
import ./comparison { Comparison }
import ./crossings { Crossing, Visit, has_part }

// The two sides of a crossing. A went first in the passing run, and B in the failing run.
pub table Party | letter: Str {
  a             | "A"
  b             | "B"
}

// `number` counts from 1 at the top of the whole log, as an editor does.
pub data Citation { party: Party, number: Int, text: Text, thread: Text, access: Access }

// A crossing's two lines in one run, in the order that they happened there.
pub fn cite(alignment: Alignment, crossing: Crossing, run: Run) -> (Citation, Citation) {
  a = citation(alignment, run, :a, crossing.first)
  b = citation(alignment, run, :b, crossing.second)
  if run == :passing { (a, b) } else { (b, a) }
}

fn citation(alignment: Alignment, run: Run, party: Party, visit: Visit) -> Citation {
  at = visit.step.at(run)
  event = alignment.event(run, at)
  number = alignment.log(run).number_of(at)
  Citation { party, number, text: event.text, thread: event.thread, access: visit.access }
}

// Each place of each finding cites two lines of each log. Every line is quoted exactly, under its
// own number. The two are in their true order, are on different threads, and name the finding's
// resource. At most one is on a part of it. The other log's two are their counterparts, in the
// opposite order.
pub proof fn citations_are_exact(found: Comparison, rank: Int, place: Int) {
  require 0 <= rank < found.findings.size and 0 <= place < found.findings[rank].places.size

  spec (alignment, resource) = (found.alignment, found.findings[rank].resource)
  spec crossing = found.findings[rank].places[place].crossing
  spec passing = cite(alignment, crossing, :passing)
  spec failing = cite(alignment, crossing, :failing)
  claim are_exact(alignment.passing, resource.passing, passing)
  claim are_exact(alignment.failing, resource.failing, failing)
  claim are_counterparts(alignment, passing.0, failing.1)
  claim are_counterparts(alignment, passing.1, failing.0)

  threads_stay_paired(alignment, crossing.first.step, crossing.second.step)
}

spec fn are_exact(log: Log, resource: Str, cited: (Citation, Citation)) -> Bool {
  (earlier, later) = cited
  is_exact(log, resource, earlier)
    and is_exact(log, resource, later)
    and earlier.number < later.number
    and earlier.thread != later.thread
    and not (has_part(log.events[place_in(log, earlier)].touches, resource)
      and has_part(log.events[place_in(log, later)].touches, resource))
}

spec fn is_exact(log: Log, resource: Str, cited: Citation) -> Bool {
  1 <= cited.number <= log.text.lines().size
    and cited.text == log.text.lines()[cited.number - 1]
    and 0 <= place_in(log, cited) < log.events.size
    and cited.thread == log.events[place_in(log, cited)].thread
    and any touch in log.events[place_in(log, cited)].touches { touch.resource == resource }
}

// The cited line's index in the excerpt.
spec fn place_in(log: Log, cited: Citation) -> Int { cited.number - 1 - log.skipped }

spec fn are_counterparts(alignment: Alignment, passing: Citation, failing: Citation) -> Bool {
  alignment.in_failing.get(place_in(alignment.passing, passing))
      == some(some(place_in(alignment.failing, failing)))
    and passing.party == failing.party
}
