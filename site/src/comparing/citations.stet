// How a finding points to the original logs. The page and the report both quote lines through this.
import ../reading/log { Log }
import ../reading/resources { Access }
import ./alignment { Alignment, Run, threads_stay_paired }
import ./comparison { Comparison }
import ./crossings { Crossing, Visit }

// The two sides of a crossing. A went first in the passing run, and B in the failing run.
pub table Party | letter: Str {
  a             | "A"
  b             | "B"
}

// `number` counts from 1, as an editor does.
pub data Citation { party: Party, number: Int, text: Text, thread: Text, access: Access }

// A crossing's two lines in one run, in the order that they happened there.
pub fn cite(alignment: Alignment, crossing: Crossing, run: Run) -> (Citation, Citation) {
  a = citation(alignment, run, :a, crossing.first)
  b = citation(alignment, run, :b, crossing.second)
  if run == :passing { (a, b) } else { (b, a) }
}

fn citation(alignment: Alignment, run: Run, party: Party, visit: Visit) -> Citation {
  at = visit.step.at(run)
  event = alignment.event(run, at)
  Citation { party, number: at + 1, text: event.text, thread: event.thread, access: visit.access }
}

// Each place of each finding cites two lines of each log. Every line is quoted exactly, under its
// own number. The two are in their true order, are on different threads, and share a resource.
pub proof fn citations_are_exact(found: Comparison, rank: Int, place: Int, run: Run) {
  require 0 <= rank < found.findings.size and 0 <= place < found.findings[rank].places.size

  spec crossing = found.findings[rank].places[place].crossing
  spec log = found.alignment.log(run)
  claim are_exact(log.text, cite(found.alignment, crossing, run))
  claim share_a_resource(log, cite(found.alignment, crossing, run))

  threads_stay_paired(found.alignment, crossing.first.step, crossing.second.step)
}

spec fn share_a_resource(log: Log, cited: (Citation, Citation)) -> Bool {
  any a in log.events[cited.0.number - 1].touches {
    any b in log.events[cited.1.number - 1].touches { a.resource == b.resource }
  }
}

spec fn are_exact(log: Str, cited: (Citation, Citation)) -> Bool {
  (earlier, later) = cited
  1 <= earlier.number < later.number <= log.lines().size
    and log.lines()[earlier.number - 1] == earlier.text
    and log.lines()[later.number - 1] == later.text
    and earlier.thread != later.thread
}
