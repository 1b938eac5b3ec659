// Weighs how likely a crossing is to be the cause of the failure.
import ../reading/words/verbs { Access }
import ./alignment { Alignment, Run }
import ./crossings { Crossing, Resource }

pub table Clue   | points: Int | sentence: Str {
  both_write     | 40          | "Both threads write it, so the last one wins."
  read_write     | 40          | "One thread writes it while the other reads it."
  unclear        | 20          | "The lines don't both say whether they read or write it."
  lock_order     | 15          | "The threads only took turns at a lock in another order."
  both_read      | 0           | "Both threads only read it."
  reworded       | 30          | "A line was reworded in the failing run, as often happens when a race is lost."
  value_changed  | 20          | "One of these lines reports a different number in the failing run."
  diverges       | 20          | "Right afterward, one of these threads does something different."
  named_by_error | 20          | "The first new error names this resource."
  routine        | -15         | "These statements swap places again and again."
  too_late       | -40         | "It happened after the first new error."
}

pub table Likelihood | label: Str {
  likely             | "Likely"
  possible           | "Possible"
  noise              | "Probably noise"
}

pub table likelihood(score: Int) -> Likelihood {
  60..    => :likely
  30..=59 => :possible
  else    => :noise
}

pub fn score_of(clues: [Clue]) -> Int { clues.sum(clue => clue.points).clamp(0, 100) }

// A thread diverges at an event if one of its next few events isn't aligned.
const divergence_reach = 3

// What's worked out once about the two runs, so that each crossing is quick to weigh.
pub type Evidence {
  pub readonly first_error: Int?,
  passing_diverges: List<Bool>,
  failing_diverges: List<Bool>,
}

pub fn Evidence.new(alignment: Alignment) -> Evidence {
  Evidence {
    first_error: first_new_error(alignment),
    passing_diverges: divergences(alignment, :passing),
    failing_diverges: divergences(alignment, :failing),
  }
}

// An error that the passing run logs too is one that the test expects.
fn first_new_error(alignment: Alignment) -> Int? {
  expected = Set.of(alignment.passing.events.filter(it => it.is_error).map(it => it.shape))
  alignment.failing.events.find_where(event => event.is_error and not expected.has(event.shape))
}

fn divergences(alignment: Alignment, run: Run) -> List<Bool> {
  var diverges = List.filled(alignment.log(run).events.size, false)
  for _, indexes in alignment.log(run).threads() {
    for position, at in indexes {
      if alignment.is_aligned(run, at) { continue }
      for earlier in indexes[max(0, position - divergence_reach)..position] {
        diverges[earlier] = true
      }
    }
  }

  diverges
}

pub fn Evidence.clues(
  self,
  alignment: Alignment,
  resource: Resource,
  crossing: Crossing,
) -> List<Clue> {
  steps = [crossing.first.step, crossing.second.step]
  var clues: List<Clue> = [conflict(crossing.first.access, crossing.second.access)]
  if crossing.is_reworded() { clues.push(:reworded) }
  if steps.any(step => alignment.has_changed_values(step)) { clues.push(:value_changed) }
  if steps.any(step => @passing_diverges[step.passing] or @failing_diverges[step.failing]) {
    clues.push(:diverges)
  }

  if @first_error is some(error) {
    if alignment.failing.events[error].touches.any(touch => touch.resource == resource.failing) {
      clues.push(:named_by_error)
    }

    // The order is settled as soon as the overtaking thread has gone.
    if error < crossing.second.step.failing { clues.push(:too_late) }
  }

  clues
}

table conflict(first: Access, second: Access) -> Clue {
  :write | :write => :both_write
  :write | :read  => :read_write
  :read  | :write => :read_write
  :read  | :read  => :both_read
  :lock  | :lock  => :lock_order
  _      | _      => :unclear
}
