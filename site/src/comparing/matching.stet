// Works out which identifiers and which lines go together. All of this is guesswork, and `Pairing`
// and `Alignment` refuse any guess that would break a rule.
import diff
import json { Json }
import ../reading/log { Log }
import ./alignment { Alignment, Step, has_no_rewording }
import ./pairing { Pairing }
import ./thread_matching { pair_threads }

// A pair that the person has chosen.
pub data Pin { passing: Text, failing: Text }
pub Pin is Json

// A pairing, and the lines that go together under it.
data Attempt { pairing: Pairing, steps: List<Step> }

pub fn align(take passing: Log, take failing: Log, pins: [Pin] = []) -> Alignment {
  claim result.passing == passing and result.failing == failing
  claim has_no_rewording(result)

  best = best_attempt(passing, failing, pins)
  Alignment(passing, failing, best.pairing, best.steps)
}

// An identifier that's in both logs usually stands for itself. But ids from a counter can overlap
// by chance, so that's doubted if doubting it aligns a tenth more of the log.
fn best_attempt(passing: Log, failing: Log, pins: [Pin]) -> Attempt {
  (in_passing, in_failing) = (passing.identifiers(), failing.identifiers())

  // A saved pin may be from when the logs were read in another way.
  fitting = pins.filter(pin => in_passing.has(pin.passing) and in_failing.has(pin.failing))
  stable = in_passing.intersection(in_failing)
  trusting = attempt(passing, failing, fitting, stable)
  most = min(passing.events.size, failing.events.size)
  to_beat = trusting.steps.size + max(most / 10, 4)
  if to_beat >= most or stable.is_empty() { return trusting }
  doubting = attempt(passing, failing, fitting, Set())
  if doubting.steps.size > to_beat { doubting } else { trusting }
}

fn attempt(passing: Log, failing: Log, pins: [Pin], stable: Set<Text>) -> Attempt {
  var pairing = Pairing()
  for pin in pins { pairing.link(pin.passing, pin.failing) }
  pair_threads(passing, failing, stable, edit pairing)

  // The first round supposes that stable identifiers stand for themselves, and keeps the pairs that
  // this bears out. The second looks for counterparts among all that are left.
  supposed = with_selves(pairing, stable)
  vote(passing, failing, line_up(passing, failing, supposed, :anything), edit pairing)
  vote(passing, failing, line_up(passing, failing, pairing, :anything), edit pairing)
  settled = with_selves(pairing, stable)
  Attempt { steps: line_up(passing, failing, settled, :nothing), pairing: settled }
}

fn with_selves(take pairing: Pairing, identifiers: Set<Text>) -> Pairing {
  for identifier in identifiers { pairing.link(identifier, identifier) }
  pairing
}

// Each time that two identifiers face each other is a vote for pairing them. The most votes win.
fn vote(passing: Log, failing: Log, steps: [Step], edit pairing: Pairing) {
  var votes = Map<(Text, Text), Int>()
  for step in steps {
    facing = failing.events[step.failing].identifiers
    for at, identifier in passing.events[step.passing].identifiers {
      if not pairing.to_failing.has(identifier) { votes.increment((identifier, facing[at])) }
    }
  }

  ranked = votes.into_list().sorted_by(((pair, count)) => (-count, pair.0 != pair.1))
  for (pair, _) in ranked { pairing.link(pair.0, pair.1) }
}

// What an identifier that has no counterpart yet may face: any other such, or none at all.
type Unpaired = anything | nothing

// Compares each pair of threads by itself, so that how they were interleaved makes no difference.
fn line_up(passing: Log, failing: Log, pairing: Pairing, unpaired: Unpaired) -> List<Step> {
  failing_threads = failing.threads()
  failing_mask = if unpaired == :anything { "?" } else { "!" }
  var steps = List<Step>()
  for thread, left in passing.threads() {
    right = failing_threads.get(pairing.to_failing.get(thread) else continue) else continue
    before = left.map(at => {
      passing.events[at].spelled(id => pairing.to_failing.get(id) else "?")
    })

    after = right.map(at => {
      failing.events[at].spelled(id => if pairing.to_passing.has(id) { id } else { failing_mask })
    })

    for change in diff.items(before, after) {
      if change is :same(i, j) { steps.push(Step { passing: left[i], failing: right[j] }) }
    }
  }

  steps
}
