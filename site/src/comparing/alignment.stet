// Which line of the passing log is which line of the failing log. The matcher proposes pairs of
// lines, and only those that respect the pairing of identifiers are accepted here.
import ../reading/log { Event, Log }
import ./fitting { fit }
import ./pairing { Pairing }

pub table Run | title: Str {
  passing     | "Passing"
  failing     | "Failing"
}

// One step of the test, as the index of its event in each log.
pub data Step { passing: Int, failing: Int }

pub fn Step.at(self, run: Run) -> Int {
  if run == :passing { @passing } else { @failing }
}

// `in_failing` has the counterpart of each passing event, and `in_passing` of each failing one. A
// step's lines are either aligned, as one statement, or else reworded.
pub type Alignment {
  pub readonly passing: Log,
  pub readonly failing: Log,
  pub readonly pairing: Pairing,
  pub readonly in_failing: List<Int?>,
  pub readonly in_passing: List<Int?>,
}
  claim @in_failing.size == @passing.events.size and @in_passing.size == @failing.events.size
  claim every at, counterpart in @in_failing {
    if counterpart is some(other) {
      0 <= other < @in_passing.size
        and @in_passing[other] == at
        and (correspond(@passing.events[at], @failing.events[other], @pairing)
          or fit(@passing.events[at], @failing.events[other], @pairing))
    }
  }
  claim every at, counterpart in @in_passing {
    if counterpart is some(other) { 0 <= other < @in_failing.size and @in_failing[other] == at }
  }
  // A reworded step crosses no other step of its thread.
  claim every i, a in @in_failing {
    every j, b in @in_failing {
      if i < j
          and @passing.events[i].thread == @passing.events[j].thread
          and a is some(earlier)
          and b is some(later) {
        earlier < later
          or (@passing.events[i].shape == @failing.events[earlier].shape
            and @passing.events[j].shape == @failing.events[later].shape)
      }
    }
  }

// The same statement, on paired threads, with each identifier facing its own counterpart.
fn correspond(passing: Event, failing: Event, pairing: Pairing) -> Bool {
  passing.shape == failing.shape
    and pairing.pairs(passing.thread, failing.thread)
    and pairing.pairs_each(passing.identifiers, failing.identifiers)
}

pub fn Alignment.new(
  take passing: Log,
  take failing: Log,
  take pairing: Pairing,
  proposed: [Step],
) -> Alignment {
  claim result.passing == passing and result.failing == failing and result.pairing == pairing
  claim has_no_rewording(result)

  in_failing = List<Int?>.filled(passing.events.size, none)
  in_passing = List<Int?>.filled(failing.events.size, none)
  var alignment = Alignment { passing, failing, pairing, in_failing, in_passing }
  for step in proposed { alignment.accept(step) }
  alignment
}

pub spec fn has_no_rewording(alignment: Alignment) -> Bool {
  every at, counterpart in alignment.in_failing {
    if counterpart is some(other) {
      alignment.passing.events[at].shape == alignment.failing.events[other].shape
    }
  }
}

fn Alignment.accept(edit self, step: Step) {
  proved require has_no_rewording(self)
  claim has_no_rewording(self)

  is_free = @in_failing[step.passing] is none and @in_passing[step.failing] is none
  if is_free
      and correspond(@passing.events[step.passing], @failing.events[step.failing], @pairing) {
    @in_failing[step.passing] = step.failing
    @in_passing[step.failing] = step.passing
  }
}

// `proposed` has the failing line, if any, that each passing line is thought to be reworded as.
pub fn Alignment.add_reworded(edit self, proposed: [Int?], splits: Set<Step> = Set()) {
  claim @passing == old @passing and @failing == old @failing and @pairing == old @pairing
  claim every step: Step {
    if (old self).has(step) { @has(step) }
  }

  claim every step: Step {
    if @has(step) and not (old self).has(step) { @is_reworded(step) and not splits.has(step) }
  }

  ceilings = @ceilings()
  var floors = Map<Text, Int>()
  for at in 0..@in_failing.size {
    invariant every later in at..@in_failing.size { @in_failing[later] == (old @in_failing)[later] }
    invariant every earlier in 0..at {
      @in_failing[earlier] == (old @in_failing)[earlier]
        or ((old @in_failing)[earlier] is none
          and @in_failing[earlier] is some(other)
          and @passing.events[earlier].shape != @failing.events[other].shape
          and not splits.has(Step { passing: earlier, failing: other }))
    }

    invariant every earlier in 0..at {
      if @in_failing[earlier] is some(other) {
        floors.get(@passing.events[earlier].thread) is some(floor) and other <= floor
      }
    }

    thread = @passing.events[at].thread
    floor = floors.get(thread) else -1
    if proposed[at] is some(other)
        and floor < other < ceilings[at]
        and @in_failing[at] is none
        and @in_passing[other] is none
        and not splits.has(Step { passing: at, failing: other })
        and fit(@passing.events[at], @failing.events[other], @pairing) {
      @in_failing[at] = other
      @in_passing[other] = at
    }

    if @in_failing[at] is some(other) { floors[thread] = max(floor, other) }
  }
}

// For each passing event, the first failing one that's the counterpart of a later one on its
// thread.
fn Alignment.ceilings(self) -> List<Int> {
  claim result.size == @in_failing.size and are_ceilings(self, result, 0)

  var ceilings = List.filled(@in_failing.size, 0), lowest = Map<Text, Int>()
  for at, event in reverse @passing.events {
    invariant ceilings.size == @in_failing.size and are_ceilings(self, ceilings, at)
    invariant every later in at..@in_failing.size {
      if @in_failing[later] is some(other) {
        lowest.get(@passing.events[later].thread) is some(low) and low <= other
      }
    }

    ceilings[at] = lowest.get(event.thread) else @in_passing.size
    if @in_failing[at] is some(other) { lowest[event.thread] = min(ceilings[at], other) }
  }

  ceilings
}

spec fn are_ceilings(alignment: Alignment, ceilings: [Int], from: Int) -> Bool {
  events = alignment.passing.events
  every at in from..events.size {
    every later in at + 1..events.size {
      if events[later].thread == events[at].thread and alignment.in_failing[later] is some(other) {
        ceilings[at] <= other
      }
    }
  }
}

pub fn Alignment.has(self, step: Step) -> Bool {
  0 <= step.passing < @in_failing.size and @in_failing[step.passing] == step.failing
}

pub fn Alignment.is_reworded(self, step: Step) -> Bool {
  @has(step) and @passing.events[step.passing].shape != @failing.events[step.failing].shape
}

// Whether the other log has the same statement, and not just a rewording of it.
pub fn Alignment.is_aligned(self, run: Run, at: Int) -> Bool {
  @step_of(run, at) is some(step) and not @is_reworded(step)
}

pub fn Alignment.log(self, run: Run) -> read Log {
  if run == :passing { @passing } else { @failing }
}

pub fn Alignment.event(self, run: Run, at: Int) -> read Event { @log(run).events[at] }

// The step that an event is part of, if the other log has a counterpart for it.
pub fn Alignment.step_of(self, run: Run, at: Int) -> Step? {
  match run {
    :passing => Step { passing: at, failing: try @in_failing[at] }
    :failing => Step { passing: try @in_passing[at], failing: at }
  }
}

// The same event in the other log.
pub fn Alignment.counterpart(self, run: Run, at: Int) -> read Event? {
  step = try @step_of(run, at)
  if run == :passing { @failing.events[step.failing] } else { @passing.events[step.passing] }
}

// What the failing log calls one of a run's identifiers, if it's paired.
pub fn Alignment.failing_name(self, run: Run, identifier: Str) -> Text? {
  if run == :passing { return @pairing.to_failing.get(identifier) }
  if @pairing.to_passing.has(identifier) { identifier } else { none }
}

// A reworded step's numbers don't face each other, so none of them has changed.
pub fn Alignment.has_changed_values(self, step: Step) -> Bool {
  not @is_reworded(step)
    and @passing.events[step.passing].values != @failing.events[step.failing].values
}

pub fn Alignment.is_unchanged(self, step: Step) -> Bool {
  not @is_reworded(step) and not @has_changed_values(step)
}

// Take any two aligned lines, and any identifier in each. They're the same identifier in the
// passing log exactly when those that face them are the same in the failing log.
pub proof fn identifiers_stay_paired(alignment: Alignment, a: Step, b: Step, i: Int, j: Int) {
  require alignment.has(a) and alignment.has(b)
  require not alignment.is_reworded(a) and not alignment.is_reworded(b)
  require 0 <= i < alignment.passing.events[a.passing].identifiers.size
  require 0 <= j < alignment.passing.events[b.passing].identifiers.size

  spec passing = alignment.passing.events
  spec failing = alignment.failing.events
  claim (passing[a.passing].identifiers[i] == passing[b.passing].identifiers[j])
    == (failing[a.failing].identifiers[i] == failing[b.failing].identifiers[j])
}

// Likewise, any two steps share a thread in one log exactly when they do in the other.
pub proof fn threads_stay_paired(alignment: Alignment, a: Step, b: Step) {
  require alignment.has(a) and alignment.has(b)

  spec passing = alignment.passing.events
  spec failing = alignment.failing.events
  claim (passing[a.passing].thread == passing[b.passing].thread)
    == (failing[a.failing].thread == failing[b.failing].thread)
}

// A bare exception is never taken for a rewording, and nor is a line about another part of a whole.
pub proof fn reworded_lines_meet(alignment: Alignment, step: Step) {
  require alignment.is_reworded(step)

  spec passing = alignment.passing.events[step.passing]
  spec failing = alignment.failing.events[step.failing]
  claim any a in passing.touches {
    any b in failing.touches {
      (a.resource == b.resource or a.pattern.shape == b.pattern.shape)
        and not (a.is_partial and b.is_partial)
        and (every identifier in a.pattern.identifiers {
          alignment.pairing.to_failing.has(identifier)
        })
        and (every identifier in b.pattern.identifiers {
          alignment.pairing.to_passing.has(identifier)
        })
    }
  }
}
