// Two lines that the person has said aren't one reworded step.
import json { Json }
import ./alignment { Alignment, Run, Step }

// These are indexes in the whole logs, so that a split stays with its lines in any excerpt. They're
// saved that way, but other modules know a split only by its step or its lines' numbers.
pub type Split { passing: Int, failing: Int }
pub Split is Json

pub fn Split.of(alignment: Alignment, step: Step) -> Split {
  Split.at_numbers(
    alignment.passing.number_of(step.passing),
    alignment.failing.number_of(step.failing),
  )
}

pub fn Split.at_numbers(passing: Int, failing: Int) -> Split {
  Split { passing: passing - 1, failing: failing - 1 }
}

pub fn Split.number(self, run: Run) -> Int {
  1 + if run == :passing { @passing } else { @failing }
}

// The events on its two lines, if both are in the excerpts.
pub fn Split.step_in(self, alignment: Alignment) -> Step? {
  Step {
    passing: try alignment.passing.index_of(@number(:passing)),
    failing: try alignment.failing.index_of(@number(:failing)),
  }
}

pub spec fn keeps_apart(alignment: Alignment, split: Split) -> Bool {
  every step: Step {
    if alignment.is_reworded(step) {
      alignment.passing.skipped + step.passing != split.passing
        or alignment.failing.skipped + step.failing != split.failing
    }
  }
}
