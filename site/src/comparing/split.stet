// Two lines that the person has said aren't one reworded step.
import json { Json }
import ./alignment { Alignment, Run, Step }

// These are indexes in the whole logs, so that a split stays with its lines in any excerpt.
pub data Split { passing: Int, failing: Int }
pub Split is Json

pub fn Split.of(alignment: Alignment, step: Step) -> Split {
  Split {
    passing: alignment.passing.skipped + step.passing,
    failing: alignment.failing.skipped + step.failing,
  }
}

pub fn Split.number(self, run: Run) -> Int {
  1 + if run == :passing { @passing } else { @failing }
}

// The events on its two lines, if both are in the excerpts.
pub fn Split.step_in(self, alignment: Alignment) -> Step? {
  Step {
    passing: try alignment.passing.index_of(@number(:passing)),
    failing: try alignment.failing.index_of(@number(:failing)),
  }
}

pub spec fn keeps_apart(alignment: Alignment, split: Split) -> Bool {
  every step: Step {
    if alignment.is_reworded(step) {
      alignment.passing.skipped + step.passing != split.passing
        or alignment.failing.skipped + step.failing != split.failing
    }
  }
}
