import ./fitting { fit }
import ./helpers { aligned }
import ./rewording_model { Script, text_of }

// A candidate that didn't fit would only cost time, so no test of the matches would notice it.
test "a line's candidates are just the lines that fit it" (script: Script) {
  alignment = aligned(text_of(script, :passing), text_of(script, :failing))
  for thread, passing in alignment.passing.threads() {
    counterpart = alignment.pairing.to_failing.get(thread) else continue
    failing = alignment.failing.threads().get(counterpart) else continue
    candidates = Candidates(alignment, passing, failing)
    for position, at in passing {
      fitting = List.filled_by(failing.size, it => it).filter(it => {
        fit(alignment.passing.events[at], alignment.failing.events[failing[it]], alignment.pairing)
      })

      for from in 0..=failing.size {
        expect candidates.first_for(position, from) == fitting.first_where(it => it >= from)
      }
    }
  }
}
