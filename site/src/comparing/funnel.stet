// Counts the lines that still differ after each kind of noise is taken out. Each count is of both
// logs' lines together.
import diff
import ../reading/log { Event }
import ./alignment { Alignment, Step }

pub data Funnel { lines: Int, as_written: Int, times_masked: Int, paired: Int, untangled: Int }

pub fn Funnel.of(alignment: Alignment) -> Funnel {
  (passing, failing) = (alignment.passing.events[..], alignment.failing.events[..])
  pairing = alignment.pairing
  failing_masked = failing.map(event => without_times(event, id => id))

  // No identifier is empty, so one with no counterpart matches nothing.
  translated = passing.map(event => without_times(event, id => pairing.to_failing.get(id) else ""))
  lines = passing.size + failing.size
  Funnel {
    lines,
    as_written: marked(passing.map(event => event.text[..]), failing.map(event => event.text[..])),
    times_masked: marked(passing.map(event => without_times(event, id => id)), failing_masked),
    paired: marked(translated, failing_masked),
    untangled: lines - 2 * unchanged_steps(alignment),
  }
}

fn without_times(event: Event, rename: fn(Str) -> Text) -> Text {
  "{rename(event.thread)}\n{event.spelled(rename)}\n{event.values.join(" ")}"
}

fn marked<T: Key>(before: [T], after: [T]) -> Int {
  diff.items(before, after).count(change => change is not :same(_, _))
}

fn unchanged_steps(alignment: Alignment) -> Int {
  var count = 0
  for passing, counterpart in alignment.in_failing {
    failing = counterpart else continue
    if alignment.is_unchanged(Step { passing, failing }) { count += 1 }
  }

  count
}
