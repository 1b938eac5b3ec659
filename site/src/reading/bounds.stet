// Finds the excerpt of a log that's to be compared, such as one test of a suite.
import json { Json }

// The texts that an excerpt starts and stops at. Either may be empty.
pub data Bounds { start: Text = "", stop: Text = "" }
pub Bounds is Json

pub fn Bounds.is_empty(self) -> Bool { @start.is_empty() and @stop.is_empty() }

// The lines from the index `from` up to `to`. `lacks_stop` is for a Stop text that wasn't found.
pub data Excerpt { from: Int, to: Int, lacks_stop: Bool = false }

// This is none if no line has the Start text.
pub fn Bounds.excerpt_of(self, lines: [Str]) -> Excerpt? {
  claim (result is none) == (@start != "" and every line in lines { not line.contains(@start) })
  claim if result is some(excerpt) {
    0 <= excerpt.from <= excerpt.to <= lines.size
      and starts_right(lines, @start, excerpt.from)
      and stops_right(lines, @stop, excerpt)
  }

  from = if @start.is_empty() { 0 } else { try lines.find_where(line => line.contains(@start)) }
  if @stop.is_empty() { return Excerpt { from, to: lines.size } }
  for at in from + 1..lines.size {
    if lines[at].contains(@stop) { return Excerpt { from, to: at + 1 } }
  }

  Excerpt { from, to: lines.size, lacks_stop: true }
}

spec fn starts_right(lines: [Str], start: Str, from: Int) -> Bool {
  if start == "" { return from == 0 }
  from < lines.size
    and lines[from].contains(start)
    and every at in 0..from { not lines[at].contains(start) }
}

spec fn stops_right(lines: [Str], stop: Str, excerpt: Excerpt) -> Bool {
  Excerpt { from, to, lacks_stop } = excerpt
  if stop == "" { return to == lines.size and not lacks_stop }
  if lacks_stop {
    to == lines.size and every at in from + 1..to { not lines[at].contains(stop) }
  } else {
    from < to - 1
      and lines[to - 1].contains(stop)
      and every at in from + 1..to - 1 { not lines[at].contains(stop) }
  }
}
