// A log, read as one event for each line of its excerpt. This is the file of reading/ to start
// with.
//
// bounds.stet picks the excerpt, and line.stet reads each of its lines in three steps:
//
// 1. words/tokens.stet cuts the line into tokens.
// 2. threads/threads.stet finds the ones that name its thread.
// 3. resources/touches.stet finds the resources that the rest names, and what's done to them.
//
// threads/ and resources/ each use words/, and know nothing of each other. No imports form a ring.
import ./bounds { Bounds, Excerpt }
import ./line { Format, read_line, without_number_signs }
import ./resources/touches { Touch }
import ./words/levels { AroundLevel, around_level }

// The lines that no thread has signed are kept together, as if this thread had written them.
pub const no_thread = "(no thread)"

// `values` are the numbers that the line reports, such as a count or a balance.
pub data Event {
  text: Text,
  thread: Text,
  shape: Text,
  identifiers: List<Text>,
  values: List<Text>,
  touches: List<Touch>,
  is_error: Bool,
}

// `text` is the whole log, and `skipped` counts its lines above the excerpt.
pub type Log {
  pub readonly text: Text,
  pub readonly skipped: Size,
  pub readonly events: List<Event>,
}
  // No line of the excerpt is dropped, joined or changed.
  claim @skipped + @events.size <= @text.lines().size
  claim every at, event in @events { event.text == @text.lines()[@skipped + at] }

// A log that lacks the Start text has no events.
pub fn Log.new(text: Str, format: Format = Format {}, bounds: Bounds = Bounds {}) -> Log {
  claim is_excerpt_of(result, text, bounds)

  lines = text.lines()
  excerpt = bounds.excerpt_of(lines) else Excerpt { from: 0, to: 0 }
  Log { text, skipped: excerpt.from, events: read_events(lines[excerpt.from..excerpt.to], format) }
}

// The log has the whole text, and events for just the lines that are within the bounds.
pub spec fn is_excerpt_of(log: Log, text: Str, bounds: Bounds) -> Bool {
  log.text == text and match bounds.excerpt_of(text.lines()) {
    some(excerpt) => log.skipped == excerpt.from and log.events.size == excerpt.to - excerpt.from
    none => log.events.is_empty()
  }
}

// An excerpt is read just as a log of only its lines would be, whatever is above or below it.
pub proof fn reads_as_if_cut(whole: Str, bounds: Bounds, cut: Str, format: Format) {
  require bounds.excerpt_of(whole.lines()) is some(excerpt)
    and cut.lines() == whole.lines()[excerpt.from..excerpt.to]

  claim if Log(whole, format, bounds) returns found {
    if Log(cut, format) returns by_hand { found.events == by_hand.events }
  }
}

fn read_events(lines: [Str], format: Format) -> List<Event> {
  claim result.size == lines.size and every at, event in result { event.text == lines[at] }

  var events = List<Event>(), spellings = Map<Text, Text>(), threads = Map<AroundLevel, Text>()
  for line in lines {
    // Where files were joined, an excerpt may start with a byte order mark, just as a file may.
    unmarked = if events.is_empty() { line.trim_prefix("\u{feff}") } else { line }
    var event = read_event(unmarked, format, events.last()?.thread else no_thread, edit threads)
    event.text = line
    spell_alike(edit event.touches, edit spellings)
    events.push(event)
  }

  events
}

// "order #17" and "order 17" are one resource, which keeps the spelling that came first.
fn spell_alike(edit touches: [Touch], edit spellings: Map<Text, Text>) {
  for edit touch in touches {
    if not touch.resource.has(' ') { continue }
    touch.resource = spellings.get_or_insert(without_number_signs(touch.resource), touch.resource)
  }
}

// An indented line with no thread of its own continues the one above, as a stack trace does.
// "INFO main" and "WARN main" are one thread, and `threads` keeps the spelling that came first.
fn read_event(
  text: Str,
  format: Format,
  thread_above: Str,
  edit threads: Map<AroundLevel, Text>,
) -> Event {
  claim result.text == text

  line = read_line(text, format)
  is_continuation = text.starts_with(" ") or text.starts_with("\t")
  var event = Event {
    text,
    thread: if is_continuation { thread_above } else { no_thread },
    shape: line.shape(),
    identifiers: [],
    values: [],
    touches: line.touches,
    is_error: line.is_error(),
  }

  for edit touch in event.touches { touch.pattern = line.pattern_of(touch) }
  for at, token in line.tokens {
    match token.kind {
      :thread => event.thread = match around_level(line.tokens, at) {
        some(rest) => threads.get_or_insert(rest, token.text)
        none => line.identifier_at(at)
      }

      :identifier => event.identifiers.push(line.identifier_at(at))
      :number => event.values.push(token.text)
      else => {}
    }
  }

  event
}

// An event's line in the whole log. It counts from 1, as an editor does.
pub fn Log.number_of(self, at: Int) -> Int { @skipped + at + 1 }

// The event on the line of this number, if that's in the excerpt.
pub fn Log.index_of(self, number: Int) -> Int? {
  if @skipped < number <= @skipped + @events.size { number - @skipped - 1 } else { none }
}

// Each thread's events, as indexes. The threads are in the order of their first lines.
pub fn Log.threads(self) -> Map<Text, List<Int>> {
  var threads = Map<Text, List<Int>>()
  for at, event in @events { threads.get_or_insert(event.thread, []).push(at) }
  threads
}

// Every identifier in the log, including its threads' names, in the order that they first appear.
pub fn Log.identifiers(self) -> Set<Text> {
  var found = Set<Text>()
  for event in @events {
    found.add(event.thread)
    found.extend(event.identifiers)
  }

  found
}

// Whether the line names a part of the resource, such as a row of a table.
pub fn Event.names_part_of(self, whole: Str) -> Bool {
  @touches.any(touch => touch.is_partial and touch.resource == whole)
}

// The event's shape and identifiers as one text to compare, with each identifier renamed.
pub fn Event.spelled(self, rename: fn(Str) -> Text) -> Text {
  var spelling = copy @shape
  for identifier in @identifiers { spelling.add("\n{rename(identifier)}") }
  spelling
}
