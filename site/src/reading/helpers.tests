import ./log { Event, Log }
import ./resources/touches { find_touches }
import ./words/tokens { tokenize }

// The tests write a log with "|" between its lines, to keep it short.
pub fn with_breaks(log: Str, line_break: Str = "\n") -> Text { log.replace("|", line_break) }

// A log's first line, as it's read.
pub fn event(text: Str) -> Event { Log(text).events[0] }

// What a whole line does to each resource.
pub fn touched(line: Str) -> List<Text> {
  event(line).touches.map(touch => "{touch.access.name} {touch.resource}")
}

// The same for a message, which needs no thread. A whole that it names a part of is marked.
pub fn touches(line: Str, watched: [Text] = []) -> List<Text> {
  find_touches(line, tokenize(line), watched).map(touch => {
    "{touch.access.name} {if touch.is_partial { "part of " } else { "" }}{touch.resource}"
  })
}

// Just the rows and keys among those.
pub fn rows_and_keys(line: Str) -> List<Text> {
  find_touches(line, tokenize(line), [])
    .map(touch => touch.resource)
    .filter(name => name.contains("row ") or name.contains("key "))
}
