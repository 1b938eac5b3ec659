// The tests write a log with "|" between its lines, to keep it short.
pub fn with_breaks(log: Str, line_break: Str = "\n") -> Text { log.replace("|", line_break) }
