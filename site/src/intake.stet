// Checks what a person offers as a log, before any time is spent comparing it.
import ./reading/bounds { Bounds, Excerpt }
import ./reading/line { Format }
import ./reading/log { Log, no_thread }

pub const most_megabytes = 20
pub const most_bytes = most_megabytes * 1_000_000
pub const most_lines = 100_000

pub type Problem = unreadable | empty | too_large | too_long | not_text

pub fn Problem.sentence(self) -> Text {
  match self {
    :unreadable => "That file couldn't be read."
    :empty => "That log is empty."
    :too_large => "That log is over {most_megabytes} MB. Cut it down to the one test."
    :too_long => "That log has over {most_lines.with_commas()} lines. Cut it down to the one test."
    :not_text => "That isn't UTF-8 text. If it's compressed or in UTF-16, convert it first."
  }
}

const byte_order_mark: [u8] = [0xef, 0xbb, 0xbf]

// A few stray bytes are common in a log, so they're replaced and the rest is kept.
pub fn text_of(bytes: [u8]) -> Text {
  (bytes.strip_prefix(byte_order_mark) else bytes).utf8_lossy()
}

pub fn problem_with(text: Str) -> Problem? {
  if text.size > most_bytes { return :too_large }
  if text.is_blank() { return :empty }
  if text.first_bytes(1000).has(0) { return :not_text }
  if text.lines().size > most_lines { :too_long } else { none }
}

const preview_bytes = 30_000

// The threads at the start of a log, so that a person can see at once if its format is understood.
pub fn first_threads(text: Str, thread_field: Str) -> List<Text> {
  start = text.first_bytes(preview_bytes)
  (whole_lines, _) = if start.size < text.size { start.cut_last('\n') } else { (start, none) }
  Log(whole_lines, Format { thread_field }).threads().keys().filter(name => name != no_thread)
}

// What's known of a log before it's compared. It has no excerpt if both texts are empty.
pub data Glance { excerpt: Excerpt?, threads: List<Text> }

// This is none if the log lacks the Start text.
pub fn glance_at(text: Str, thread_field: Str, bounds: Bounds) -> Glance? {
  if bounds.is_empty() {
    return Glance { excerpt: none, threads: first_threads(text, thread_field) }
  }

  lines = text.lines()
  excerpt = try bounds.excerpt_of(lines)
  Glance {
    excerpt,
    threads: first_threads(lines[excerpt.from..excerpt.to].join("\n"), thread_field),
  }
}
