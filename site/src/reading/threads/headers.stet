// Reads a line's header, which is the times, levels, numbers and punctuation before its first word.
import ../words/levels { is_level, is_level_letter }
import ../words/tokens { Span, Token }
import ./thread_names { bracketed_name, is_fraction }

// Where the header ends, and a thread's or a logger's name may start.
pub fn header_end(tokens: [Token]) -> Int {
  for at, token in tokens {
    is_skipped = match token.kind {
      :time | :number => true
      :symbol => bracketed_name(tokens, at) is none
      else => is_level(token)
    }

    if not is_skipped { return at }
  }

  tokens.size
}

pub fn has_time(header: [Token]) -> Bool { header.any(token => token.kind == :time) }

// As in "01-08 09:15:02.114  4211  4250 I Till: open", where the process's number comes first.
pub fn logcat_thread(tokens: [Token]) -> Span? {
  [time, process, thread, level, ..] = tokens else return none
  fits = time.kind == :time and process.is_digits() and thread.is_digits()
  if fits and is_level_letter(level) { Span { from: 2, to: 3 } } else { none }
}

// As in "I0108 09:15:02.114237 4250 till.cc:12] open".
pub fn glog_thread(tokens: [Token]) -> Span? {
  [level, time, thread, ..] = tokens else return none
  fits = is_level_letter(level) and time.kind == :time and time.start == level.end()
  if fits and thread.is_digits() { Span { from: 2, to: 3 } } else { none }
}

// Other formats too put the thread's number after the time, and after the process's if that's
// there.
pub fn numbered_thread(header: [Token]) -> Span? {
  if not has_time(header) { return none }
  at = try header.find_last_where(token => {
    token.kind == :number and token.text.size >= 3 and not is_fraction(token)
  })

  Span { from: at, to: at + 1 }
}
