// Finds the part of a line that says which thread wrote it.
import ./later_names { later_name }
import ./thread_names { whole_bare_name, whole_nested_name, whole_value }
import ./words/forms { is_t_number, is_thread_field }
import ./words/levels { is_level, is_level_letter }
import ./words/tokens { Span, Token, closer_of, unbroken_end }

const longest_name = 60

// `field` names the field that holds the thread, or numbers its square brackets as in "[2]", or is
// empty to try the usual formats. There the start of the line is trusted most, since a message may
// well mention another thread.
pub fn find_thread(tokens: [Token], field: Str) -> Span? {
  if field.strip_prefix("[")?.strip_suffix("]")?.parse_digits(10) is some(number) {
    span = try square_brackets(tokens).get(number - 1)
    return if span.from < span.to { span } else { none }
  }

  at = header_end(tokens)
  if not field.is_empty() {
    wanted = field.lower_ascii()
    return own_field(tokens, at, word => word == wanted)
      else mention(tokens, word => word == wanted)
  }

  if logcat_thread(tokens) is some(span) { return span }

  // Some programs that write as glog does have their process's number there.
  if glog_thread(tokens) is some(span) { return own_field(tokens, at, is_thread_field) else span }

  if bracketed_name(tokens, at) is some(span) { return span }
  later = later_name(tokens, at)
  if later is some(name) and name.trust == :sure { return name.span }

  // Without a dot, what's before the brackets may be a word of the message and not a logger.
  has_logger = tokens.get(at + 1)?.text == "."
  numbered = numbered_thread(tokens[..at])
  bare_name(tokens, at)
    else (if has_logger { name_after_logger(tokens, at) } else { none })
    else own_field(tokens, at, is_thread_field).map(value => whole_value(tokens, value))
    else name_after_logger(tokens, at)
    else (if later?.trust == :likely and numbered is none { later?.span } else { none })
    else mention(tokens, is_thread_field).map(value => whole_value(tokens, value))
    else numbered
    else later?.span
}

// The numbers in the header that come before the thread, such as an uptime or the process's. One
// that a word follows is the start of the message.
pub fn stamps_before(tokens: [Token], thread: Span) -> List<Int> {
  header = header_end(tokens)
  is_later = header < thread.from and later_name(tokens, header)?.span == thread
  List
    .filled_by(if is_later { thread.from } else { min(header, thread.from) }, at => at)
    .filter(at => {
      next = tokens[at + 1]
      tokens[at].kind == :number and (next.kind != :word or is_level(next) or at + 1 == thread.from)
    })
}

// What stands in each pair of square brackets, in the order that they open.
fn square_brackets(tokens: [Token]) -> List<Span> {
  var pairs = List<Span>(), open = List<Int>()
  for at, token in tokens {
    if token.text == "[" { open.push(at + 1) }
    if token.text == "]" and open.pop() is some(from) { pairs.push(Span { from, to: at }) }
  }

  pairs.sorted_by(pair => pair.from)
}

// Skips the times, levels, process ids and punctuation that come before a thread's name.
pub fn header_end(tokens: [Token]) -> Int {
  for at, token in tokens {
    is_skipped = match token.kind {
      :time | :number => true
      :symbol => bracketed_name(tokens, at) is none
      else => is_level(token)
    }

    if not is_skipped { return at }
  }

  tokens.size
}

// As in "[pool-1-thread-2]", "(Test worker)" or "[thread 12]", but not "[INFO]" or "[a, b]".
pub fn bracketed_name(tokens: [Token], open: Int) -> Span? {
  closer = match (try tokens.get(open)).text {
    "[" => "]"
    "(" => ")"
    else => return none
  }

  from = open + 1
  first_close = from + (try tokens[from..].find_where(token => token.text == closer))
  inside = Span { from, to: closer_of(tokens, open) else first_close }
  if mention(tokens[from..inside.to], is_thread_field) is some(value) {
    return whole_value(tokens, Span { from: from + value.from, to: from + value.to })
  }

  if not is_name(tokens[from..first_close]) { return none }
  if inside.to == first_close { inside } else { whole_nested_name(tokens, inside, first_close) }
}

pub fn is_name(tokens: [Token]) -> Bool {
  tokens.any(token => token.kind != :symbol and not is_level(token) and not is_fraction(token))
    and not tokens.any(token => token.kind == :time or token.text is "," | "=")
    and tokens[tokens.size - 1].end() - tokens[0].start <= longest_name
}

// Such as the seconds since a machine started, in "[  12.345678]".
pub fn is_fraction(token: Token) -> Bool { token.kind == :number and token.text.has('.') }

// As in "MainThread", "worker-3" or "T1".
pub fn bare_name(tokens: [Token], at: Int) -> Span? {
  token = try tokens.get(at)
  word = token.text.lower_ascii()
  is_numbered = token.kind == :identifier
    and (word.contains("thread") or word.contains("worker") or is_t_number(word))
  is_main = word is "main" | "mainthread" and tokens.get(at + 1)?.text != "."
  if is_numbered { return whole_bare_name(tokens, at) }
  if is_main { Span { from: at, to: at + 1 } } else { none }
}

// A field of the line itself, as in `thread=main` or `"thread": "Test worker"`, and not words in
// its message. Only at `start`, where the header ends, will `goroutine 12` do.
fn own_field(tokens: [Token], start: Int, is_wanted: fn(Str) -> Bool) -> Span? {
  var opened: Int? = none
  for at, token in tokens {
    if token.text == "\"" and tokens.get(at - 1)?.text != "\\" {
      opened = if opened is none { at } else { none }
    }

    if token.kind == :symbol or not is_wanted(token.text.lower_ascii()) { continue }
    next = try tokens.get(at + 1)
    is_key = if opened is some(quote) {
      quote == at - 1 and next.is_quote()
    } else {
      next.kind == :symbol
    }

    if (is_key or at == start) and value_after(tokens, at) is some(value) { return value }
  }

  none
}

// The first wanted word that has a value, wherever it stands.
fn mention(tokens: [Token], is_wanted: fn(Str) -> Bool) -> Span? {
  for at, token in tokens {
    if token.kind == :symbol or not is_wanted(token.text.lower_ascii()) { continue }
    if value_after(tokens, at) is some(value) { return value }
  }

  none
}

pub fn value_after(tokens: [Token], name: Int) -> Span? {
  var next = name + 1
  if tokens.get(next)?.kind == :number { return Span { from: next, to: next + 1 } }
  if tokens.get(next)?.is_quote() == true { next += 1 }
  if tokens.get(next)?.text is some("=" | ":") { value_at(tokens, next + 1) } else { none }
}

fn value_at(tokens: [Token], at: Int) -> Span? {
  first = try tokens.get(at)
  span = if first.is_quote() {
    size = try tokens[at + 1..].find_where(token => token.text == first.text)
    Span { from: at + 1, to: at + 1 + size }
  } else {
    Span { from: at, to: unbroken_end(tokens, at) }
  }

  if span.from < span.to { span } else { none }
}

// As in "09:15:02 INFO com.shop.Till [main] open".
fn name_after_logger(tokens: [Token], at: Int) -> Span? {
  if not tokens[..at].any(token => token.kind == :time) { return none }
  open = unbroken_end(tokens, at)
  has_brackets = tokens[at..open].any(token => token.text is ")" | "]" | "}")
  if tokens.get(open)?.text == "[" and not has_brackets {
    bracketed_name(tokens, open)
  } else {
    none
  }
}

// As in "01-08 09:15:02.114  4211  4250 I Till: open", where the process's number comes first.
fn logcat_thread(tokens: [Token]) -> Span? {
  [time, process, thread, level, ..] = tokens else return none
  fits = time.kind == :time and process.is_digits() and thread.is_digits()
  if fits and is_level_letter(level) { Span { from: 2, to: 3 } } else { none }
}

// As in "I0108 09:15:02.114237 4250 till.cc:12] open".
fn glog_thread(tokens: [Token]) -> Span? {
  [level, time, thread, ..] = tokens else return none
  fits = is_level_letter(level) and time.kind == :time and time.start == level.end()
  if fits and thread.is_digits() { Span { from: 2, to: 3 } } else { none }
}

// Other formats too put the thread's number after the time, and after the process's if that's
// there.
fn numbered_thread(header: [Token]) -> Span? {
  if not header.any(token => token.kind == :time) { return none }
  at = try header.find_last_where(token => {
    token.kind == :number and token.text.size >= 3 and not is_fraction(token)
  })

  Span { from: at, to: at + 1 }
}
