// Finds the part of a line that says which thread wrote it.
import ../words/forms { is_thread_field }
import ../words/levels { is_level }
import ../words/tokens { Span, Token }
import ./fields { mention, own_field }
import ./headers { glog_thread, header_end, logcat_thread, numbered_thread }
import ./leading_names { leading_name, name_after_logger }
import ./thread_names { bracketed_name, whole_value }
import ./trust { Trust }

// `field` names the field that holds the thread, or numbers its square brackets as in "[2]", or is
// empty to try the usual formats.
pub fn find_thread(tokens: [Token], field: Str) -> Span? {
  if field.strip_prefix("[")?.strip_suffix("]")?.parse_digits(10) is some(number) {
    span = try square_brackets(tokens).get(number - 1)
    return if span.from < span.to { span } else { none }
  }

  at = header_end(tokens)
  if field.is_empty() {
    return in_known_place(tokens, at) else most_trusted(tokens, at)
  }

  wanted = field.lower_ascii()
  own_field(tokens, at, word => word == wanted) else mention(tokens, word => word == wanted)
}

// Some formats have a place for the thread, whatever the rest of the line says.
fn in_known_place(tokens: [Token], at: Int) -> Span? {
  // Some programs that write as glog does have their process's number there.
  if glog_thread(tokens) is some(span) { return own_field(tokens, at, is_thread_field) else span }
  logcat_thread(tokens) else bracketed_name(tokens, at)
}

// The start of the line is trusted most, since a message may well mention another thread.
fn most_trusted(tokens: [Token], at: Int) -> Span? {
  name = leading_name(tokens, at)
  for trust in Trust.all {
    span = match trust {
      :sure_name | :likely_name | :possible_name if name?.trust == trust => name?.span
      :sure_name | :likely_name | :possible_name => none
      :field => own_field(tokens, at, is_thread_field).map(value => whole_value(tokens, value))
      :mention => mention(tokens, is_thread_field).map(value => whole_value(tokens, value))
      :header_number => numbered_thread(tokens[..at])
    }

    if span is not none { return span }
  }

  none
}

// The numbers in the header that come before the thread, such as an uptime or the process's. One
// that a word follows is the start of the message.
pub fn stamps_before(tokens: [Token], thread: Span) -> List<Int> {
  header = header_end(tokens)
  is_later = header < thread.from and name_after_logger(tokens, header)?.span == thread
  List
    .filled_by(if is_later { thread.from } else { min(header, thread.from) }, at => at)
    .filter(at => {
      next = tokens[at + 1]
      tokens[at].kind == :number and (next.kind != :word or is_level(next) or at + 1 == thread.from)
    })
}

// What stands in each pair of square brackets, in the order that they open.
fn square_brackets(tokens: [Token]) -> List<Span> {
  var pairs = List<Span>(), open = List<Int>()
  for at, token in tokens {
    if token.text == "[" { open.push(at + 1) }
    if token.text == "]" and open.pop() is some(from) { pairs.push(Span { from, to: at }) }
  }

  pairs.sorted_by(pair => pair.from)
}
