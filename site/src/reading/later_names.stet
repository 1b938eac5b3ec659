// Finds a thread's name that comes after a logger's, as in "09:15:02 - shop - Thread-1 - INFO". The
// two could also be the first words of a message, so some such names are trusted more than others.
import ./thread_names { is_set_off }
import ./threads { bare_name, bracketed_name, header_end, value_after }
import ./words/forms { is_inflected, is_thread_field }
import ./words/levels { is_level }
import ./words/tokens { Span, Token, closer_of, unbroken_end }
import ./words/verbs { is_verb }
import ./words/vocabulary

// A sure name outweighs a field such as `thread=main`, and a likely one the message's "thread 5". A
// possible one counts only if the line has no other.
pub type Trust = sure | likely | possible
pub data LaterName { span: Span, trust: Trust }

// `at` is where the header ends, and a logger's name would start.
pub fn later_name(tokens: [Token], at: Int) -> LaterName? {
  gap = try logger_end(tokens, at)
  start = gap + header_end(tokens[gap..])
  span = try (bracketed_name(tokens, start) else bare_name(tokens, start))
  end = closer_of(tokens, start).map(close => close + 1) else span.to
  says_thread = tokens[span.from..span.to].any(has_thread)
  is_usual = says_thread or bare_name(tokens, span.from) is not none
  is_apart = start > gap and is_set_off(tokens, end)
  trust: Trust = if bare_name(tokens, at) is not none {
    // A logger may be called "main" or "worker1". Otherwise the first name is the thread's.
    is_logger = not tokens[at].text.has('-') and not has_thread(tokens[at])
    if is_logger and is_apart and says_thread { :sure } else { return none }
  } else if is_apart and is_usual {
    :sure
  } else if not tokens[..at].any(token => token.kind == :time) {
    return none
  } else if start == at + 1 and starts_message(tokens[at]) {
    // "started Thread-1" is a whole message, but "store Thread-1 wrote x" has a logger.
    next = try tokens.get(end)
    if is_usual and is_verb(next.text.lower_ascii()) {
      :likely
    } else if says_thread {
      :possible
    } else {
      return none
    }
  } else if is_usual or is_apart {
    // In "Till - Thread-1 is up" and "join Thread-1 thread=main", the name may be the message's.
    follows_mark = tokens[start - 1].kind == :symbol and not tokens[gap..start].any(is_level)
    if says_thread and not follows_mark and not is_field_at(tokens, end) { :sure } else { :likely }
  } else if tokens[start].text == "[" {
    :possible
  } else {
    return none
  }

  LaterName { span, trust }
}

// A logger's name is unbroken, and ends sooner only as in "shop:Thread-1:".
fn logger_end(tokens: [Token], from: Int) -> Int? {
  if (try tokens.get(from)).kind == :symbol or is_field_at(tokens, from) { return none }
  end = unbroken_end(tokens, from)
  for at in from..end {
    if tokens[at].text is "=" | "(" { return none }
    is_between_colons = tokens[at].text == ":" and at + 2 < end and tokens[at + 2].text == ":"
    if is_between_colons and has_thread(tokens[at + 1]) { return at }
  }

  end
}

fn has_thread(token: Token) -> Bool { token.text.lower_ascii().contains("thread") }

fn is_field_at(tokens: [Token], at: Int) -> Bool {
  tokens.get(at) is some(token)
    and is_thread_field(token.text.lower_ascii())
    and value_after(tokens, at) is not none
}

// As "started", "wrote" and "the" would.
fn starts_message(token: Token) -> Bool {
  word = token.text.lower_ascii()
  is_verb(word)
    or (is_inflected(word) and not vocabulary.inflected_names.has(word))
    or vocabulary.fillers.has(word)
}
