// Finds the thread in a field such as `thread=main`, or in a mention such as "thread 5".
import ../words/forms { is_thread_field }
import ../words/tokens { Span, Token, unbroken_end }

// A field of the line itself, as in `thread=main` or `"thread": "Test worker"`, and not words in
// its message. Only at `start`, where the header ends, will `goroutine 12` do.
pub fn own_field(tokens: [Token], start: Int, is_wanted: fn(Str) -> Bool) -> Span? {
  var opened: Int? = none
  for at, token in tokens {
    if token.text == "\"" and tokens.get(at - 1)?.text != "\\" {
      opened = if opened is none { at } else { none }
    }

    if token.kind == :symbol or not is_wanted(token.text.lower_ascii()) { continue }
    next = try tokens.get(at + 1)
    is_key = if opened is some(quote) {
      quote == at - 1 and next.is_quote()
    } else {
      next.kind == :symbol
    }

    if (is_key or at == start) and value_after(tokens, at) is some(value) { return value }
  }

  none
}

// The first wanted word that has a value, wherever it stands.
pub fn mention(tokens: [Token], is_wanted: fn(Str) -> Bool) -> Span? {
  for at, token in tokens {
    if token.kind == :symbol or not is_wanted(token.text.lower_ascii()) { continue }
    if value_after(tokens, at) is some(value) { return value }
  }

  none
}

// Whether a field such as `tid=7` starts at `at`.
pub fn is_field_at(tokens: [Token], at: Int) -> Bool {
  tokens.get(at) is some(token)
    and is_thread_field(token.text.lower_ascii())
    and value_after(tokens, at) is not none
}

fn value_after(tokens: [Token], name: Int) -> Span? {
  var next = name + 1
  if tokens.get(next)?.kind == :number { return Span { from: next, to: next + 1 } }
  if tokens.get(next)?.is_quote() == true { next += 1 }
  if tokens.get(next)?.text is some("=" | ":") { value_at(tokens, next + 1) } else { none }
}

fn value_at(tokens: [Token], at: Int) -> Span? {
  first = try tokens.get(at)
  span = if first.is_quote() {
    size = try tokens[at + 1..].find_where(token => token.text == first.text)
    Span { from: at + 1, to: at + 1 + size }
  } else {
    Span { from: at, to: unbroken_end(tokens, at) }
  }

  if span.from < span.to { span } else { none }
}
