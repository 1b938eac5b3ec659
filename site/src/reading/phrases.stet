// Joins tokens into phrases, such as a path or "stock:sku-12", and notes what stands between them.
import ./tokens { Token }

// What separates a phrase from the one before it. A `:field` is `=` or `:`, as after a field's
// name, and a `:bracket` is one that opens.
pub type Gap = space | field | bracket | other

// A phrase has the tokens from `from` up to, but not including, `to`. A key has `=` right after it.
pub data Phrase {
  text: Str,
  lower: Text,
  from: Int,
  to: Int,
  gap: Gap,
  is_quoted: Bool,
  is_key: Bool,
}

// What's in quotes may be one name or a whole sentence. `ends_with_name` is given the phrases so
// far, with all of it as the last, and says whether to leave it in one piece.
pub fn phrases_of(
  line: Str,
  tokens: [Token],
  ends_with_name: fn([Phrase]) -> Bool,
) -> List<Phrase> {
  var phrases = List<Phrase>(), at = 0
  while at < tokens.size {
    previous_end = phrases.last()?.to else 0
    to = if can_start(tokens[at]) { phrase_end(tokens, at) } else { at }
    if quoted_end(tokens, at) is some(end) and end > to {
      phrases.push(Phrase { ..phrase_of(line, tokens, previous_end, at, end), is_quoted: true })
      if ends_with_name(phrases) {
        at = end
        continue
      }

      phrases.truncate(phrases.size - 1)
    }

    if to > at { phrases.push(phrase_of(line, tokens, previous_end, at, to)) }
    at = max(to, at + 1)
  }

  phrases
}

fn phrase_of(line: Str, tokens: [Token], previous_end: Int, from: Int, to: Int) -> Phrase {
  text = line[tokens[from].start..tokens[to - 1].end()]
  Phrase {
    text,
    lower: text.lower_ascii(),
    from,
    to,
    gap: gap_of(tokens[previous_end..from]),
    is_quoted: from > 0 and tokens[from - 1].is_quote() and tokens.get(to)?.is_quote() == true,
    is_key: is_joined(tokens, to) and tokens[to].text == "=",
  }
}

// Where the quoted text that starts at `from` ends. An apostrophe neither opens nor closes one, and
// a last slash is left out, as it is without quotes.
fn quoted_end(tokens: [Token], from: Int) -> Int? {
  if not is_joined(tokens, from) or not tokens[from - 1].is_quote() { return none }
  open = from - 1
  is_after_word = is_joined(tokens, open) and tokens[open - 1].kind != :symbol
  if is_after_word or tokens[from].text is "," | ":" | "}" | "]" { return none }
  for at in from..tokens.size {
    if tokens[at].kind == :thread { return none }
    is_before_word = is_joined(tokens, at + 1) and tokens[at + 1].kind != :symbol
    if tokens[at].text == tokens[open].text and not is_before_word {
      last = try tokens[from..at].find_last_where(token => token.text is not ("/" | "\\"))
      return from + last + 1
    }
  }

  none
}

// Whether there's a token at `at` that follows another with no space between them.
fn is_joined(tokens: [Token], at: Int) -> Bool {
  0 < at < tokens.size and tokens[at].start == tokens[at - 1].end()
}

fn can_start(token: Token) -> Bool {
  match token.kind {
    :word | :identifier | :number => true
    // A long id may look like the seconds since 1970.
    :time => token.text.bytes.all(c => c.is_digit())
    else => token.text is "/" | "." | "~" | "#"
  }
}

// Punctuation at the end is left out, since it belongs to the sentence.
fn phrase_end(tokens: [Token], from: Int) -> Int {
  var end = from
  for at in from..tokens.size {
    token = tokens[at]
    if token.kind == :thread or (at > from and token.start > tokens[at - 1].end()) { break }
    if token.kind != :symbol {
      end = at + 1
    } else if token.text is not ("/" | "\\" | "." | ":" | "@" | "#" | "~" | "-" | "$") {
      break
    }
  }

  end
}

// A quote inside a quoted message has a backslash before it.
fn gap_of(between: [Token]) -> Gap {
  is_escaped = between.last()?.is_quote() == true
  match between.filter(token => not token.is_quote() and not (is_escaped and token.text == "\\")) {
    [] => :space
    [only] if only.text is "=" | ":" => :field
    [only] if only.text is "[" | "(" | "<" => :bracket
    else => :other
  }
}
