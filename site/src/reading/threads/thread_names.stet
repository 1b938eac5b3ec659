// Tells what looks like a thread's name, and where that starts and ends. If a name were cut short,
// two threads could be taken for one.
import ../words/forms { is_inflected, is_t_number, is_thread_field, speaks_of_request }
import ../words/identifiers { is_id_label }
import ../words/levels { is_level, is_level_in_capitals, is_level_letter }
import ../words/tokens { Span, Token, closer_of, is_joined, unbroken_end }
import ../words/verbs { is_verb }
import ../words/vocabulary
import ./fields { mention }

const longest_name = 60

// As in "[pool-1-thread-2]", "(Test worker)" or "[thread 12]", but not "[INFO]" or "[a, b]".
pub fn bracketed_name(tokens: [Token], open: Int) -> Span? {
  closer = match (try tokens.get(open)).text {
    "[" => "]"
    "(" => ")"
    else => return none
  }

  from = open + 1
  first_close = from + (try tokens[from..].find_where(token => token.text == closer))
  inside = Span { from, to: closer_of(tokens, open) else first_close }
  if mention(tokens[from..inside.to], is_thread_field) is some(value) {
    return whole_value(tokens, Span { from: from + value.from, to: from + value.to })
  }

  if not is_name(tokens[from..first_close]) { return none }
  if inside.to == first_close { inside } else { whole_nested_name(tokens, inside, first_close) }
}

fn is_name(tokens: [Token]) -> Bool {
  tokens.any(token => token.kind != :symbol and not is_level(token) and not is_fraction(token))
    and not tokens.any(token => token.kind == :time or token.text is "," | "=")
    and tokens[tokens.size - 1].end() - tokens[0].start <= longest_name
}

// Such as the seconds since a machine started, in "[  12.345678]".
pub fn is_fraction(token: Token) -> Bool { token.kind == :number and token.text.has('.') }

// As in "MainThread", "worker-3" or "T1".
pub fn bare_name(tokens: [Token], at: Int) -> Span? {
  token = try tokens.get(at)
  word = token.text.lower_ascii()
  is_numbered = token.kind == :identifier
    and (word.contains("thread") or word.contains("worker") or is_t_number(word))
  is_main = word is "main" | "mainthread" and tokens.get(at + 1)?.text != "."
  if is_numbered { return whole_bare_name(tokens, at) }
  if is_main { Span { from: at, to: at + 1 } } else { none }
}

// The name that starts with a word such as "worker-1", as "worker-1[io]-2" and "worker-1.2" do.
fn whole_bare_name(tokens: [Token], from: Int) -> Span {
  var to = from + 1
  while is_joined(tokens, to) {
    mark = tokens[to].text
    if mark == "[" and closer_of(tokens, to) is some(close) and is_name(tokens[to + 1..close]) {
      to = close + 1
    } else if tokens[to].kind != :symbol {
      to += 1
    } else if mark is "." | "#" and is_joined(tokens, to + 1) and tokens[to + 1].kind == :number {
      to += 2
    } else {
      break
    }
  }

  Span { from, to: if has_target(tokens, from) { from + 4 } else { to } }
}

// Python adds the function that a thread runs, as in "Thread-1 (run) - INFO".
fn has_target(tokens: [Token], from: Int) -> Bool {
  [name, open, target, close, ..] = tokens[from..] else return false
  name.text.starts_with("Thread-")
    and (open.text, close.text) == ("(", ")")
    and target.text[0] is 'a'..='z' | '_'
    and is_set_off(tokens, from + 4)
}

// Whether a level in capitals, or a dash or a bar by itself, comes at `at`. The header then goes
// on.
pub fn is_set_off(tokens: [Token], at: Int) -> Bool {
  token = tokens.get(at) else return false
  is_divider(tokens, at) or is_level_in_capitals(token)
}

fn is_divider(tokens: [Token], at: Int) -> Bool {
  mark = tokens.get(at)?.text
  mark == "|" or (mark == "-" and not is_joined(tokens, at))
}

// "thread 1" may have more of its name on either side, and `thread=a` after it, if the line shows
// where that ends. A value in quotes is already whole, and so is a number that's given to a field.
pub fn whole_value(tokens: [Token], value: Span) -> Span {
  before = tokens[value.from - 1]
  is_field = before.kind == :symbol
  is_number = tokens[value.from..value.to].all(it => it.is_digits())
  if before.is_quote() or (is_field and is_number) { return value }
  pairs = brackets_around(tokens, value)
  inside = (if is_field { pairs.last() } else { pairs.first() })
    else dashes_around(tokens, value)
    else return value
  held = tokens[inside.from..inside.to]
  is_message = inside.to + 1 == tokens.size and held.any(it => is_verb(it.text.lower_ascii()))
  if is_message { return value }
  to = inside.from + name_end(held, value.to - inside.from, field_marks)
  if is_field { return Span { ..value, to } }
  from = inside.from + name_start(held, value.from - 1 - inside.from)

  // A plain "thread 12" is known by its number, as `tid=12` is.
  if tokens[from..to].count(it => it.kind != :symbol) == 2 { value } else { Span { from, to } }
}

// What stands in each pair that the span is in, from the outermost.
fn brackets_around(tokens: [Token], span: Span) -> List<Span> {
  var pairs = List<Span>()
  for open, token in tokens[..span.from] {
    if token.text is "[" | "(" and closer_of(tokens, open) is some(close) and close >= span.to {
      pairs.push(Span { from: open + 1, to: close })
    }
  }

  pairs
}

// As in "- writer thread 1 -", but not "- done on thread 1 -".
fn dashes_around(tokens: [Token], value: Span) -> Span? {
  if not is_divider(tokens, value.to) { return none }
  from = 1 + (try tokens[..value.from].find_last_where(token => token.text is "-" | "|"))
  is_message = tokens[from..value.from].any(token => {
    word = token.text.lower_ascii()
    token.kind == :symbol
      or (is_inflected(word) and not is_level(token))
      or vocabulary.fillers.has(word)
  })

  if is_message or from == value.from { none } else { Span { from, to: value.to } }
}

// The name in brackets that have others inside them, the first of which closes at `inner`. A colon
// makes no field here, just as it makes none in "[worker:1]".
fn whole_nested_name(tokens: [Token], inside: Span, inner: Int) -> Span {
  held = tokens[inside.from..inside.to]
  first = pieces_of(held, 0).first_where(piece => inside.from + piece.to > inner)
  Span { ..inside, to: inside.from + name_end(held, first?.to else held.size, ["="]) }
}

const field_marks: List<Text> = ["=", ":"]

// A name that reaches `end` goes on up to the next remark.
fn name_end(tokens: [Token], take end: Int, marks: [Text]) -> Int {
  for piece in pieces_of(tokens, end) {
    if is_remark(tokens, piece, marks) { break }
    if has_text(tokens, piece) or (piece.from == end and is_joined(tokens, end)) { end = piece.to }
  }

  end
}

// A name that has the word at `word` goes back to the last remark. "writer: thread 1" has none.
fn name_start(tokens: [Token], word: Int) -> Int {
  has_colon = tokens.get(word - 1)?.text == ":" and tokens.get(word - 2)?.kind == :word
  var start = word
  for piece in reverse pieces_of(tokens[..if has_colon { word - 1 } else { word }], 0) {
    is_value = tokens.get(piece.from - 1)?.text is some("=" | ":")
    if is_value or is_remark(tokens, piece, field_marks) { break }
    if has_text(tokens, piece) or (piece.to == start and is_joined(tokens, start)) {
      start = piece.from
    }
  }

  start
}

// Each is unbroken, or is a separator.
fn pieces_of(tokens: [Token], from: Int) -> List<Span> {
  var pieces = List<Span>(), at = from
  while at < tokens.size {
    to = max(unbroken_end(tokens, at), at + 1)
    pieces.push(Span { from: at, to })
    at = to
  }

  pieces
}

// Whether a name may start or end with the piece. There a letter such as "I" is a level, though
// it's part of the name in "pool D thread 1".
fn has_text(tokens: [Token], piece: Span) -> Bool {
  if piece.to == piece.from + 1 and is_level_letter(tokens[piece.from]) { return false }
  tokens[piece.from..piece.to].any(token => token.kind != :symbol)
}

// Whether the piece is a time, a level or some of another field, such as `req=5` or "pid 4211". A
// number is part of a name only after a word.
fn is_remark(tokens: [Token], piece: Span, marks: [Text]) -> Bool {
  has_remark = tokens[piece.from..piece.to].any(token => {
    token.kind == :time
      or is_fraction(token)
      or (is_level(token) and not is_level_letter(token))
      or token.text is "," | ";" | "|" | "\""
      or marks.has(token.text)
  })

  if has_remark or tokens.get(piece.to)?.text == "=" { return true }
  if piece.to > piece.from + 1 { return false }
  (at, token) = (piece.from, tokens[piece.from])
  is_after_word = tokens.get(at - 1) is some(last) and last.kind == :word and not is_level(last)
  is_label(tokens, at)
    or is_label(tokens, at - 1)
    or (token.kind == :identifier and speaks_of_request(token.text.lower_ascii()))
    or (token.is_digits() and not is_after_word)
}

// As "request" is in "request 17", but not in "request handler". In capitals, "trace" is a level.
fn is_label(tokens: [Token], at: Int) -> Bool {
  label = tokens.get(at) else return false
  label.kind == :word
    and tokens.get(at + 1)?.kind is some(:number | :identifier)
    and (is_id_label(label.text) or speaks_of_request(label.text.lower_ascii()))
    and not is_level_in_capitals(label)
}
