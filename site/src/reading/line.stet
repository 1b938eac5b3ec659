// Reads one line of a log: who wrote it, what it touches, and which parts change between runs.
import json { Json }
import ./resources/touches { Pattern, Touch, find_touches }
import ./threads/threads { find_thread, stamps_before }
import ./words/forms { is_number }
import ./words/identifiers { is_id_label, mark_as_identifiers }
import ./words/levels { is_error_level }
import ./words/times { is_alphanumeric_at }
import ./words/tokens { Span, Token, field_label, tokenize }
import ./words/vocabulary

// What the person has said about how to read the logs. See `find_thread` and `find_touches`.
pub data Format { thread_field: Text = "", watched: List<Text> = [] }
pub Format is Json

pub data Line { tokens: List<Token>, touches: List<Touch> }

// A shorter number than this, such as the 17 in "row 17", may well turn up with another meaning.
const distinctive_digits = 4

pub fn read_line(text: Str, format: Format) -> Line {
  var tokens = tokenize(text)
  var touches = List<Touch>(), stamps = List<Int>()

  // A line that no thread has signed can't show that two threads met, so it touches nothing.
  if find_thread(tokens, format.thread_field) is some(span) {
    stamps = stamps_before(tokens, span)
    start = tokens[span.from].start
    name = text[start..tokens[span.to - 1].end()]
    tokens.remove_range(span.from + 1, span.to)
    tokens[span.from] = Token { text: name, start, kind: :thread }
    touches = find_touches(text, tokens, format.watched)
  }

  for touch in touches {
    mark_as_identifiers(edit tokens[touch.from..touch.to])
    if touch.container is some(span) { mark_as_identifiers(edit tokens[span.from..span.to]) }
  }

  for at in 0..tokens.size {
    if tokens[at].kind is not (:number | :word | :time) { continue }
    if is_id_label(field_label(tokens[..at])) {
      tokens[at].kind = :identifier
    } else if tokens[at].kind == :number and stamps.has(at) {
      tokens[at].kind = :stamp
    }
  }

  Line { tokens, touches }
}

// What's left when all that changes between runs is masked. One statement always has one shape.
pub fn Line.shape(self) -> Text {
  var shape = ""
  for token in @tokens {
    shape.add(match token.kind {
      :word | :symbol => token.text
      :time => "<time>"
      :identifier => "<id>"
      :number | :stamp => "<number>"
      :thread => "<thread>"
    })

    shape.push(' ')
  }

  shape
}

// The identifier that the token at `at` spells. A short number is told apart by the word before it,
// so that row 17 and thread 17 can each have their own counterpart.
pub fn Line.identifier_at(self, at: Int) -> Text {
  token = @tokens[at]
  if not is_short_number(token) { return "{token.text}" }
  if token.kind == :thread { return "thread {token.text}" }
  if @touches.first_where(touch => touch.from <= at < touch.to) is some(touch) {
    if touch.to == at + 1 and label_in(touch.resource, token.text) is some(label) {
      return "{label} {token.text}"
    }

    if spelled_out(@tokens[touch.from..at + 1]) is some(spelling) { return spelling }
  }

  label = @tokens[..at].last_where(earlier => earlier.kind == :word)
  "{label?.text else "number"} {token.text}"
}

// A name starts with its container's, wherever the line has that. A URL as a whole lacks the
// identifiers in its query, and "order #17" has the pattern of "order 17".
pub fn Line.pattern_of(self, touch: Touch) -> Pattern {
  name = without_number_signs(touch.resource)
  container = touch.container else Span { from: 0, to: 0 }
  var pattern = Pattern {}, end = 0
  for span in [container, Span { from: touch.from, to: touch.to }] {
    for at in span.from..span.to {
      token = @tokens[at]
      if token.kind != :identifier { continue }
      start = find_word(name, token.text, end) else continue
      pattern.shape.add("{name[end..start]}\n")
      pattern.identifiers.push(@identifier_at(at))
      end = start + token.text.size
    }
  }

  pattern.shape.add(name[end..])
  pattern
}

pub fn without_number_signs(resource: Str) -> Text { resource.replace(" #", " ") }

// Where the word next stands by itself, and not inside a longer one.
fn find_word(text: Str, word: Str, from: Int) -> Int? {
  var start = from
  loop {
    start += try text.bytes[start..].find_bytes(word)
    if not is_alphanumeric_at(text, start - 1) and not is_alphanumeric_at(text, start + word.size) {
      return start
    }

    start += 1
  }
}

fn is_short_number(token: Token) -> Bool {
  token.text.size < distinctive_digits and token.is_digits()
}

// A number that has no word of its own in a name, as in "/17" or "/tiles/3/17", is told apart by
// what leads up to it there. `name` ends with the number.
fn spelled_out(name: [Token]) -> Text? {
  word = name.find_last_where(token => token.kind == :word)
  part = name[(word else 0)..]
  if word is not none and part.count(is_short_number) == 1 { return none }
  part.map(token => token.text).join("")
}

// The word before the number that a resource's name ends with. That isn't always the word before it
// in the line, since `account id=17` is named "account 17". Each table numbers its own rows, so a
// row, a key or a second index keeps all that comes before it.
fn label_in(resource: Str, number: Str) -> Str? {
  start = try (try resource.strip_suffix(number)).trim_suffix("#").strip_suffix(" ")
  word = start.cut_last(' ').1 else start
  if vocabulary.numbered_nouns.has(word) or is_number(word) { start } else { word }
}

pub fn Line.is_error(self) -> Bool {
  for at, token in @tokens {
    if token.kind != :word { continue }
    is_exception = token.text.ends_with("Exception") or token.text.ends_with("Error")
    if is_exception or is_error_level(@tokens, at) { return true }
  }

  false
}
