// Joins tokens into phrases, such as a path or "stock:sku-12", and notes what stands between them.
import unicode
import ../words/forms { is_number, is_path, is_rooted }
import ../words/levels { stand_in_for }
import ../words/times
import ../words/tokens { Span, Token, is_joined }
import ../words/vocabulary

// What separates a phrase from the one before it. A `:field` is `=` or `:`, as after a field's
// name. A `:bracket` is one that opens, unless it's an `:index`, as both are in "grid[1][2]".
pub type Gap = space | field | bracket | index | other

// A phrase has the tokens from `from` up to, but not including, `to`. A key has `=` right after it.
// `term` is what it's looked up by in the vocabulary.
pub data Phrase {
  text: Str,
  term: Text,
  from: Int,
  to: Int,
  gap: Gap,
  is_quoted: Bool,
  is_key: Bool,
  is_date: Bool,
  is_time: Bool,
}

// A date stands in a name wherever a number may, and names nothing by itself.
pub fn Phrase.is_number(self) -> Bool { @is_date or is_number(@text) }

// The phrase's term, or "" unless there's only space between it and the one before.
pub fn word_at(phrases: [Phrase], at: Int) -> Str {
  if phrases.get(at)?.gap == :space { phrases[at].term } else { "" }
}

// Where the words go on from `at`, once past a "the" there, or one of the given words instead.
pub fn step_over(phrases: [Phrase], at: Int, words: [Text] = ["the"]) -> Int {
  if words.has(word_at(phrases, at)) { at + 1 } else { at }
}

// The term of the phrase that leads straight to this one, or "" if there's none.
pub fn label_of(phrases: [Phrase], at: Int) -> Str {
  if at == 0 or phrases[at].gap is not (:space | :field) { "" } else { phrases[at - 1].term }
}

// `first` and `last` are the indexes of the phrases that a name starts and ends with.
pub data Name { text: Text, first: Int, last: Int }

pub fn Name.of(phrases: [Phrase], at: Int) -> Name {
  Name { text: phrases[at].text, first: at, last: at }
}

pub fn Name.overlaps(self, other: Name) -> Bool { @first <= other.last and other.first <= @last }

pub fn Name.span(self, phrases: [Phrase]) -> Span {
  Span { from: phrases[@first].from, to: phrases[@last].to }
}

// What's in quotes may be one name or a whole sentence. `ends_with_name` is given the phrases so
// far, with all of it as the last, and says whether to leave it in one piece.
pub fn phrases_of(
  line: Str,
  tokens: [Token],
  ends_with_name: fn([Phrase]) -> Bool,
) -> List<Phrase> {
  var phrases = List<Phrase>(), at = 0
  while at < tokens.size {
    previous_end = phrases.last()?.to else 0
    to = phrase_end(line, tokens, at, phrases.last()?.term == "key")
    if quoted_end(tokens, at) is some(end) and end > to {
      phrases.push(Phrase { ..phrase_of(line, tokens, previous_end, at, end), is_quoted: true })
      if ends_with_name(phrases) {
        at = end
        continue
      }

      phrases.truncate(phrases.size - 1)
    }

    if to > at { phrases.push(phrase_of(line, tokens, previous_end, at, to)) }
    at = max(to, at + 1)
  }

  phrases
}

fn phrase_of(line: Str, tokens: [Token], previous_end: Int, from: Int, to: Int) -> Phrase {
  text = line[tokens[from].start..tokens[to - 1].end()]
  Phrase {
    text,
    term: term_of(text),
    from,
    to,
    gap: gap_of(tokens[previous_end..from], is_joined(tokens, previous_end)),
    is_quoted: from > 0 and tokens[from - 1].is_quote() and tokens.get(to)?.is_quote() == true,
    is_key: is_joined(tokens, to) and tokens[to].text == "=",
    is_date: starts_date(line, tokens, from) and not is_path(text.lower_ascii()),
    is_time: to == from + 1 and tokens[from].kind == :time,
  }
}

// A term is in lower case. A rare level has a usual one in its place, even before a colon, so that
// the rules for names needn't know both kinds.
fn term_of(text: Str) -> Text {
  if text.get(0) is not some('A'..='Z') { return text.lower_ascii() }
  (word, _) = text.cut(':')
  level = stand_in_for(word) else return text.lower_ascii()
  "{level}{text[word.size..].lower_ascii()}"
}

// A date in quotes is read like any other quoted text.
fn starts_date(line: Str, tokens: [Token], at: Int) -> Bool {
  token = tokens[at]
  token.kind == :time
    and not (is_joined(tokens, at) and tokens[at - 1].is_quote())
    and times.is_date(line, token.start, token.end())
}

// Where the quoted text that starts at `from` ends. An apostrophe neither opens nor closes one, and
// a last slash is left out, as it is without quotes.
fn quoted_end(tokens: [Token], from: Int) -> Int? {
  if not is_joined(tokens, from) or not tokens[from - 1].is_quote() { return none }
  open = from - 1
  is_after_word = is_joined(tokens, open) and tokens[open - 1].kind != :symbol
  if is_after_word or tokens[from].text is "," | ":" | "}" | "]" { return none }
  for at in from..tokens.size {
    if tokens[at].kind == :thread { return none }
    is_before_word = is_joined(tokens, at + 1) and tokens[at + 1].kind != :symbol
    if tokens[at].text == tokens[open].text and not is_before_word {
      last = try tokens[from..at].find_last_where(token => token.text is not ("/" | "\\"))
      return from + last + 1
    }
  }

  none
}

// This is `from` if no phrase starts there. A path may start with a date, and has more kinds of
// punctuation in it than other phrases do.
fn phrase_end(line: Str, tokens: [Token], from: Int, is_after_key: Bool) -> Int {
  first = tokens[from]
  if first.text == "\{" { return braced_key_end(tokens, from, is_after_key) else from }
  if not can_start(tokens, from) and first.kind != :time { return from }
  plain = if can_start(tokens, from) or starts_date(line, tokens, from) {
    braced_key_end(tokens, from, is_after_key) else plain_end(tokens, from)
  } else {
    from
  }

  path = path_end(tokens, from)
  has_query = tokens.get(plain)?.text == "?"
  is_longer =
    path > plain and (has_query or is_path(line[first.start..tokens[path - 1].end()].lower_ascii()))
  var end = if is_longer { path } else { plain }
  while end > from and goes_over_space(line, tokens, from, past_marks(tokens, end)) {
    end = path_end(tokens, past_marks(tokens, end))
  }

  end
}

// What ends "C++" or "copy(2)" is part of a path only if that goes on.
fn past_marks(tokens: [Token], end: Int) -> Int {
  var at = end
  while is_joined(tokens, at) and tokens[at].text == "+" { at += 1 }
  is_bracketed =
    is_joined(tokens, at) and tokens[at].text == "(" and tokens.get(at + 2)?.text == ")"
  if is_bracketed and tokens[at + 1].kind != :thread { at + 3 } else { at }
}

// A line can't settle whether "C:\Program Files\a" is one path. It's taken for one if it has no
// file's ending at the space, and the next word starts with a letter and has the same kind of
// slash.
fn goes_over_space(line: Str, tokens: [Token], from: Int, next: Int) -> Bool {
  first = tokens.get(next) else return false
  space = tokens[next - 1].end()
  if first.start != space + 1 or line[space] != ' ' { return false }
  path = line[tokens[from].start..first.start]
  last_slash = path.bytes.find_last_where(c => c is '/' | '\\') else return false
  if not is_rooted(path) or is_url(path) or has_ending(path[last_slash + 1..]) { return false }
  if first.kind == :thread or not starts_with_letter(first.text) { return false }

  // The word's slash may be its last character, but one before a quote belongs to the quote.
  slash = path[last_slash]
  end = tokens[path_end(tokens, next) - 1].end()
  word = line[first.start..end]
  ends_with_slash = line.get(end) == slash and (slash == '/' or line.get(end + 1) != '"')
  (word.has(slash) or ends_with_slash) and not word.contains("://") and not is_protocol(word)
}

fn is_url(path: Str) -> Bool { path.contains("://") or path.has('?') }

fn starts_with_letter(word: Str) -> Bool {
  not unicode.split_prefix_where(word, unicode.is_letter).0.is_empty()
}

// As "a.bin" and "a.log.1" have, but not ".config" or "v1.2".
fn has_ending(file: Str) -> Bool {
  (_, some(ending)) = file.trim_prefix(".").cut('.') else return false
  ending.bytes.any(c => c is 'a'..='z' | 'A'..='Z')
}

// A known one, as in "HTTP/2" or "TCP/IP", or any in capitals with a version such as "1.0".
fn is_protocol(word: Str) -> Bool {
  (name, some(rest)) = word.cut('/') else return false
  if not vocabulary.protocols.has(name.lower_ascii()) {
    return name.size > 2 and name == name.upper_ascii() and rest.has('.') and is_version(rest)
  }

  rest.split('/').list().all(it => is_version(it) or vocabulary.protocols.has(it.lower_ascii()))
}

fn is_version(text: Str) -> Bool { text.bytes is ['0'..='9'] | ['0'..='9', '.', '0'..='9'] }

fn can_start(tokens: [Token], at: Int) -> Bool {
  token = tokens[at]
  match token.kind {
    :word | :identifier | :number => true
    // A long id may look like the seconds since 1970, and a name may be made from a time.
    :time => token.is_digits() or times.is_compact(token.text)
    // The slash in "5ms/op" isn't a root.
    _ if token.text == "/" => not (is_joined(tokens, at) and tokens[at - 1].kind == :time)
    else => token.text is "." | "~" | "#"
  }
}

// Punctuation at the end is left out, since it belongs to the sentence.
fn plain_end(tokens: [Token], from: Int) -> Int {
  var end = from
  for at in from..tokens.size {
    if not goes_on(tokens, from, at) { break }
    if tokens[at].kind != :symbol {
      end = at + 1
    } else if not is_joining_mark(tokens[at].text) {
      break
    }
  }

  end
}

// Braces are part of a key, which is known by the word before it or by a colon outside them, as in
// "user:{17}:name". Those of a record or a value have a space, a slash or the like in them.
fn braced_key_end(tokens: [Token], from: Int, is_after_key: Bool) -> Int? {
  var end = from, is_inside = false, has_braces = false, has_colon = false, is_key = is_after_key
  for at in from..tokens.size {
    if not goes_on(tokens, from, at) { break }
    token = tokens[at]
    if token.text == "\{" and not is_inside {
      is_inside = true
      continue
    }

    if token.text == "}" and is_inside and tokens[at - 1].kind != :symbol {
      (is_inside, has_braces) = (false, true)
    } else if token.kind == :symbol {
      is_kept = if is_inside and token.text is "/" | "\\" | "}" {
        false
      } else {
        is_joining_mark(token.text) or (is_inside and is_after_key and not token.is_quote())
      }

      if not is_kept { break }
      if token.text == ":" and not is_inside { has_colon = true }
      continue
    }

    if not is_inside { (end, is_key) = (at + 1, is_key or has_colon) }
  }

  if has_braces and is_key { end } else { none }
}

// Brackets or an `=` are part of a path that goes on after them, as "/a/copy(1).txt" and
// "/a/day=1/b" do. At its end they give a value, as in "/a/size=5", unless that's in a query.
fn path_end(tokens: [Token], from: Int) -> Int {
  var end = from, depth = 0, has_folder = false, is_query = false, is_value = false
  var is_whole_part = false
  for at in from..tokens.size {
    if not goes_on(tokens, from, at) { break }
    token = tokens[at]
    before = if at > from { tokens[at - 1].text } else { "" }
    if token.kind != :symbol {
      is_ending = before == "." and vocabulary.data_endings.has(token.text)
      if depth == 0 and (is_ending or not is_value) { end = at + 1 }
      continue
    }

    match token.text {
      "(" | "[" | "\{" => (depth, is_whole_part) = (depth + 1, before == "/")
      ")" | "]" | "}" if depth > 0 => {
        depth -= 1
        if depth == 0 and is_whole_part { end = at + 1 }
      }

      "/" | "\\" if depth > 0 => break
      "/" | "\\" => (has_folder, is_value) = (true, false)
      "?" if has_folder => is_query = true
      "=" if is_query => {}
      "=" if has_folder and tokens.get(at + 1)?.text != "/" => is_value = true
      "+" | "%" | "&" | "*" => {}
      else => if not is_joining_mark(token.text) { break }
    }
  }

  end
}

fn goes_on(tokens: [Token], from: Int, at: Int) -> Bool {
  tokens[at].kind != :thread and (at == from or is_joined(tokens, at))
}

fn is_joining_mark(text: Str) -> Bool {
  text is "/" | "\\" | "." | ":" | "@" | "#" | "~" | "-" | "$"
}

// A quote inside a quoted message has a backslash before it.
fn gap_of(between: [Token], is_attached: Bool) -> Gap {
  is_escaped = between.last()?.is_quote() == true
  match between.filter(token => not token.is_quote() and not (is_escaped and token.text == "\\")) {
    [] => :space
    [only] if only.text is "=" | ":" => :field
    [only] if only.text == "[" and is_attached => :index
    [close, open] if close.text == "]" and open.text == "[" and open.start == close.end() => :index
    [only] if only.text is "[" | "(" | "<" | "\{" => :bracket
    else => :other
  }
}
