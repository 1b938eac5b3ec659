// Cuts a line into tokens, and tells those that change from run to run from those that don't.
import ./times

// A `stamp` is a number that tells of the run and not of the event, such as an uptime.
pub type Kind = word | symbol | time | identifier | number | stamp | thread

// `start` is an offset into the line, in bytes.
pub data Token { text: Str, start: Int, kind: Kind }

pub fn Token.end(self) -> Int { @start + @text.size }
pub fn Token.is_quote(self) -> Bool { @text is "\"" | "'" | "`" }
pub fn Token.is_digits(self) -> Bool { @text.bytes.all(c => c.is_digit()) }

// The tokens from `from` up to, but not including, `to`.
pub data Span { from: Int, to: Int }

// Whether there's a token at `at` that follows another with no space between them.
pub fn is_joined(tokens: [Token], at: Int) -> Bool {
  0 < at < tokens.size and tokens[at].start == tokens[at - 1].end()
}

// Where the bracket at `open` closes, past any pairs inside it.
pub fn closer_of(tokens: [Token], open: Int) -> Int? {
  opener = (try tokens.get(open)).text
  closer = match opener {
    "[" => "]"
    "(" => ")"
    "\{" => "}"
    else => return none
  }

  var depth = 0
  for at in open..tokens.size {
    if tokens[at].text == opener { depth += 1 }
    if tokens[at].text == closer { depth -= 1 }
    if depth == 0 { return at }
  }

  none
}

// Where the tokens that start at `from` are ended by a space or a separator. Neither counts inside
// brackets, so "pool[io, 2]-1" is unbroken.
pub fn unbroken_end(tokens: [Token], from: Int) -> Int {
  var at = from
  while at < tokens.size and (at == from or is_joined(tokens, at)) {
    if tokens[at].text is "," | ";" | "|" | "]" | ")" | "}" | "\"" { break }
    at = (closer_of(tokens, at) else at) + 1
  }

  at
}

// The field's name if the tokens end with one, as in `order_id=` or `"userId": "`, or else "".
pub fn field_label(before: [Token]) -> Str {
  var has_separator = false
  for token in reverse label_part(before) {
    if token.text is "=" | ":" {
      has_separator = true
    } else if not token.is_quote() {
      return if has_separator { token.text } else { "" }
    }
  }

  ""
}

// The last few tokens, which are enough for a field's name, its quotes and its separator.
pub fn label_part(before: [Token]) -> [Token] { before[max(0, before.size - 4)..] }

const color_bytes = ascii_set("0123456789;")
const size_units: List<Text> = ["B", "KB", "kB", "MB", "GB", "KiB", "MiB", "GiB", "k", "x"]

// A run of this many digits is more likely to name something than to count it.
const long_number_digits = 8

// A temporary file's or folder's name has this many characters after "tmp".
const least_random_characters = 6

// What comes later in a line than this is a payload, and would take too long to read.
const most_bytes_read = 2000

pub fn tokenize(whole_line: Str) -> List<Token> {
  line = part_to_read(whole_line)
  var tokens = List<Token>(), at = 0
  if times.glog_time_end(line) is some(end) {
    tokens.push(Token { text: line[..1], start: 0, kind: :word })
    tokens.push(Token { text: line[1..end], start: 1, kind: :time })
    at = end
  }

  while at < line.size {
    if color_code_end(line, at) is some(end) {
      at = end
    } else if line[at] <= ' ' {
      at += 1
    } else {
      (end, kind) = token_after(tokens, line, at)
      tokens.push(Token { text: line[at..end], start: at, kind })
      at = end
    }
  }

  tokens
}

// The cut is made between names, since the first half of a path could be another path.
fn part_to_read(line: Str) -> Str {
  if line.size <= most_bytes_read { return line }
  start = line.first_bytes(most_bytes_read)
  end = start.bytes.find_last_where(c => c is ' ' | ',' | '"') else 0
  start[..end]
}

// A log that was copied from a terminal has codes such as "ESC[31m", which carry no meaning.
fn color_code_end(line: Str, at: Int) -> Int? {
  if line[at] != 0x1b or line.get(at + 1) != '[' { return none }
  end = line.bytes.skip(at + 2, color_bytes)
  if line.get(end) == 'm' { end + 1 } else { none }
}

// Any number is a time in a field such as `ts=`, however long it is.
fn token_after(before: [Token], line: Str, at: Int) -> (Int, Kind) {
  (end, kind) = next_token(line, at)
  is_time = line[at] is '0'..='9' | '-' and times.is_time_field(field_label(before))
  if not is_time { return (end, kind) }
  number = times.exponent_end(line, at) else number_end(line, at) else at
  if number >= end { (number, :time) } else { (end, kind) }
}

fn next_token(line: Str, at: Int) -> (Int, Kind) {
  if times.time_end(line, at) is some(end) { return (end, :time) }
  if temporary_name_end(line, at) is some(end) { return (end, :identifier) }
  if number_end(line, at) is some(end) {
    is_long = end - at >= long_number_digits and line[at..end].bytes.all(c => c.is_digit())
    return (end, if is_long { :identifier } else { :number })
  }

  end = word_end(line, at)
  if end == at { return (at + 1, :symbol) }
  (end, if looks_generated(line[at..end]) { :identifier } else { :word })
}

// A piece of a path such as "tmpabcxyz" or ".tmpAbCdEf" was drawn at random, digit or not.
fn temporary_name_end(line: Str, at: Int) -> Int? {
  if line[at] is not ('t' | '.') { return none }
  rest = try line[at..].trim_prefix(".").strip_prefix("tmp")
  size = rest.bytes.find_where(c => not is_piece_byte(c)) else rest.size

  // Punctuation at the end belongs to the sentence, and a backslash before a quote to the quote.
  drawn = rest[..(try rest.bytes[..size].find_last_where(is_word_byte)) + 1]
  after = rest[size..]
  is_before_slash = after.starts_with("/") or (after.starts_with("\\") and after.get(1) != '"')
  before = line.get(at - 1) else ' '
  is_piece = before is '/' | '\\' or (is_before_slash and not is_piece_byte(before))
  if not is_piece or drawn.char_count() < least_random_characters { return none }
  line.size - rest.size + drawn.size
}

fn is_piece_byte(byte: u8) -> Bool {
  is_word_byte(byte) or byte is '.' | '-' | '+' | '%' | '$' | '@' | '~'
}

// A number may have a minus sign, a fraction and a unit of size, as in "-1.5MB".
fn number_end(line: Str, at: Int) -> Int? {
  is_signed = line[at] == '-' and (at == 0 or not is_word_byte(line[at - 1]))
  digits_start = if is_signed { at + 1 } else { at }
  digits_end = times.decimal_end(line, digits_start)
  if digits_end == digits_start { return none }
  end = word_end(line, digits_end)
  if end == digits_end or size_units.has(line[digits_end..end]) { end } else { none }
}

// A hyphen inside a word is part of it, so that a UUID or "pool-1-thread-2" is one token.
fn word_end(line: Str, start: Int) -> Int {
  var at = start
  while line.get(at) is some(byte) {
    is_inner_hyphen = byte == '-'
      and at > 0
      and is_word_byte(line[at - 1])
      and line.get(at + 1) is some(next)
      and is_word_byte(next)
    if not is_word_byte(byte) and not is_inner_hyphen { break }
    at += 1
  }

  at
}

fn is_word_byte(byte: u8) -> Bool {
  byte is '0'..='9' | 'a'..='z' | 'A'..='Z' | '_' or byte >= 0x80
}

// Now and then a random hexadecimal id has no digit in it.
fn looks_generated(word: Str) -> Bool {
  word.bytes.any(c => c.is_digit()) or (word.size >= 6 and word.bytes.all(c => c is 'a'..='f'))
}
