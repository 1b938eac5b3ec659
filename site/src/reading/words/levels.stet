// All that the page knows about levels: which words are levels, which of them mean an error, and
// where one stands inside a thread's name.
import ./tokens { Token, label_part, tokenize }

// These are levels in capitals or not.
pub const error_levels =
  Set.of("error err fatal severe critical panic fail failed failure".words().list())

pub const usual_levels =
  Set.of("trace debug info notice warn warning".words().list()).union(error_levels)

// These are levels only in capitals, since "inf" or "fine" may well be a name.
const rare_levels = Set.of("VRB TRC DBG INF WRN FTL VERBOSE FINE FINER FINEST".words().list())

// The usual level that's read in place of a rare one. All that matters of a level is whether it
// means an error, so two are enough.
pub fn stand_in_for(word: Str) -> Str? {
  if word.get(0) is not some('A'..='Z') or not rare_levels.has(word) { return none }
  if word == "FTL" { "fatal" } else { "info" }
}

pub fn is_level(token: Token) -> Bool {
  is_level_letter(token)
    or stand_in_for(token.text) is not none
    or usual_levels.has(token.text.lower_ascii())
}

pub fn is_level_letter(token: Token) -> Bool { token.text is "V" | "D" | "I" | "W" | "E" | "F" }

pub fn is_level_in_capitals(token: Token) -> Bool {
  is_level(token) and token.text == token.text.upper_ascii()
}

// Whether the word is the line's level, and that means an error. "no error found" has none.
pub fn is_error_level(tokens: [Token], at: Int) -> Bool {
  word = tokens[at].text

  // logcat shortens the level to a letter after the thread, and glog to one before the time.
  if word is "E" | "F" {
    return tokens.get(at - 1)?.kind == :thread or (at == 0 and tokens.get(1)?.kind == :time)
  }

  could_be_level =
    word == word.upper_ascii() or at == 0 or label_part(tokens[..at]).any(it => it.text == "level")
  could_be_level and error_levels.has(stand_in_for(word) else word.lower_ascii())
}

// What a thread's name has on either side of its line's level. That's the same at any level.
pub data AroundLevel { before: Text, after: Text }

// `thread` is the index of a name such as "INFO main" or "main/INFO". There's no level in "pool D",
// in a quoted name, or in "INFO [error handler]" and "[error handler] INFO", which have theirs
// outside.
pub fn around_level(tokens: [Token], thread: Int) -> AroundLevel? {
  if tokens[..thread].any(is_level_in_capitals) or tokens.get(thread - 1)?.is_quote() == true {
    return none
  }

  name = tokens[thread].text
  words = tokenize(name)
  level = try words.first_where(it => is_level(it) and (it.start == 0 or not is_level_letter(it)))
  is_before_level = tokens[thread + 1..].first_where(it => it.kind != :symbol) is some(next)
    and is_level_in_capitals(next)
  if is_before_level and not is_level_in_capitals(level) { return none }
  if words.all(it => it.kind == :symbol or is_level(it)) { return none }
  AroundLevel { before: name[..level.start].trim(), after: name[level.end()..].trim() }
}
