// Joins tokens into phrases, such as a path or "stock:sku-12", and notes what stands between them.
import ./tokens { Token }

// What separates a phrase from the one before it. A `:field` is `=` or `:`, as after a field's
// name.
pub type Gap = space | field | other

// A phrase has the tokens from `from` up to, but not including, `to`.
pub data Phrase { text: Str, lower: Text, from: Int, to: Int, gap: Gap, is_quoted: Bool }

pub fn phrases_of(line: Str, tokens: [Token]) -> List<Phrase> {
  var phrases = List<Phrase>(), at = 0, previous_end = 0
  while at < tokens.size {
    if not can_start(tokens[at]) {
      at += 1
      continue
    }

    to = phrase_end(tokens, at)
    if to > at {
      text = line[tokens[at].start..tokens[to - 1].end()]
      gap = gap_of(tokens[previous_end..at])
      is_quoted = at > 0 and tokens[at - 1].is_quote() and tokens.get(to)?.is_quote() == true
      phrases.push(Phrase { text, lower: text.lower_ascii(), from: at, to, gap, is_quoted })
      previous_end = to
    }

    at = max(to, at + 1)
  }

  phrases
}

fn can_start(token: Token) -> Bool {
  token.kind is :word | :identifier | :number or token.text is "/" | "." | "~"
}

// Punctuation at the end is left out, since it belongs to the sentence.
fn phrase_end(tokens: [Token], from: Int) -> Int {
  var end = from
  for at in from..tokens.size {
    token = tokens[at]
    if token.kind == :thread or (at > from and token.start > tokens[at - 1].end()) { break }
    if token.kind != :symbol {
      end = at + 1
    } else if token.text is not ("/" | "\\" | "." | ":" | "@" | "#" | "~" | "-" | "$") {
      break
    }
  }

  end
}

fn gap_of(between: [Token]) -> Gap {
  match between.filter(token => not token.is_quote()) {
    [] => :space
    [only] if only.text is "=" | ":" => :field
    else => :other
  }
}
