// Finds the name of the logger that a line comes from. "app.db" or "Cache" there isn't a resource.
import ../words/forms { is_data_file, is_number, is_rooted }
import ../words/levels { usual_levels }
import ../words/tokens { Token }
import ../words/verbs { is_verb }
import ../words/vocabulary { nouns }
import ./phrases { Phrase }

// A logger's name comes before the message, beside the level, and is set off by " -" or " :". One
// that's a verb, such as "cache.put", is left to say what was done. "app.db" or "cache" is one too
// if the thread comes next.
pub fn find_logger(tokens: [Token], phrases: [Phrase]) -> Int? {
  at = try phrases.find_where(phrase => not is_in_header(phrase))
  name = phrases[at]
  if nouns.has(name.term) or (is_data_file(name.term) and not is_rooted(name.term)) {
    next = phrases[at + 1..].first_where(phrase => not is_in_header(phrase))?.from else tokens.size
    if tokens[name.to..next].any(token => token.kind == :thread) { return at }
  }

  mark = try tokens.get(name.to)
  is_set_off = mark.text is "-" | ":" and mark.start > tokens[name.to - 1].end()
  has_level = phrases.first_items(at + 2).any(phrase => usual_levels.has(phrase.term))
  if is_set_off and has_level and is_logger_name(name.term) { at } else { none }
}

fn is_in_header(phrase: Phrase) -> Bool {
  usual_levels.has(phrase.term) or phrase.is_number() or phrase.is_time
}

// As in "shop.db", or "shop.db:open:12" with a function and a line.
fn is_logger_name(text: Str) -> Bool {
  parts = text.split(':').list()
  (parts.size == 1 or (parts.size == 3 and is_number(parts[2])))
    and text[0] is 'a'..='z' | '_'
    and parts[0].bytes.all(c => c is 'a'..='z' | '0'..='9' | '_' | '.')
    and not is_verb(text)
}
