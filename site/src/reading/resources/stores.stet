// Finds the table or the queue that a verb's object leads to, as in "wrote rows to table users".
import ../words/verbs { is_data_verb, is_verb }
import ../words/vocabulary { fillers, nouns }
import ./containers { name_beside }
import ./name_endings { is_plain_name, link_after }
import ./name_starts { is_complete, start_at }
import ./phrases { Name, Phrase, word_at }

// As many as "the 5 new rows" has.
const most_object_words = 4

pub fn find_stores(phrases: [Phrase], watched: [Text]) -> List<Name> {
  if not phrases.any(it => is_store(it.lower)) { return [] }
  List.filled_by(phrases.size, at => at).filter_map(verb => store_of(phrases, verb, watched))
}

// The object needn't be a name, as "message" and "5 rows" aren't. But one with a noun, such as
// "key k1", is a part of what it leads to.
pub fn store_of(phrases: [Phrase], verb: Int, watched: [Text]) -> Name? {
  if not is_data_verb(phrases[verb].lower) { return none }
  for last in verb + 1..=verb + most_object_words {
    word = word_at(phrases, last)
    if word is "the" | "a" | "an" { continue }
    if word is "" | "and" or fillers.has(word) or nouns.has(word) or is_verb(word) { break }
    if vocabulary.grammar_words.has(word) and not vocabulary.pronouns.has(word) { break }
    return store_after(phrases, last, watched) else continue
  }

  none
}

// The named table or queue that the name ending at `last` leads to. A row of a table isn't one.
pub fn store_after(phrases: [Phrase], last: Int, watched: [Text]) -> Name? {
  store_led_by(phrases, try link_after(phrases, last), watched, is_store)
}

pub fn table_led_by(phrases: [Phrase], link: Int, watched: [Text]) -> Name? {
  if link == 0 or not vocabulary.links.has(phrases[link].lower) { return none }
  store_led_by(phrases, link, watched, kind => kind == "table")
}

fn store_led_by(
  phrases: [Phrase],
  link: Int,
  watched: [Text],
  is_wanted: fn(Str) -> Bool,
) -> Name? {
  if phrases[link - 1].lower is "due" | "according" | "prior" { return none }
  start = if word_at(phrases, link + 1) is "the" | "a" { link + 2 } else { link + 1 }
  noun = if is_plain_name(phrases, start) { start + 1 } else { start }
  kind = word_at(phrases, noun)
  if not is_wanted(kind) or (noun > start and phrases[noun].is_key) { return none }
  name = try (name_beside(phrases, noun) else last_word_after(phrases, noun))
  next = phrases.get(max(noun, name.last) + 1)?.lower else ""
  if phrases[name.first].is_key or (kind == "table" and next is "row" | "key") { return none }
  if is_complete(phrases, name.first, watched) {
    return Name {
      text: try start_at(phrases, name.first, watched),
      first: name.first,
      last: name.first,
    }
  }

  Name { ..name, text: "{kind} {name.text}" }
}

// "incoming" or "updates" is no name elsewhere, but must be one if "to queue incoming" ends there.
fn last_word_after(phrases: [Phrase], noun: Int) -> Name? {
  (word, next) = (word_at(phrases, noun + 1), word_at(phrases, noun + 2))
  is_last = next.is_empty() or fillers.has(next) or phrases[noun + 2].is_key
  could_name = word.ends_with("ing") or (word.ends_with("s") and is_verb(word))
  if is_last and could_name { Name.of(phrases, noun + 1) } else { none }
}

pub fn is_store(noun: Str) -> Bool { noun is "table" | "queue" }
