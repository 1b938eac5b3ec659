// Finds the tables, queues, caches and the like that a line names: the ones that a verb is done to,
// the one that an object leads to, and the one that a row or a key is in.
import ../words/verbs { is_data_verb, is_verb }
import ../words/vocabulary { container_nouns, fillers, nouns, numbered_nouns }
import ./name_endings {
  is_identifier, is_plain_name, is_vague, link_after, path_after, rest_of_name,
}
import ./name_starts { is_complete, is_introduced, spelled, start_at }
import ./phrases { Name, Phrase, label_of, step_over, word_at }

// `noun` is the kind of container, such as "table". It's empty if the line doesn't say.
pub data Container { noun: Text, name: Name }

pub fn Container.is_table(self) -> Bool { @noun == "table" }

// Its name as a resource, such as "table orders".
pub fn Container.full_name(self) -> Name {
  if @noun.is_empty() { @name } else { Name { ..@name, text: spelled(@noun, @name.text) } }
}

// The container in `table=orders`, "in table orders" or "of the orders table", given its noun.
fn container_at(phrases: [Phrase], noun: Int) -> Container? {
  name = try (name_after(phrases, noun) else name_before(phrases, noun))
  Container { noun: phrases[noun].term, name }
}

fn name_after(phrases: [Phrase], noun: Int) -> Name? {
  name = noun + 1
  is_expected = phrases[noun].term == "table" or fillers.has(label_of(phrases, noun))
  is_name = is_plain_name(phrases, name) or is_identifier(phrases, name) or is_vague(phrases, name)
  if not is_introduced(phrases, name) and not (is_expected and is_name) { return none }
  rest = rest_of_name(phrases, name)
  Name { text: "{phrases[name].text}{rest.text}", first: name, last: rest.last }
}

fn name_before(phrases: [Phrase], noun: Int) -> Name? {
  (word, name) = (word_at(phrases, noun), noun - 1)
  is_vague_table = word == "table" and is_vague(phrases, name) and is_led(phrases, name)
  is_name = is_vague_table or (not word.is_empty() and is_led_name(phrases, name))
  if is_name { Name.of(phrases, name) } else { none }
}

// A name that a verb or a word such as "the" leads to, and so isn't a level or a logger's name.
fn is_led_name(phrases: [Phrase], at: Int) -> Bool {
  is_plain_name(phrases, at) and is_led(phrases, at)
}

fn is_led(phrases: [Phrase], at: Int) -> Bool {
  fillers.has(label_of(phrases, at)) or is_verb(label_of(phrases, at))
}

// The tables and queues that a verb is done to as a whole, straight or by way of its object.
pub fn find_whole_containers(phrases: [Phrase], watched: [Text]) -> List<Name> {
  if not phrases.any(it => is_store(it.term)) { return [] }
  all = List.filled_by(phrases.size, at => at)
  all.filter_map(noun => table_with_verb(phrases, noun, watched))
    + all.filter_map(verb => store_of(phrases, verb, watched))
}

// As in "deleted the orders table" or "table orders was deleted".
fn table_with_verb(phrases: [Phrase], noun: Int, watched: [Text]) -> Name? {
  if phrases[noun].term != "table" { return none }
  table = (try container_at(phrases, noun)).full_name()
  (first, last) = (min(noun, table.first), max(noun, table.last))
  if is_complete(phrases, table.first, watched) or path_after(phrases, last) is not none {
    return none
  }

  var lead = first
  while fillers.has(label_of(phrases, lead)) { lead -= 1 }
  after = word_at(phrases, step_over(phrases, last + 1, ["was"]))
  if is_data_verb(label_of(phrases, lead)) or is_data_verb(after) { table } else { none }
}

// A store is a container that an object gives way to, as in "wrote rows to table users".
pub fn is_store(noun: Str) -> Bool { noun is "table" | "queue" }

// As many as "the 5 new rows" has.
const most_object_words = 4

// The store that a verb's object leads to. The object needn't be a name, as "message" and "5 rows"
// aren't. But one with a noun, such as "key k1", is a part of what it leads to.
pub fn store_of(phrases: [Phrase], verb: Int, watched: [Text]) -> Name? {
  if not is_data_verb(phrases[verb].term) { return none }
  for last in verb + 1..=verb + most_object_words {
    word = word_at(phrases, last)
    if word is "the" | "a" | "an" { continue }
    if word is "" | "and" or fillers.has(word) or nouns.has(word) or is_verb(word) { break }
    if vocabulary.grammar_words.has(word) and not vocabulary.pronouns.has(word) { break }
    return store_after(phrases, last, watched) else continue
  }

  none
}

// The store that the name ending at `last` leads to. A row of a table isn't one.
pub fn store_after(phrases: [Phrase], last: Int, watched: [Text]) -> Name? {
  store_led_by(phrases, try link_after(phrases, last), watched, is_store)
}

pub fn table_led_by(phrases: [Phrase], link: Int, watched: [Text]) -> Name? {
  if link == 0 or not vocabulary.links.has(phrases[link].term) { return none }
  store_led_by(phrases, link, watched, kind => kind == "table")
}

fn store_led_by(
  phrases: [Phrase],
  link: Int,
  watched: [Text],
  is_wanted: fn(Str) -> Bool,
) -> Name? {
  if phrases[link - 1].term is "due" | "according" | "prior" { return none }
  start = step_over(phrases, link + 1, ["the", "a"])
  noun = if is_plain_name(phrases, start) { start + 1 } else { start }
  if not is_wanted(word_at(phrases, noun)) or (noun > start and phrases[noun].is_key) {
    return none
  }

  store = try (container_at(phrases, noun) else named_by_last_word(phrases, noun))
  at = store.name.first
  next = phrases.get(max(noun, store.name.last) + 1)?.term else ""
  if phrases[at].is_key or (store.is_table() and next is "row" | "key") { return none }
  if not is_complete(phrases, at, watched) { return store.full_name() }
  Name { text: try start_at(phrases, at, watched), first: at, last: at }
}

// "incoming" or "updates" is no name elsewhere, but must be one if "to queue incoming" ends there.
fn named_by_last_word(phrases: [Phrase], noun: Int) -> Container? {
  (word, next) = (word_at(phrases, noun + 1), word_at(phrases, noun + 2))
  is_last = next.is_empty() or fillers.has(next) or phrases[noun + 2].is_key
  could_name = word.ends_with("ing") or (word.ends_with("s") and is_verb(word))
  if not is_last or not could_name { return none }
  Container { noun: phrases[noun].term, name: Name.of(phrases, noun + 1) }
}

// Each container numbers its own rows, slots and keys, so a name with such a noun may be in one.
pub fn container_of(phrases: [Phrase], name: Name) -> Container? {
  if not numbered_nouns.has(label_of(phrases, name.first)) { return none }
  container_around(phrases, name.first - 1, name.last)
}

// `part` is the index of the noun, such as "row", and `last` that of the end of its name. The line
// may name the container before those or after them.
pub fn container_around(phrases: [Phrase], part: Int, last: Int) -> Container? {
  clause_start = phrases[..part].find_last_where(starts_clause) else 0
  clause_end =
    phrases[last + 1..].find_where(starts_clause).map(it => last + 1 + it) else phrases.size
  is_led_on = fillers.has(word_at(phrases, last + 1))
  var candidates = List<(Distance, Container)>()
  for at, phrase in phrases[..clause_end] {
    if not container_nouns.has(phrase.term) or part <= at <= last { continue }

    // The name in "table orders row:17" stops short of the row.
    container = container_at(if at < part { phrases[..part] } else { phrases }, at) else continue
    distance = Distance {
      is_in_earlier_clause: at < clause_start,
      is_no_table: not container.is_table(),
      is_not_led_to: not (at > last and is_led_on),
      is_later: at > last,
      phrases: (at - part).abs(),
    }

    candidates.push((distance, container))
  }

  candidates.min_by(it => it.0)?.1 else bare_container(phrases, part, last)
}

// If a line names several, the least is taken. The fields are in order of weight.
data Distance {
  is_in_earlier_clause: Bool,
  is_no_table: Bool,
  is_not_led_to: Bool,
  is_later: Bool,
  phrases: Int,
}

Distance is Ordered

fn starts_clause(phrase: Phrase) -> Bool {
  phrase.term is "and" | "then" | "but" | "before" | "after" | "while"
    or (phrase.gap == :other and is_verb(phrase.term))
}

// As in "row 17 of orders" or "updated orders row 17", where no noun says what "orders" is.
fn bare_container(phrases: [Phrase], part: Int, last: Int) -> Container? {
  noun = phrases[part].term[..]
  if noun is not ("row" | "key") { return none }

  // "set key color to red" gives a value.
  is_setting = phrases[..part].any(it => it.term is "set" | "sets" or it.term.starts_with("updat"))
  link = word_at(phrases, last + 1)
  is_linked = link is "in" | "of" | "into" or (link is "from" | "to" and not is_setting)
  after = step_over(phrases, last + 2)
  name = if is_linked and is_plain_name(phrases, after) and not is_identifier(phrases, after + 1) {
    Name.of(phrases, after)
  } else if not word_at(phrases, part).is_empty() and is_led_name(phrases, part - 1) {
    Name.of(phrases, part - 1)
  } else {
    return none
  }

  // Rows are kept in tables. A key may be in anything, unless quotes hold a noun with the name.
  if noun == "row" { return Container { noun: "table", name } }
  ("table", some(text)) = name.text.cut(' ') else return Container { noun: "", name }
  Container { noun: "table", name: Name { ..name, text } }
}
