// Finds the parts of tables that a line names. A part is a row or a key, or else an object with an
// identifier, as the order is in "updated order 17 in table orders".
import ../words/forms { is_inflected, is_path, is_source_file, names_itself }
import ../words/identifiers { has_identifier }
import ../words/tokens { Token, closer_of }
import ../words/verbs { Access, is_data_verb, is_verb }
import ../words/vocabulary { fillers, links, nouns }
import ./access { access_to }
import ./containers { Container, container_around, container_of, is_store, store_of, table_led_by }
import ./name_endings {
  identifier_after, is_amount, is_identifier, is_plain_name, is_vague, link_after, path_after,
  rest_of_name,
}
import ./name_starts { is_complete, is_object, spelled }
import ./names { name_at, object_at }
import ./phrases { Name, Phrase, label_of, step_over, word_at }

// A part's name starts with that of its `container`, if it has one. A row does and an order
// doesn't, so "order 17" is one thing in any table. `row_noun` is the phrase that says "row" or
// "key".
pub data Part { name: Name, container: Container?, table: Name, access: Access, row_noun: Int? }

// Words that could be read as a row or as an object are a row.
pub fn find_parts(tokens: [Token], phrases: [Phrase], watched: [Text]) -> List<Part> {
  rows = find_rows(phrases, watched)
  objects = find_objects(tokens, phrases, watched, rows)
  rows + objects
}

// Whether a name only tells more of a row. It may use the row's or the table's own words, or be a
// column, as in "wrote total to row 17".
pub fn Part.includes(self, phrases: [Phrase], name: Name, watched: [Text]) -> Bool {
  noun = @row_noun else return false
  if name.overlaps(@name) or name.overlaps(@table) { return true }
  at = name.first
  is_column = name.last == at
    and name.text == phrases[at].text
    and is_object(phrases, at)
    and not is_identifier(phrases, at)
    and not is_complete(phrases, at, watched)
  next = step_over(phrases, at + 2, ["the", "table"])
  is_column and links.has(word_at(phrases, at + 1)) and (next == noun or next == @table.first)
}

fn find_rows(phrases: [Phrase], watched: [Text]) -> List<Part> {
  // Most keys are in no table, and looking for each one's is slow.
  if not phrases.any(it => it.term == "table" or it.term.starts_with("row")) { return [] }
  var rows = List<Part>()
  for noun in 0..phrases.size {
    if rows.any(row => noun <= row.name.last) { continue }
    name = row_name(phrases, noun, watched) else continue
    container = container_around(phrases, noun, name.last) else continue
    table = as_table(phrases, container, name) else continue
    access = access_to(phrases, name)
    rows.push(Part { name, container, table, access, row_noun: noun })
  }

  rows
}

// "row 17", which may also be written `row id=17`, `row[17]`, `row:17` or `row_id=17`.
fn row_name(phrases: [Phrase], noun: Int, watched: [Text]) -> Name? {
  (word, attached) = phrases[noun].term.cut(':')
  kind = if word is "row_id" | "rowid" { "row" } else { word }
  if kind is not ("row" | "key") { return none }
  if attached is not none {
    if not names_itself(phrases[noun].term) { return none }
    return Name {
      text: spelled_row(kind, phrases[noun].text[word.size + 1..]),
      first: noun,
      last: noun,
    }
  }

  next = noun + 1
  value = identifier_after(phrases, noun)
    else (if says_which_row(phrases, next, watched) { next } else { return none })
  start = spelled_row(kind, phrases[value].text)
  if is_complete(phrases, value, watched) { return Name { text: start, first: next, last: value } }
  rest = rest_of_name(phrases, value)
  Name { text: start + rest.text, first: next, last: rest.last }
}

// A key such as "stock:sku-12" says what it is by itself.
fn spelled_row(kind: Str, name: Str) -> Text {
  if names_itself(name.lower_ascii()) { "{name}" } else { spelled(kind, name) }
}

// Beside a table, a word will do in `key=status` and "at key total", but not in "a key violation".
fn says_which_row(phrases: [Phrase], at: Int, watched: [Text]) -> Bool {
  if at == phrases.size or label_of(phrases, at).is_empty() { return false }
  if name_at(phrases, at, watched) is not none { return true }
  if phrases[at].gap == :field {
    return phrases[at - 1].term is "row_id" | "rowid" or is_vague(phrases, at)
  }

  lead = label_of(phrases, at - 1)
  is_plain_name(phrases, at) and (lead.is_empty() or lead is "at" | "with" | "for")
}

// A table has the name that a line about all of it gives. A file with rows in it isn't a table.
fn as_table(phrases: [Phrase], container: Container, row: Name) -> Name? {
  if not container.is_table() { return none }
  name = container.name
  first = phrases[name.first]
  is_called_table =
    label_of(phrases, name.first) == "table" or word_at(phrases, name.last + 1) == "table"
  is_in_file = is_path(first.term) or path_after(phrases, row.last) is not none
  if is_in_file and not is_called_table { return none }
  if names_itself(first.term) { Name { ..name, text: first.text } } else { container.full_name() }
}

// Each is the object of the nearest verb before a link that leads to a table.
fn find_objects(tokens: [Token], phrases: [Phrase], watched: [Text], rows: [Part]) -> List<Part> {
  if not phrases.any(it => it.term == "table") { return [] }
  var objects = List<Part>(), clause_start = 0
  for link in 0..phrases.size {
    table = table_led_by(phrases, link, watched) else continue
    for verb in reverse clause_start..link {
      // The name is read without the table, which "order-81 of table t2" would otherwise take in.
      name = object_of(phrases[..link], verb, watched) else continue
      if not can_be_part(tokens, phrases, name) { continue }
      is_led_to = link_after(phrases, name.last) == link
        or store_of(phrases, verb, watched) == table
        or is_after_brackets(tokens, phrases, name, link)
      if not is_led_to { continue }
      if rows.any(row => row.name.overlaps(name)) { break }

      // A "for update" comes after the table.
      access = access_to(phrases, Name { ..name, last: table.last })
      objects.push(Part {
        name,
        container: container_of(phrases, name),
        table,
        access,
        row_noun: none,
      })

      break
    }

    clause_start = link
  }

  objects
}

// What's kept in a table is shared, so here "deleted order 17" and "wrote message 17" name
// something, just as "wrote order 17" does anywhere.
fn object_of(phrases: [Phrase], verb: Int, watched: [Text]) -> Name? {
  if not is_verb(phrases[verb].term) { return none }
  var start = verb + 1
  while fillers.has(word_at(phrases, start)) { start += 1 }
  for at in start..phrases.size {
    word = word_at(phrases, at)
    if word.is_empty() { return none }
    if name_at(phrases, at, watched) is some(name) { return name }
    if only_leads_in(phrases, at, watched) { continue }
    is_no_name = phrases[at].is_number()
      or vocabulary.grammar_words.has(word)
      or (vocabulary.non_names.has(word) and not vocabulary.vague_nouns.has(word))
      or is_source_file(word)
    if is_no_name or not is_data_verb(phrases[verb].term) { return none }
    return object_at(phrases, at, phrases[at].text, watched) else continue
  }

  none
}

// As the first word does in "new order 17", "file f1" or "exactly 5 orders", but not "booking 17".
fn only_leads_in(phrases: [Phrase], at: Int, watched: [Text]) -> Bool {
  word = phrases[at].term
  if nouns.has(word) {
    return at + 1 < phrases.size and name_at(phrases, at + 1, watched) is not none
  }

  is_numbered = identifier_after(phrases, at) is some(which)
    and phrases[which].is_number()
    and not is_plain_name(phrases, which + 1)
  word is "new" | "next" | "first" | "last"
    or vocabulary.pronouns.has(word)
    or (is_inflected(word) and not is_numbered)
}

// A path, a key such as "stock:sku-12", a queue or another table is a resource beside the table.
// "rows 17-20" may take in any row, so it's no part either.
fn can_be_part(tokens: [Token], phrases: [Phrase], name: Name) -> Bool {
  (first, span) = (phrases[name.first].term, name.span(phrases))
  is_beside = is_path(first)
    or (names_itself(first) and first.has(':'))
    or phrases[name.first - 1..name.last + 1].any(it => is_store(it.term))
  is_range = first is "rows" | "keys" and identifier_after(phrases, name.first) is not none
  not is_beside
    and not is_range
    and not is_quantity(tokens, phrases, name)
    and has_identifier(tokens[span.from..span.to])
}

// As "64KB", "10k rows" and "~5 orders" are, but not "5f3a".
fn is_quantity(tokens: [Token], phrases: [Phrase], name: Name) -> Bool {
  is_lone_id = name.first == name.last
    and tokens[phrases[name.first].from].kind == :identifier
    and not is_amount(phrases, name.first)
  name.text.trim_prefix("~").get(0)?.is_digit() == true and not is_lone_id
}

// Whether the link follows the brackets of "order[17]" or "Order(id=17, paid=true)". One more word
// may come before it.
fn is_after_brackets(tokens: [Token], phrases: [Phrase], name: Name, link: Int) -> Bool {
  span = name.span(phrases)
  for open in span.from..span.to {
    close = closer_of(tokens, open) else continue
    if phrases[link - 1..link + 1].any(next => next.from == close + 1) { return true }
  }

  false
}
