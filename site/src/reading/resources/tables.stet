// Finds the tables that a line touches, whether it names all of one or only a row or a key.
import ../words/forms { is_path, names_itself }
import ../words/vocabulary { links }
import ./containers { Container, container_around }
import ./name_endings {
  identifier_after, is_identifier, is_plain_name, is_vague, path_after, rest_of_name,
}
import ./name_starts { is_complete, is_object, spelled }
import ./names { name_at }
import ./phrases { Name, Phrase, label_of, step_over, word_at }

// A row or a key, and its table. `noun` is the index of the phrase that says "row" or "key", and
// `resource` is the two names together.
pub data Row { resource: Text, noun: Int, name: Name, table: Name }

pub fn find_rows(phrases: [Phrase], watched: [Text]) -> List<Row> {
  // Most keys are in no table, and looking for each one's is slow.
  if not phrases.any(it => it.lower == "table" or it.lower.starts_with("row")) { return [] }
  var rows = List<Row>()
  for noun in 0..phrases.size {
    if rows.any(row => noun <= row.name.last) { continue }
    name = row_name(phrases, noun, watched) else continue
    container = container_around(phrases, noun, name.last) else continue
    table = as_table(phrases, container, name) else continue
    rows.push(Row { resource: "{container.full_name().text} {name.text}", noun, name, table })
  }

  rows
}

// "row 17", which may also be written `row id=17`, `row[17]`, `row:17` or `row_id=17`.
fn row_name(phrases: [Phrase], noun: Int, watched: [Text]) -> Name? {
  (word, attached) = phrases[noun].lower.cut(':')
  kind = if word is "row_id" | "rowid" { "row" } else { word }
  if kind is not ("row" | "key") { return none }
  if attached is not none {
    if not names_itself(phrases[noun].lower) { return none }
    return Name {
      text: row_spelled(kind, phrases[noun].text[word.size + 1..]),
      first: noun,
      last: noun,
    }
  }

  next = noun + 1
  value = identifier_after(phrases, noun)
    else (if says_which_row(phrases, next, watched) { next } else { return none })
  start = row_spelled(kind, phrases[value].text)
  if is_complete(phrases, value, watched) { return Name { text: start, first: next, last: value } }
  rest = rest_of_name(phrases, value)
  Name { text: start + rest.text, first: next, last: rest.last }
}

// A key such as "stock:sku-12" says what it is by itself.
fn row_spelled(kind: Str, name: Str) -> Text {
  if names_itself(name.lower_ascii()) { "{name}" } else { spelled(kind, name) }
}

// Beside a table, a word will do in `key=status` and "at key total", but not in "a key violation".
fn says_which_row(phrases: [Phrase], at: Int, watched: [Text]) -> Bool {
  if at == phrases.size or label_of(phrases, at).is_empty() { return false }
  if name_at(phrases, at, watched) is not none { return true }
  if phrases[at].gap == :field {
    return phrases[at - 1].lower is "row_id" | "rowid" or is_vague(phrases, at)
  }

  lead = label_of(phrases, at - 1)
  is_plain_name(phrases, at) and (lead.is_empty() or lead is "at" | "with" | "for")
}

// A table has the name that a line about all of it gives. A file with rows in it isn't a table.
fn as_table(phrases: [Phrase], container: Container, row: Name) -> Name? {
  if not container.is_table() { return none }
  name = container.name
  first = phrases[name.first]
  is_called_table =
    label_of(phrases, name.first) == "table" or word_at(phrases, name.last + 1) == "table"
  is_in_file = is_path(first.lower) or path_after(phrases, row.last) is not none
  if is_in_file and not is_called_table { return none }
  if names_itself(first.lower) { Name { ..name, text: first.text } } else { container.full_name() }
}

// Whether a name only tells more of the row. It may use the row's or the table's own words, or be a
// column, as in "wrote total to row 17".
pub fn Row.includes(self, phrases: [Phrase], name: Name, watched: [Text]) -> Bool {
  if name.overlaps(@name) or name.overlaps(@table) { return true }
  at = name.first
  is_column = name.last == at
    and name.text == phrases[at].text
    and is_object(phrases, at)
    and not is_identifier(phrases, at)
    and not is_complete(phrases, at, watched)
  next = step_over(phrases, at + 2, ["the", "table"])
  is_column and links.has(word_at(phrases, at + 1)) and (next == @noun or next == @table.first)
}
