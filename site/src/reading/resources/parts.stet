// Finds the objects that are parts of a table, as the order is in "updated order 17 in table
// orders". Any other object gives way to the whole table.
import ../words/forms { is_inflected, is_path, is_source_file, names_itself }
import ../words/identifiers { has_identifier }
import ../words/tokens { Token, closer_of }
import ../words/verbs { is_data_verb, is_verb }
import ../words/vocabulary { fillers, nouns }
import ./containers { is_store, store_of, table_led_by }
import ./name_endings { identifier_after, is_amount, is_plain_name, link_after }
import ./names { name_at, object_at }
import ./phrases { Name, Phrase, word_at }

pub data Part { name: Name, table: Name }

pub fn find_parts(tokens: [Token], phrases: [Phrase], watched: [Text]) -> List<Part> {
  if not phrases.any(it => it.lower == "table") { return [] }
  var parts = List<Part>(), clause_start = 0
  for link in 0..phrases.size {
    table = table_led_by(phrases, link, watched) else continue
    for verb in reverse clause_start..link {
      // The name is read without the table, which "order-81 of table t2" would otherwise take in.
      name = object_of(phrases[..link], verb, watched) else continue
      if not can_be_part(tokens, phrases, name) { continue }
      is_led_to = link_after(phrases, name.last) == link
        or store_of(phrases, verb, watched) == table
        or is_after_brackets(tokens, phrases, name, link)
      if is_led_to {
        parts.push(Part { name, table })
        break
      }
    }

    clause_start = link
  }

  parts
}

// What's kept in a table is shared, so here "deleted order 17" and "wrote message 17" name
// something, just as "wrote order 17" does anywhere.
fn object_of(phrases: [Phrase], verb: Int, watched: [Text]) -> Name? {
  if not is_verb(phrases[verb].lower) { return none }
  var start = verb + 1
  while fillers.has(word_at(phrases, start)) { start += 1 }
  for at in start..phrases.size {
    word = word_at(phrases, at)
    if word.is_empty() { return none }
    if name_at(phrases, at, watched) is some(name) { return name }
    if only_leads_in(phrases, at, watched) { continue }
    is_no_name = phrases[at].is_number()
      or vocabulary.grammar_words.has(word)
      or (vocabulary.non_names.has(word) and not vocabulary.vague_nouns.has(word))
      or is_source_file(word)
    if is_no_name or not is_data_verb(phrases[verb].lower) { return none }
    return object_at(phrases, at, phrases[at].text, watched) else continue
  }

  none
}

// As the first word does in "new order 17", "file f1" or "exactly 5 orders", but not "booking 17".
fn only_leads_in(phrases: [Phrase], at: Int, watched: [Text]) -> Bool {
  word = phrases[at].lower
  if nouns.has(word) {
    return at + 1 < phrases.size and name_at(phrases, at + 1, watched) is not none
  }

  is_numbered = identifier_after(phrases, at) is some(which)
    and phrases[which].is_number()
    and not is_plain_name(phrases, which + 1)
  word is "new" | "next" | "first" | "last"
    or vocabulary.pronouns.has(word)
    or (is_inflected(word) and not is_numbered)
}

// A path, a key such as "stock:sku-12", a queue or another table is a resource beside the table.
// "rows 17-20" may take in any row, so it's no part either.
fn can_be_part(tokens: [Token], phrases: [Phrase], name: Name) -> Bool {
  (first, span) = (phrases[name.first].lower, name.span(phrases))
  is_beside = is_path(first)
    or (names_itself(first) and first.has(':'))
    or phrases[name.first - 1..name.last + 1].any(it => is_store(it.lower))
  is_range = first is "rows" | "keys" and identifier_after(phrases, name.first) is not none
  not is_beside
    and not is_range
    and not is_quantity(tokens, phrases, name)
    and has_identifier(tokens[span.from..span.to])
}

// As "64KB", "10k rows" and "~5 orders" are, but not "5f3a".
fn is_quantity(tokens: [Token], phrases: [Phrase], name: Name) -> Bool {
  is_lone_id = name.first == name.last
    and tokens[phrases[name.first].from].kind == :identifier
    and not is_amount(phrases, name.first)
  name.text.trim_prefix("~").get(0)?.is_digit() == true and not is_lone_id
}

// Whether the link follows the brackets of "order[17]" or "Order(id=17, paid=true)". One more word
// may come before it.
fn is_after_brackets(tokens: [Token], phrases: [Phrase], name: Name, link: Int) -> Bool {
  span = name.span(phrases)
  for open in span.from..span.to {
    close = closer_of(tokens, open) else continue
    if phrases[link - 1..link + 1].any(next => next.from == close + 1) { return true }
  }

  false
}
