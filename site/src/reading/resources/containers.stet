// Finds the table, the cache or the like that a row or a key belongs to. Row 17 of one table isn't
// row 17 of another, whichever of the two a line names first.
import ../words/verbs { is_verb }
import ../words/vocabulary { container_nouns, fillers }
import ./name_endings { is_identifier, is_plain_name, is_vague, rest_of_name }
import ./name_starts { is_introduced }
import ./phrases { Name, Phrase, label_of, word_at }

// `part` is the index of the noun, such as "row", and `last` that of the end of its name.
pub fn container_of(phrases: [Phrase], part: Int, last: Int) -> Name? {
  clause_start = phrases[..part].find_last_where(starts_clause) else 0
  clause_end =
    phrases[last + 1..].find_where(starts_clause).map(it => last + 1 + it) else phrases.size
  is_led_on = fillers.has(word_at(phrases, last + 1))
  var candidates = List<(Distance, Name)>()
  for at, phrase in phrases[..clause_end] {
    if not container_nouns.has(phrase.lower) or part <= at <= last { continue }

    // The name in "table orders row:17" stops short of the row.
    name = name_beside(if at < part { phrases[..part] } else { phrases }, at) else continue
    distance = Distance {
      is_in_earlier_clause: at < clause_start,
      is_no_table: phrase.lower != "table",
      is_not_led_to: not (at > last and is_led_on),
      is_later: at > last,
      phrases: (at - part).abs(),
    }

    candidates.push((distance, Name { ..name, text: "{phrase.lower} {name.text}" }))
  }

  candidates.min_by(it => it.0)?.1 else bare_container(phrases, part, last)
}

// If a line names several, the least is taken. The fields are in order of weight.
data Distance {
  is_in_earlier_clause: Bool,
  is_no_table: Bool,
  is_not_led_to: Bool,
  is_later: Bool,
  phrases: Int,
}

Distance is Ordered

fn starts_clause(phrase: Phrase) -> Bool {
  phrase.lower is "and" | "then" | "but" | "before" | "after" | "while"
    or (phrase.gap == :other and is_verb(phrase.lower))
}

// The name in `table=orders`, "in table orders" or "of the orders table", given its noun.
pub fn name_beside(phrases: [Phrase], noun: Int) -> Name? {
  name = noun + 1
  is_expected = phrases[noun].lower == "table" or fillers.has(label_of(phrases, noun))
  is_name = is_plain_name(phrases, name) or is_identifier(phrases, name) or is_vague(phrases, name)
  if is_introduced(phrases, name) or (is_expected and is_name) {
    rest = rest_of_name(phrases, name)
    return Name { text: "{phrases[name].text}{rest.text}", first: name, last: rest.last }
  }

  is_vague_table =
    word_at(phrases, noun) == "table" and is_vague(phrases, noun - 1) and is_led(phrases, noun - 1)
  is_before =
    is_vague_table or (not word_at(phrases, noun).is_empty() and is_led_name(phrases, noun - 1))
  if is_before {
    Name { text: phrases[noun - 1].text, first: noun - 1, last: noun - 1 }
  } else {
    none
  }
}

// As in "row 17 of orders" or "updated orders row 17", where no noun says what "orders" is.
fn bare_container(phrases: [Phrase], part: Int, last: Int) -> Name? {
  noun = phrases[part].lower[..]
  if noun is not ("row" | "key") { return none }

  // "set key color to red" gives a value.
  is_setting =
    phrases[..part].any(it => it.lower is "set" | "sets" or it.lower.starts_with("updat"))
  link = word_at(phrases, last + 1)
  is_linked = link is "in" | "of" | "into" or (link is "from" | "to" and not is_setting)
  after = if word_at(phrases, last + 2) == "the" { last + 3 } else { last + 2 }
  name = if is_linked and is_plain_name(phrases, after) and not is_identifier(phrases, after + 1) {
    after
  } else if not word_at(phrases, part).is_empty() and is_led_name(phrases, part - 1) {
    part - 1
  } else {
    return none
  }

  text = "{if noun == "row" { "table " } else { "" }}{phrases[name].text}"
  Name { text, first: name, last: name }
}

// A name that a verb or a word such as "the" leads to, and so isn't a level or a logger's name.
fn is_led_name(phrases: [Phrase], at: Int) -> Bool {
  is_plain_name(phrases, at) and is_led(phrases, at)
}

fn is_led(phrases: [Phrase], at: Int) -> Bool {
  fillers.has(label_of(phrases, at)) or is_verb(label_of(phrases, at))
}
