// Finds the resources that a line touches. A wrong guess here would let unrelated events pass for a
// race, so a name counts only if its form or the words before it say that it's a resource.
import ./containers { container_of }
import ./loggers { find_logger }
import ./names {
  identifier_after, is_bare_before_for, is_identifier, is_plain_name, is_record_id, path_after,
  path_led_by, purpose_of, rest_of_name, rest_of_object,
}
import ./parts { find_parts }
import ./phrases { Name, Phrase, label_of, phrases_of, word_at }
import ./stores { find_stores, store_after }
import ./tables { find_rows, find_tables }
import ./words/forms {
  has_digit, is_data_file, is_inflected, is_path, is_rooted, is_source_file, names_itself,
}
import ./words/tokens { Span, Token }
import ./words/verbs { Access, access_of, is_data_verb, is_verb }
import ./words/vocabulary { fillers, non_names, nouns, numbered_nouns }

// The line's tokens from `from` up to `to` name the resource, and those in `container` name any
// cache or the like that it's in. A line that names a resource twice has two touches. So does one
// that names a part, such as a row: one of the part, and a partial one of its whole.
pub data Touch {
  resource: Text,
  access: Access,
  from: Int,
  to: Int,
  container: Span? = none,
  is_partial: Bool = false,
  pattern: Pattern = Pattern {},
}

// A resource's name with its identifiers taken out, by which it's known in the other log however
// the line there is worded. `read_event` fills it in, once the line's identifiers are settled.
pub data Pattern { shape: Text = "", identifiers: List<Text> = [] }

// `watched` has the person's own additions. Each is a name, a name's start such as "order-*", or a
// field such as "account=".
pub fn find_touches(line: Str, tokens: [Token], watched: [Text]) -> List<Touch> {
  all = phrases_of(line, tokens, so_far => ends_with_quoted_name(so_far, watched))
  phrases = if find_logger(tokens, all) is some(at) and watched_at(all, at, watched) is none {
    all[at + 1..]
  } else {
    all[..]
  }

  var touches = List<Touch>()
  rows = find_rows(phrases, watched)
  for row in rows {
    container = row.table.span(phrases)
    touch = Touch { ..touch_of(phrases, row.name), resource: row.resource, container }
    touches.push(touch)
    touches.push(Touch { ..touch_of(phrases, row.table), access: touch.access, is_partial: true })
  }

  for part in find_parts(tokens, phrases, watched) {
    if rows.any(row => row.name.overlaps(part.name)) { continue }

    // A "for update" comes after the table.
    access = access_to(phrases, Name { ..part.name, last: part.table.last })
    touch = touch_in_container(phrases, part.name) else touch_of(phrases, part.name)
    touches.push(Touch { ..touch, access })
    touches.push(Touch { ..touch_of(phrases, part.table), access, is_partial: true })
  }

  tables = find_tables(phrases, watched) + find_stores(phrases, watched)
  others = List
    .filled_by(phrases.size, at => at)
    .filter_map(at => name_at(phrases, at, watched))
    .filter(name => not tables.any(table => table.overlaps(name)))
  for name in tables + others {
    if rows.any(row => row.includes(phrases, name, watched)) { continue }
    touch = touch_of(phrases, name)
    if touches.any(earlier => earlier.from == touch.from) { continue }
    if touch_in_container(phrases, name) is some(contained) {
      touches.push(contained)
      continue
    }

    // The key in "wrote User(key=ann)" only says which user.
    is_inner = touches.any(earlier => earlier.from < touch.from < earlier.to)
    if is_inner
        and is_record_id(phrases, name.first)
        and not is_complete(phrases, name.first, watched) {
      continue
    }

    touches.push(touch)
    if without_query(name.text) is some(url) {
      touches.push(Touch { ..touch, resource: url, is_partial: true })
    }
  }

  touches.sorted_by(touch => touch.from)
}

// A last slash is left out, as it is from any path. No URL has a space or a backslash.
fn without_query(name: Str) -> Str? {
  (start, some(_)) = name.cut('?') else return none
  url = start.trim_suffix("/")
  if url.has('/') and not url.has(' ') and not url.has('\\') { url } else { none }
}

fn touch_of(phrases: [Phrase], name: Name) -> Touch {
  span = name.span(phrases)
  Touch { resource: name.text, access: access_to(phrases, name), from: span.from, to: span.to }
}

// Each cache or the like numbers its own slots and keys, so their names start with its own.
fn touch_in_container(phrases: [Phrase], name: Name) -> Touch? {
  if not numbered_nouns.has(label_of(phrases, name.first)) { return none }
  found = try container_of(phrases, name.first - 1, name.last)
  Touch {
    ..touch_of(phrases, name),
    resource: "{found.text} {name.text}",
    container: found.span(phrases),
  }
}

// A resource's name includes whatever the line says about which one it is. But a name that the
// person has added is complete as it stands, and a number after it is a value.
pub fn name_at(phrases: [Phrase], at: Int, watched: [Text]) -> Name? {
  start = resource_at(phrases, at) else try watched_at(phrases, at, watched)
  if is_complete(phrases, at, watched) { return Name { text: start, first: at, last: at } }
  if phrases[at].is_number() and watched.has(phrases[at - 1].text) { return none }
  if is_object(phrases, at) { return object_at(phrases, at, start, watched) }
  rest = rest_of_name(phrases, at)
  led_to = path_after(phrases, at) else path_after(phrases, rest.last)
  if phrases[at].gap != :field and led_to is some(path) { return Name.of(phrases, path) }
  Name { text: start + rest.text, first: at, last: rest.last }
}

// A verb's object gives way to the path, the table or the queue that it leads to. `find_parts` has
// the objects that don't.
pub fn object_at(phrases: [Phrase], at: Int, start: Str, watched: [Text]) -> Name? {
  if only_describes(phrases, at, watched) { return none }
  is_bare = is_bare_before_for(phrases, at)
  purpose = if is_bare { purpose_of(phrases, at) } else { none }
  rest = (purpose else rest_of_object(phrases, at)).with_date(phrases)
  led_to = path_after(phrases, at)
    else (if is_bare { path_led_by(phrases, at + 1) } else { none })
    else path_after(phrases, rest.last)
  if led_to is some(path) { return Name.of(phrases, path) }
  store_after(phrases, at, watched)
    else store_after(phrases, rest.last, watched)
    else Name { text: "{start}{rest.text}", first: at, last: rest.last }
}

// Whether a name comes from a verb or a lock, and not from a noun such as "table".
pub fn is_object(phrases: [Phrase], at: Int) -> Bool {
  label = label_of(phrases, at)
  is_locked = vocabulary.lock_nouns.has(label) and not is_identifier(phrases, at)
  phrases[at].gap == :space and (is_locked or not nouns.has(label))
}

pub fn is_complete(phrases: [Phrase], at: Int, watched: [Text]) -> Bool {
  text = phrases[at].lower
  (names_itself(text) and not is_source_file(text)) or watched_at(phrases, at, watched) is not none
}

// As the first word does in "own buffer", "config file /etc/a" or "exclusive lock on account 17".
// Any resource is what comes after it.
fn only_describes(phrases: [Phrase], at: Int, watched: [Text]) -> Bool {
  next = word_at(phrases, at + 1)
  if next.is_empty() or phrases[at + 1].is_key or is_identifier(phrases, at) { return false }
  after = word_at(phrases, at + 2)
  phrases[at].lower == "own"
    or is_complete(phrases, at + 1, watched)
    or (vocabulary.lock_nouns.has(next) and after == "on")
    or (not after.is_empty() and is_introduced(phrases, at + 2))
}

// Tells `wrote "my notes"` and `to="/my notes"` from a sentence, such as `msg="wrote notes"`.
fn ends_with_quoted_name(phrases: [Phrase], watched: [Text]) -> Bool {
  at = phrases.size - 1
  label = label_of(phrases, at)
  if vocabulary.message_labels.has(label) { return false }
  nouns.has(label)
    or phrases[at].gap == :index
    or is_record_id(phrases, at)
    or watched.any(wanted => wanted.lower_ascii() == "{label}=")
    or (phrases[at].gap == :space and phrases[..at].any(earlier => is_verb(earlier.lower)))
    or is_one_path(phrases[at].lower)
}

// As "/data/my notes" is, but not "see /data/notes", "notes.txt is gone" or "saved notes.txt".
fn is_one_path(text: Str) -> Bool {
  words = text.words().list()
  is_path(text)
    and not words.any(is_verb)
    and not words[1..].any(is_rooted)
    and not words[..words.size - 1].any(is_data_file)
}

// Whether the phrase is a resource, and the noun before it introduces it.
pub fn is_introduced(phrases: [Phrase], at: Int) -> Bool {
  at < phrases.size and nouns.has(label_of(phrases, at)) and resource_at(phrases, at) is not none
}

fn resource_at(phrases: [Phrase], at: Int) -> Text? {
  phrase = phrases[at]
  label = label_of(phrases, at)
  if non_names.has(phrase.lower) or is_source_file(phrase.lower) { return none }
  if phrase.gap == :field and vocabulary.bystanders.has(label) { return none }
  if names_itself(phrase.lower) { return "{phrase.text}" }
  if nouns.has(label) and fits_noun(phrases, at) { return qualified(label, phrase) }
  if phrase.is_time and fillers.has(label) { return none }
  verb = try verb_before(phrases, at)
  if not could_be_name(phrase) or is_field_name(phrases, at) { return none }
  if vocabulary.lock_verbs.has(verb) { qualified("lock", phrase) } else { "{phrase.text}" }
}

fn watched_at(phrases: [Phrase], at: Int, watched: [Text]) -> Text? {
  phrase = phrases[at]
  for wanted in watched {
    if wanted.strip_suffix("=") is some(field) {
      is_wanted =
        phrase.gap == :field and phrases.get(at - 1)?.text.equals_no_case_ascii(field) == true
      if is_wanted { return qualified(field.lower_ascii(), phrase) }
    } else if wanted.strip_suffix("*") is some(start) {
      if phrase.text.starts_with(start) { return "{phrase.text}" }
    } else if phrase.text == wanted {
      return "{phrase.text}"
    }
  }

  none
}

// A table and a queue may both be called "orders", so the noun is part of the name.
fn qualified(noun: Str, phrase: Phrase) -> Text {
  name = phrase.text
  if vocabulary.lock_nouns.has(noun) { return "lock {name}" }
  if vocabulary.generic_nouns.has(noun) and not phrase.is_number() {
    "{name}"
  } else {
    "{noun} {name}"
  }
}

// "row 17" and "read table orders" name resources, but "queue 5" and "table looks fine" don't.
fn fits_noun(phrases: [Phrase], at: Int) -> Bool {
  phrase = phrases[at]
  is_verbs_object = verb_before(phrases, at - 1) is not none
  if phrase.is_number() {
    return numbered_nouns.has(phrases[at - 1].lower)
      or (is_verbs_object and is_identifier(phrases, at))
  }

  if phrase.is_quoted or has_digit(phrase.text) { return true }
  if phrase.gap == :field {
    // `queue=write` names a queue, but "Queue: write x" starts a sentence.
    is_sentence = is_verb(phrase.lower) and not phrases[at - 1].is_key
    return not is_inflected(phrase.lower) and not is_sentence
  }

  follows_verb = is_verb(label_of(phrases, at - 1))

  // A lock is often named for what it guards, as in "acquired lock db".
  is_guarded = vocabulary.lock_nouns.has(phrases[at - 1].lower)
    and nouns.has(phrase.lower)
    and not vocabulary.generic_nouns.has(phrase.lower)
  if follows_verb and (could_be_name(phrase) or is_guarded) { return true }

  // "from table orders row 17" is about the row, and so is "table orders key total".
  is_about_it = if numbered_nouns.has(word_at(phrases, at - 1)) {
    is_verbs_object or (at > 2 and vocabulary.container_nouns.has(label_of(phrases, at - 2)))
  } else {
    is_verbs_object and not numbered_nouns.has(word_at(phrases, at + 1))
  }

  is_about_it and is_plain_name(phrases, at)
}

fn could_be_name(phrase: Phrase) -> Bool {
  if phrase.is_number() { return false }
  if phrase.text.has(' ') { return true }
  not is_inflected(phrase.lower)
    and (phrase.is_quoted or phrase.is_key or not vocabulary.grammar_words.has(phrase.lower))
    and not nouns.has(phrase.lower)
    and not is_verb(phrase.lower)
}

// "write counter=5" names a variable, but `read user=ann` and `op=read offset=5` only name fields.
fn is_field_name(phrases: [Phrase], at: Int) -> Bool {
  value = phrases.get(at + 1) else return false
  if value.gap != :field { return false }
  is_variable = value.is_number() or value.lower is "true" | "false" | "null"
  not is_variable or phrases[at - 1].gap == :field or phrases[at].lower.ends_with("_id")
}

// The verb whose object this phrase is, as in "wrote to the ledger". "its buffer" could be
// anyone's, but "its buffer 3" says which.
fn verb_before(phrases: [Phrase], object: Int) -> Str? {
  for at in reverse 0..object {
    if phrases[at + 1].gap != :space { return none }
    word = phrases[at].lower
    if vocabulary.pointing_verbs.has(word) { return word[..] }
    is_pronoun = vocabulary.pronouns.has(word) or word == "own"
    is_passed = fillers.has(word) or (is_pronoun and identifier_after(phrases, object) is not none)
    if not is_passed { return none }
  }

  none
}

// The nearest verb before a name says what's done to it, or else the first one after it does. But
// what's opened "for writing" or selected "for update" isn't only read.
fn access_to(phrases: [Phrase], name: Name) -> Access {
  at = name.first
  (kind, _) = phrases[at].lower.cut(':')
  is_lock = vocabulary.lock_nouns.has(label_of(phrases, at)) or vocabulary.lock_nouns.has(kind)
  if is_lock or access_of(verb_before(phrases, at) else "") == :lock { return :lock }
  purpose = if word_at(phrases, name.last + 1) == "for" {
    word_at(phrases, name.last + 2)
  } else {
    ""
  }

  if purpose is "write" | "writing" | "update" | "append" { return :write }
  verb = phrases[..at].last_where(it => is_data_verb(it.lower))
    else phrases[at + 1..].first_where(it => is_data_verb(it.lower))
  access_of(verb?.lower else "")
}
