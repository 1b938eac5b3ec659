// Reads what follows the start of a name: which one it is, as "17" says after "account", and any
// path that it leads to.
import ../words/forms {
  has_digit, is_duration, is_inflected, is_number, is_path, is_source_file, is_t_number,
  speaks_of_request, speaks_of_thread,
}
import ../words/verbs { is_verb }
import ../words/vocabulary { container_nouns, generic_nouns }
import ./phrases { Phrase, label_of, step_over, word_at }

// The words that a name goes on with, each after a space. `last` is the index of its last phrase.
pub data Rest { text: Text = "", last: Int }

// The phrase, and any indexes that follow it. A name may have more words, as in "(name=Al Li)".
fn Rest.of(phrases: [Phrase], at: Int) -> Rest {
  var rest = Rest { text: " {phrases[at].text}", last: at }
  is_open = is_record_id(phrases, at) and phrases[at - 1].term == "name"
  while is_index(phrases, rest.last + 1)
      or (is_open and goes_on_with_value(phrases, rest.last + 1)) {
    rest.last += 1
    rest.text.add(" {phrases[rest.last].text}")
  }

  rest
}

// A date is part of a name that already says which one it is, as in "invoice 17 2027-01-08".
pub fn Rest.with_date(self, phrases: [Phrase]) -> Rest {
  next = @last + 1
  if word_at(phrases, next).is_empty() or not phrases[next].is_date { return self }
  Rest { text: "{@text} {phrases[next].text}", last: next }
}

fn goes_on_with_value(phrases: [Phrase], at: Int) -> Bool {
  not word_at(phrases, at).is_empty()
    and not phrases[at].text.has(':')
    and phrases.get(at + 1)?.gap != :field
}

// What follows a verb's object, as in "user alice", "bank account 17" or "balance of account 17".
pub fn rest_of_object(phrases: [Phrase], object: Int) -> Rest {
  which_one(phrases, object) else owner_of(phrases, object, "of") else Rest { last: object }
}

fn which_one(phrases: [Phrase], object: Int) -> Rest? {
  next = object + 1
  if identifier_after(phrases, object) is some(at) { return Rest.of(phrases, at) }
  if is_word(phrases, next) {
    if identifier_after(phrases, next) is some(at) {
      rest = Rest.of(phrases, at)
      return Rest { text: " {phrases[next].text}{rest.text}", last: rest.last }
    }

    // "ledger file" and "ledger lock" say what the ledger is, and not which.
    word = phrases[next].term
    if not generic_nouns.has(word) and not vocabulary.lock_nouns.has(word) {
      return Rest.of(phrases, next)
    }
  }

  none
}

// What follows a name that a noun has introduced, as in "cache entry 17". After a key's or a
// variable's name, that would be its value.
pub fn rest_of_name(phrases: [Phrase], name: Int) -> Rest {
  is_open = is_word(phrases, name)
    and phrases[name - 1].term is not ("key" | "var" | "variable")
    and not is_identifier(phrases, name)
  rest = if is_open and identifier_after(phrases, name) is some(at) {
    Rest.of(phrases, at)
  } else {
    Rest { last: name }
  }

  rest.with_date(phrases)
}

// As in "of account 17" or "of the order-81", but not "of records" or "of 5".
fn owner_of(phrases: [Phrase], object: Int, link: Str) -> Rest? {
  if word_at(phrases, object + 1) != link { return none }
  owner = step_over(phrases, object + 2)
  if not is_word(phrases, owner) { return none }
  if is_identifier(phrases, owner) {
    return Rest { text: " {link} {phrases[owner].text}", last: owner }
  }

  rest = which_one(phrases, owner)
    else try owner_of(phrases[..min(phrases.size, owner + 3)], owner, "of")
  Rest { text: " {link} {phrases[owner].text}{rest.text}", last: rest.last }
}

// Whether a verb's object is a bare name that "for" follows. "order-81" and "lock audit" already
// say which they are.
pub fn is_bare_before_for(phrases: [Phrase], object: Int) -> Bool {
  word_at(phrases, object + 1) == "for"
    and not has_digit(phrases[object].text)
    and not vocabulary.lock_nouns.has(label_of(phrases, object))
}

// As in "for account 17". How long it was for, or for which request or thread, doesn't say which.
pub fn purpose_of(phrases: [Phrase], object: Int) -> Rest? {
  rest = try owner_of(phrases, object, "for")
  words = phrases[object + 2..rest.last + 1].filter(it => it.term != "the")
  first = try words.first()
  is_occasion = is_duration(first.term)
    or vocabulary.time_units.has(phrases[rest.last].term)
    or is_t_number(first.term)
    or words.any(it => speaks_of_thread(it.term) or speaks_of_request(it.term))
  if is_occasion { none } else { rest }
}

// The path that a name leads to, as in "output to /tmp/a" or "test data from the input file a.csv".
pub fn path_after(phrases: [Phrase], last: Int) -> Int? {
  path_led_by(phrases, try link_after(phrases, last))
}

// The "to" or the like that leads on from a name. One more word may come before it.
pub fn link_after(phrases: [Phrase], last: Int) -> Int? {
  next = word_at(phrases, last + 1)
  is_skipped =
    not next.is_empty() and next != "and" and not vocabulary.fillers.has(next) and not is_verb(next)
  link = if is_skipped { last + 2 } else { last + 1 }
  if vocabulary.links.has(word_at(phrases, link)) { link } else { none }
}

pub fn path_led_by(phrases: [Phrase], link: Int) -> Int? {
  for at in link + 1..phrases.size {
    if phrases[at].gap == :other { return none }
    word = phrases[at].term
    if is_path(word) or is_relative_path(word) {
      return if is_field(phrases[at]) { none } else { at }
    }

    is_passed = word is "the" | "a" | "url"
      or generic_nouns.has(word)
      or (generic_nouns.has(word_at(phrases, at + 1)) and not phrases[at + 1].is_key)
    if not is_passed { return none }
  }

  none
}

// "out/a.bin" is too plain to be taken for a path elsewhere. "3/5" and "read/write" never are.
fn is_relative_path(text: Str) -> Bool {
  (folder, some(file)) = text.cut_last('/') else return false
  file.has('.') and not is_number(folder)
}

// The 17 in "account 17", "account[17]", "account id=17", "Account(id=17)" or "account with id 17".
pub fn identifier_after(phrases: [Phrase], noun: Int) -> Int? {
  next = try phrases.get(noun + 1)

  // In "cache users (key=k1)", the key is in the cache.
  is_in_container = next.term == "key"
    and (container_nouns.has(phrases[noun].term) or container_nouns.has(label_of(phrases, noun)))
  if is_record_id(phrases, noun + 2) and not is_in_container { return noun + 2 }

  is_bracketed_number = next.gap == :bracket
    and is_number(next.text)
    and not next.is_date
    and word_at(phrases, noun + 2).is_empty()
  if is_bracketed_number or is_index(phrases, noun + 1) or is_identifier(phrases, noun + 1) {
    return noun + 1
  }

  link = step_over(phrases, noun + 1, ["with"])
  word = word_at(phrases, link)
  is_link = word is "id" | "number" | "named" | "called"
    or word.strip_suffix("_id") == phrases[noun].term[..]
  if not is_link { return none }
  is_given = phrases.get(link + 1)?.gap == :field
    or is_identifier(phrases, link + 1)
    or is_word(phrases, link + 1)
  if is_given { link + 1 } else { none }
}

// Whether the phrase is the value of a record's first field, and that says which record it is.
pub fn is_record_id(phrases: [Phrase], at: Int) -> Bool {
  phrases.get(at)?.gap == :field
    and phrases.get(at - 1) is some(field)
    and field.gap is :bracket | :index
    and vocabulary.record_ids.has(field.term)
}

// As in "totals[ann]", but not "ledger[size=5]" or "ledger[attempt 2]".
fn is_index(phrases: [Phrase], at: Int) -> Bool {
  phrases.get(at)?.gap == :index
    and not is_field(phrases[at])
    and word_at(phrases, at + 1).is_empty()
}

// A number, a word with a digit in it, or anything in quotes.
pub fn is_identifier(phrases: [Phrase], at: Int) -> Bool {
  if word_at(phrases, at).is_empty() { return false }
  phrase = phrases[at]
  if is_field(phrase) { return phrase.is_number() }
  phrase.is_quoted or (has_digit(phrase.text) and not is_amount(phrases, at))
}

// As in "size=5", "size:5" or "till.go:12".
fn is_field(phrase: Phrase) -> Bool {
  (name, some(_)) = phrase.term.cut(':') else return phrase.is_key
  not phrase.is_quoted and (vocabulary.sentence_words.has(name) or is_source_file(name))
}

// As in "5min", "1h30m", "64KB" or "512 bytes". The tokens already know the shorter durations.
pub fn is_amount(phrases: [Phrase], at: Int) -> Bool {
  if phrases[at].is_date { return false }
  text = phrases[at].term
  if is_number(text) {
    return vocabulary.units.has(word_at(phrases, at + 1)) and not phrases[at + 1].is_key
  }

  unit = text.bytes.filter(c => c is not ('0'..='9' | '.')).utf8_lossy()
  text[0].is_digit() and (vocabulary.units.has(unit) or unit is "m" | "h" | "ms" | "hm" | "hms")
}

// Whether the phrase could be a name, such as "alice", and isn't the sentence going on.
fn is_word(phrases: [Phrase], at: Int) -> Bool {
  word = word_at(phrases, at)
  if word.is_empty() or is_field(phrases[at]) { return false }
  if word == "a" {
    return not is_word(phrases[..min(phrases.size, at + 2)], at + 1)
  }

  if has_digit(word) {
    return not phrases[at].is_number() and not is_amount(phrases, at)
  }

  // "fred" and "emily" are too short to be anything but names.
  is_verb_or_adverb = is_verb(word)
    or (is_inflected(word) and word.size > 5 and not vocabulary.inflected_names.has(word))
  not is_verb_or_adverb and not vocabulary.sentence_words.has(word)
}

pub fn is_plain_name(phrases: [Phrase], at: Int) -> Bool {
  is_word(phrases, at) and not vocabulary.nouns.has(phrases[at].term)
}

// As in "table results" or `key=status`.
pub fn is_vague(phrases: [Phrase], at: Int) -> Bool {
  phrases.get(at)?.gap is some(:space | :field) and vocabulary.vague_nouns.has(phrases[at].term)
}
