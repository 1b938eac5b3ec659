// Tells whether a resource's name starts at a phrase. A wrong guess here would let unrelated events
// pass for a race, so a name counts only if its form or the words before it say that it's one.
import ../words/forms {
  has_digit, is_data_file, is_inflected, is_path, is_rooted, is_source_file, names_itself,
}
import ../words/verbs { is_verb }
import ../words/vocabulary { fillers, non_names, nouns, numbered_nouns }
import ./name_endings { identifier_after, is_identifier, is_plain_name, is_record_id }
import ./phrases { Phrase, label_of, word_at }

// The first words of the name that starts here. They may have the noun before it, as in "lock db".
pub fn start_at(phrases: [Phrase], at: Int, watched: [Text]) -> Text? {
  resource_at(phrases, at) else watched_at(phrases, at, watched)
}

// Whether the phrase is a whole name by itself, as a path is, or a name that the person has added.
pub fn is_complete(phrases: [Phrase], at: Int, watched: [Text]) -> Bool {
  text = phrases[at].term
  (names_itself(text) and not is_source_file(text)) or watched_at(phrases, at, watched) is not none
}

// Whether a name comes from a verb or a lock, and not from a noun such as "table".
pub fn is_object(phrases: [Phrase], at: Int) -> Bool {
  label = label_of(phrases, at)
  is_locked = vocabulary.lock_nouns.has(label) and not is_identifier(phrases, at)
  phrases[at].gap == :space and (is_locked or not nouns.has(label))
}

// Whether the phrase is a resource, and the noun before it introduces it.
pub fn is_introduced(phrases: [Phrase], at: Int) -> Bool {
  at < phrases.size and nouns.has(label_of(phrases, at)) and resource_at(phrases, at) is not none
}

fn resource_at(phrases: [Phrase], at: Int) -> Text? {
  phrase = phrases[at]
  label = label_of(phrases, at)
  if non_names.has(phrase.term) or is_source_file(phrase.term) { return none }
  if phrase.gap == :field and vocabulary.bystanders.has(label) { return none }
  if names_itself(phrase.term) { return "{phrase.text}" }
  if nouns.has(label) and fits_noun(phrases, at) { return qualified(label, phrase) }
  if phrase.is_time and fillers.has(label) { return none }
  verb = try verb_before(phrases, at)
  if not could_be_name(phrase) or is_field_name(phrases, at) { return none }
  if vocabulary.lock_verbs.has(verb) { qualified("lock", phrase) } else { "{phrase.text}" }
}

pub fn watched_at(phrases: [Phrase], at: Int, watched: [Text]) -> Text? {
  phrase = phrases[at]
  for wanted in watched {
    if wanted.strip_suffix("=") is some(field) {
      is_wanted =
        phrase.gap == :field and phrases.get(at - 1)?.text.equals_no_case_ascii(field) == true
      if is_wanted { return qualified(field.lower_ascii(), phrase) }
    } else if wanted.strip_suffix("*") is some(start) {
      if phrase.text.starts_with(start) { return "{phrase.text}" }
    } else if phrase.text == wanted {
      return "{phrase.text}"
    }
  }

  none
}

fn qualified(noun: Str, phrase: Phrase) -> Text {
  if vocabulary.lock_nouns.has(noun) { return spelled("lock", phrase.text) }
  is_generic = vocabulary.generic_nouns.has(noun) and not phrase.is_number()
  if is_generic { "{phrase.text}" } else { spelled(noun, phrase.text) }
}

// A table and a queue may both be called "orders", so the noun is part of the name. It comes first,
// wherever the line has it.
pub fn spelled(noun: Str, name: Str) -> Text { "{noun} {name}" }

// "row 17" and "read table orders" name resources, but "queue 5" and "table looks fine" don't.
fn fits_noun(phrases: [Phrase], at: Int) -> Bool {
  phrase = phrases[at]
  is_verbs_object = verb_before(phrases, at - 1) is not none
  if phrase.is_number() {
    return numbered_nouns.has(phrases[at - 1].term)
      or (is_verbs_object and is_identifier(phrases, at))
  }

  if phrase.is_quoted or has_digit(phrase.text) { return true }
  if phrase.gap == :field {
    // `queue=write` names a queue, but "Queue: write x" starts a sentence.
    is_sentence = is_verb(phrase.term) and not phrases[at - 1].is_key
    return not is_inflected(phrase.term) and not is_sentence
  }

  follows_verb = is_verb(label_of(phrases, at - 1))

  // A lock is often named for what it guards, as in "acquired lock db".
  is_guarded = vocabulary.lock_nouns.has(phrases[at - 1].term)
    and nouns.has(phrase.term)
    and not vocabulary.generic_nouns.has(phrase.term)
  if follows_verb and (could_be_name(phrase) or is_guarded) { return true }

  // "from table orders row 17" is about the row, and so is "table orders key total".
  is_about_it = if numbered_nouns.has(word_at(phrases, at - 1)) {
    is_verbs_object or (at > 2 and vocabulary.container_nouns.has(label_of(phrases, at - 2)))
  } else {
    is_verbs_object and not numbered_nouns.has(word_at(phrases, at + 1))
  }

  is_about_it and is_plain_name(phrases, at)
}

fn could_be_name(phrase: Phrase) -> Bool {
  if phrase.is_number() { return false }
  if phrase.text.has(' ') { return true }
  not is_inflected(phrase.term)
    and (phrase.is_quoted or phrase.is_key or not vocabulary.grammar_words.has(phrase.term))
    and not nouns.has(phrase.term)
    and not is_verb(phrase.term)
}

// "write counter=5" names a variable, but `read user=ann` and `op=read offset=5` only name fields.
fn is_field_name(phrases: [Phrase], at: Int) -> Bool {
  value = phrases.get(at + 1) else return false
  if value.gap != :field { return false }
  is_variable = value.is_number() or value.term is "true" | "false" | "null"
  not is_variable or phrases[at - 1].gap == :field or phrases[at].term.ends_with("_id")
}

// The verb whose object this phrase is, as in "wrote to the ledger". "its buffer" could be
// anyone's, but "its buffer 3" says which.
pub fn verb_before(phrases: [Phrase], object: Int) -> Str? {
  for at in reverse 0..object {
    if phrases[at + 1].gap != :space { return none }
    word = phrases[at].term
    if vocabulary.pointing_verbs.has(word) { return word[..] }
    is_pronoun = vocabulary.pronouns.has(word) or word == "own"
    is_passed = fillers.has(word) or (is_pronoun and identifier_after(phrases, object) is not none)
    if not is_passed { return none }
  }

  none
}

// Tells `wrote "my notes"` and `to="/my notes"` from a sentence, such as `msg="wrote notes"`.
pub fn ends_with_quoted_name(phrases: [Phrase], watched: [Text]) -> Bool {
  at = phrases.size - 1
  label = label_of(phrases, at)
  if vocabulary.message_labels.has(label) { return false }
  nouns.has(label)
    or phrases[at].gap == :index
    or is_record_id(phrases, at)
    or watched.any(wanted => wanted.lower_ascii() == "{label}=")
    or (phrases[at].gap == :space and phrases[..at].any(earlier => is_verb(earlier.term)))
    or is_one_path(phrases[at].term)
}

// As "/data/my notes" is, but not "see /data/notes", "notes.txt is gone" or "saved notes.txt".
fn is_one_path(text: Str) -> Bool {
  words = text.words().list()
  is_path(text)
    and not words.any(is_verb)
    and not words[1..].any(is_rooted)
    and not words[..words.size - 1].any(is_data_file)
}
