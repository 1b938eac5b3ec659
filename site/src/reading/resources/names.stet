// Reads a resource's whole name, from its start to its ending, or else what the name gives way to.
import ../words/vocabulary
import ./containers { store_after }
import ./name_endings {
  is_bare_before_for, is_identifier, path_after, path_led_by, purpose_of, rest_of_name,
  rest_of_object,
}
import ./name_starts { is_complete, is_introduced, is_object, start_at }
import ./phrases { Name, Phrase, word_at }

// A resource's name includes whatever the line says about which one it is. But a name that the
// person has added is complete as it stands, and a number after it is a value.
pub fn name_at(phrases: [Phrase], at: Int, watched: [Text]) -> Name? {
  start = try start_at(phrases, at, watched)
  if is_complete(phrases, at, watched) { return Name { text: start, first: at, last: at } }
  if phrases[at].is_number() and watched.has(phrases[at - 1].text) { return none }
  if is_object(phrases, at) { return object_at(phrases, at, start, watched) }
  rest = rest_of_name(phrases, at)
  led_to = path_after(phrases, at) else path_after(phrases, rest.last)
  if phrases[at].gap != :field and led_to is some(path) { return Name.of(phrases, path) }
  Name { text: start + rest.text, first: at, last: rest.last }
}

// A verb's object gives way to the path, the table or the queue that it leads to. `find_parts` has
// the objects that don't.
pub fn object_at(phrases: [Phrase], at: Int, start: Str, watched: [Text]) -> Name? {
  if only_describes(phrases, at, watched) { return none }
  is_bare = is_bare_before_for(phrases, at)
  purpose = if is_bare { purpose_of(phrases, at) } else { none }
  rest = (purpose else rest_of_object(phrases, at)).with_date(phrases)
  led_to = path_after(phrases, at)
    else (if is_bare { path_led_by(phrases, at + 1) } else { none })
    else path_after(phrases, rest.last)
  if led_to is some(path) { return Name.of(phrases, path) }
  store_after(phrases, at, watched)
    else store_after(phrases, rest.last, watched)
    else Name { text: "{start}{rest.text}", first: at, last: rest.last }
}

// As the first word does in "own buffer", "config file /etc/a" or "exclusive lock on account 17".
// Any resource is what comes after it.
fn only_describes(phrases: [Phrase], at: Int, watched: [Text]) -> Bool {
  next = word_at(phrases, at + 1)
  if next.is_empty() or phrases[at + 1].is_key or is_identifier(phrases, at) { return false }
  after = word_at(phrases, at + 2)
  phrases[at].term == "own"
    or is_complete(phrases, at + 1, watched)
    or (vocabulary.lock_nouns.has(next) and after == "on")
    or (not after.is_empty() and is_introduced(phrases, at + 2))
}
