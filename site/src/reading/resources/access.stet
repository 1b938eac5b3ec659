// Tells what a line does to a resource that it names.
import ../words/verbs { Access, access_of, is_data_verb }
import ../words/vocabulary
import ./name_starts { verb_before }
import ./phrases { Name, Phrase, label_of, word_at }

// The nearest verb before a name says what's done to it, or else the first one after it does. But
// what's opened "for writing" or selected "for update" isn't only read.
pub fn access_to(phrases: [Phrase], name: Name) -> Access {
  at = name.first
  (kind, _) = phrases[at].term.cut(':')
  is_lock = vocabulary.lock_nouns.has(label_of(phrases, at)) or vocabulary.lock_nouns.has(kind)
  if is_lock or access_of(verb_before(phrases, at) else "") == :lock { return :lock }
  purpose = if word_at(phrases, name.last + 1) == "for" {
    word_at(phrases, name.last + 2)
  } else {
    ""
  }

  if purpose is "write" | "writing" | "update" | "append" { return :write }
  verb = phrases[..at].last_where(it => is_data_verb(it.term))
    else phrases[at + 1..].first_where(it => is_data_verb(it.term))
  access_of(verb?.term else "")
}
