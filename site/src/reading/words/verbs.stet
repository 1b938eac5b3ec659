// Tells what a verb does to a resource.
import ./vocabulary

pub table Access | verb: Str {
  write          | "writes"
  read           | "reads"
  lock           | "locks or unlocks"
  unknown        | "touches"
}

pub fn is_verb(word: Str) -> Bool { access_of(word) != :unknown }
pub fn is_data_verb(word: Str) -> Bool { access_of(word) is :write | :read }

// A verb may be a method's name, as in "cache.put".
pub fn access_of(phrase: Str) -> Access {
  (whole, method) = phrase.cut_last('.')
  verb = method else whole
  if vocabulary.write_verbs.has(verb) { return :write }
  if vocabulary.read_verbs.has(verb) { return :read }
  if vocabulary.lock_verbs.has(verb) { :lock } else { :unknown }
}
