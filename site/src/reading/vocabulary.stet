// The words that the page knows, all in lower case.

fn word_set(text: Str) -> Set<Text> { Set.of(text.words().list().map(word => "{word}")) }

pub const error_levels = word_set("error err fatal severe critical panic fail failure")
pub const levels = word_set("trace debug info notice warn warning v d i w e f").union(error_levels)

// The fields that say which thread wrote a line.
pub const thread_fields =
  word_set("thread tid thread_id threadid thread_name threadname goroutine goid coroutine fiber")
