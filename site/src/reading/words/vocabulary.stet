// The words that the page knows, in lower case. Levels are in levels.stet.
import ./levels { error_levels, usual_levels }

fn word_set(text: Str) -> Set<Str> { Set.of(text.words().list()) }

// The fields that say which thread wrote a line.
pub const thread_fields =
  word_set("thread tid thread_id threadid thread_name threadname goroutine goid coroutine fiber")

// These say which request a line belongs to.
pub const request_words = word_set("request req trace span correlation")

// A record's first field says which record it is, if it's one of these.
pub const record_ids = word_set("id name key")

// Nouns that introduce a resource, as in `table=orders` or "queue jobs-1".
pub const lock_nouns = word_set("lock mutex rwlock semaphore monitor latch")
pub const numbered_nouns = word_set("row slot shard partition fd key")
pub const generic_nouns = word_set("resource res var variable object obj file path dir directory")

pub const container_nouns = word_set("table queue topic cache bucket db database")

pub const nouns = word_set("channel chan socket")
  .union(container_nouns)
  .union(lock_nouns)
  .union(numbered_nouns)
  .union(generic_nouns)

// These tell where a line came from, which request it belongs to or what it found. Nobody touches
// them.
pub const bystanders = word_set("""
  caller source logger module class trace span request req run commit correlation version
  value flags mask crc checksum hash code status
  """)

// Quoted text after one of these is a sentence, and not a name.
pub const message_labels =
  word_set("msg message text log event reason cause detail exception").union(usual_levels)

pub const data_endings = word_set("json csv txt db sqlite yaml yml toml xml ini conf log tmp lock")
pub const source_endings = word_set("""
  go java kt scala py rb rs c cc cpp cxx h hpp cs js jsx mjs ts tsx php lua dart ex exs erl zig
  swift stet
  """)

pub const protocols = word_set("http https spdy quic sip rtsp tls ssl tcp udp ip")

pub const write_verbs = word_set("""
  write writes wrote writing written update updates updated updating set sets store stores stored
  save saves saved saving put insert inserted delete deleted deleting remove removed evict evicted
  invalidate invalidated create created append appended increment incremented decrement decremented
  rename renamed truncate truncated close closed flush flushed clear cleared push pushed pop popped
  enqueue enqueued dequeue dequeued post patch
  """)
pub const read_verbs = word_set("""
  read reads reading get gets got load loads loaded loading fetch fetched select selected check
  checked lookup stat open opened peek poll polled scan scanned
  """)
pub const lock_verbs = word_set("""
  lock locks locked locking unlock unlocks unlocked unlocking acquire acquires acquired acquiring
  release releases released releasing
  """)

// What follows one of these is taken for a resource, as in "wrote counter". Other verbs, such as
// "got" and "created", are too often followed by something that's the thread's own.
pub const pointing_verbs = word_set("""
  read reads reading write writes wrote writing update updates updated updating
  increment incremented decrement decremented
  """)
  .union(lock_verbs)

pub const fillers = word_set("the a an to from of on into for in at with")

// These lead from a thing to where it's kept, as in "output to /tmp/a".
pub const links = word_set("to into from of in")

pub const pronouns = word_set("""
  its their his her my our your this that these those some any each every another other same
  """)

// These hold a sentence together. They name nothing unless they're quoted, or are given a value.
pub const grammar_words = word_set("""
  itself them themselves something everything nothing both such which who what where when whether
  or but then so if as because since while until unless once twice now later soon today yesterday
  here there too also just still already yet anyway instead very no never always ago
  via per without within under over through during about against between onto upon off up down out
  are were be been have had would could should can cannot did does must
  """)
  .union(pronouns)

// Every thread has its own request and its own data, though a table may be called either.
pub const vague_nouns = word_set("""
  request response message data body header byte bytes size length count line lines value values
  result results status state time attempt
  """)

// Words that can stand where a resource's name would, but name none.
pub const non_names = word_set("""
  ok done complete success error timeout true false null nil none hit miss empty full busy is was
  has not by after before and it all new next back again start end first last only held lost
  """)
  .union(vague_nouns)
  .union(fillers)

// None of these says which one is meant, when it comes after a name such as "ledger".
pub const sentence_words = word_set("""
  took takes taken taking using used ended timed tried sent began begins starts ends fails succeeds
  retry okay fine ready fully early fast slow async sync memory disk background place parallel
  exclusive s t didn doesn couldn wasn isn hasn
  """)
  .union(non_names)
  .union(grammar_words)
  .union(bystanders)
  .union(error_levels)

// Names that end as an adverb or a participle does.
pub const inflected_names = word_set("""
  alfred mildred mohamed mohammed wilfred winifred beverly kimberly shelly sterling beijing
  billing checking pricing shipping staging marketing engineering
  hourly nightly weekly monthly yearly assembly family supply
  """)

pub const time_units = word_set("""
  sec secs second seconds min mins minute minutes hr hrs hour hours day days week weeks month months
  year years milliseconds microseconds nanoseconds
  """)

// A number with one of these says how long or how much, and not which.
pub const units = word_set("""
  second min mins minute minutes hour hours days milliseconds microseconds nanoseconds times
  byte bytes kb mb gb kib mib gib rows lines entries items records
  """)
