// Four made-up pairs of logs, each in another format, to try the page on.

pub table Example | title: Str                 | format: Str          | story: Str {
  seats           | "Three buyers, two seats"  | "Java, plain text"   | "A box office sold one ticket too many."
  upload          | "The half-written picture" | "Go, logfmt"         | "One of two thumbnails never appeared."
  cache           | "The price that came back" | "Python, JSON lines" | "A shop kept showing an old price."
  invoice         | "The missing attachment"   | "C#, plain text"     | "A mail went out without its invoice."
}

const seats_passing: Str = embed "../examples/seats-passing.log"
const seats_failing: Str = embed "../examples/seats-failing.log"
const upload_passing: Str = embed "../examples/upload-passing.log"
const upload_failing: Str = embed "../examples/upload-failing.log"
const cache_passing: Str = embed "../examples/cache-passing.log"
const cache_failing: Str = embed "../examples/cache-failing.log"
const invoice_passing: Str = embed "../examples/invoice-passing.log"
const invoice_failing: Str = embed "../examples/invoice-failing.log"

// The passing log, and then the failing one.
pub fn Example.logs(self) -> (Str, Str) {
  match self {
    :seats => (seats_passing, seats_failing)
    :upload => (upload_passing, upload_failing)
    :cache => (cache_passing, cache_failing)
    :invoice => (invoice_passing, invoice_failing)
  }
}
