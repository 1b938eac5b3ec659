// Lines about things that are known to be the same or different, which the findings have to tell
// apart. They're first generated in many wordings, and then written by hand.
import ./comparison { Comparison, compare }
import ./helpers { Layout, Which, compared, laid_out, paired_resources, races }

// In a wording, % stands for one of the names. Both lists are separated by "|".
table Kind   | names: Str            | wordings: Str {
  account    | "17|42|1001"          | "account %|the account #%|account id=%|this account %"
  bank       | "17|42|1001"          | "bank account %|the bank account #%"
  balance    | "17|42|1001"          | "balance of account %|the balance of the account #%"
  queue      | "17|42|1001"          | "queue %|the queue #%"
  user       | "alice|emily|fred"    | "user %|the user '%'|user named %"
  customer   | "Al Li|Al Wu|Bo Wu"   | "customer '%'|the customer `%`"
  connection | "conn-1|conn-2|c3"    | "connection %|the connection '%'"
  lock       | "17|42|1001"          | "lock on account %|exclusive lock on account #%"
  file       | "a.txt|b.txt|/tmp/c"  | "%|output to %|output to the file '%'|copy of %|config %"
  spaced     | "a b|a c|b c"         | "'/data/%.txt'|input from '/data/%.txt'"
  row        | "orders|users|staff"  | "table % row 17|row 17 in table %|row 17 of the % table"
  entry      | "prices|pages|tokens" | "cache=% key=k1|key=k1 cache=%|key k1 from cache %"
  element    | "ann|k2|17"           | "totals[%]|the totals['%']|totals[%].cents"
  cell       | "1|2|x"               | "grid[1][%]|the grid[1]['%']"
  record     | "17|42|a1"            | "Order(id=%)|Order\{id=%, paid=true}|Order[id=%]|Order (id: %)"
  tagged     | "17|42|ann"           | "key user:\{%}:name|key=user:\{%}:name|key 'user:\{%}:name'"
  tag_first  | "17|42|ann"           | "key \{user:%}:cart|the key '\{user:%}:cart'"
  tag_last   | "17|42|ann"           | "key cart.\{%}|key=cart.\{%}"
  named      | "Al Li|Al Wu|Bo"      | "User(name=%)|User\{name='%', age=3}|User[name=% age=3]"
  keyed      | "k1|k2|ann"           | "Item(key=%)|Item\{key: '%', n: 3}|object Item(key=%)"
  iso_day    | "08|09|10"            | "report 2027-01-%|the report '2027-01-%'|report[2027-01-%]"
  worded_day | "08|09|10"            | "report % Jan 2027|report id=% Jan 2027"
  user_day   | "08|09|10"            | "invoice 17 2027/01/%|invoice id=17 2027/01/%"
  credit     | "17|42|1001"          | "credit for account %|the credit for the account #%"
  cart       | "alice|emily|fred"    | "cart for user %|the cart for user '%'"
  receipt    | "o-1|o-2|5f3a"        | "receipt for %|the receipt for the '%'"
  indexed    | "/a/b|c.csv|/d/7"     | "%|index for %|index for the file '%'"
  filed      | "sales|fees|t3"       | "table %|rows to table %|rows from the % table|5 rows in table=%"
  copied     | "tax|rates|t4"        | "copy of table %|user alice in table %|data into table '%'"
  queued     | "mail|jobs|q-1"       | "queue %|batch to queue %|message from the % queue|job 5 in queue %"
}

pub table Ending | text: Str {
  plain          | ""
  stop           | "."
  adverb         | " successfully"
  repeat         | " again"
  outcome        | " failed"
  duration       | " in 5ms"
  minutes        | " 5 minutes ago"
  value          | " to 2"
  field          | " retries=3"
}

pub data Mention { which: Which, wording: u8, is_write: Bool, ending: Ending }
pub type Mentions = List<(Bool, Mention)> where it.size <= 8

fn line(layout: Layout, thread: Int, kind: Kind, mention: Mention) -> Text {
  name = kind.names.split('|').list()[mention.which]
  laid_out(layout, thread, "Shop", message(kind.wordings, name, mention))
}

pub fn message(wordings: Str, name: Str, mention: Mention) -> Text {
  choices = wordings.split('|').list()
  object = choices[Int(mention.wording) % choices.size].replace("%", name)
  "{if mention.is_write { "updated" } else { "read" }} {object}{mention.ending.text}"
}

// The passing log's two lines at each place of each finding.
pub fn reported_pairs(found: Comparison) -> Set<(Int, Int)> {
  Set.of(
    found.findings
      .flat_map(finding => finding.places)
      .map(place => (place.crossing.first.step.passing, place.crossing.second.step.passing))
  )
}

// Each line has its own thread, and the failing log is reversed, so every two lines swap.
test "two lines race just when they're about the same thing, however they're worded" (
  layout: Layout,
  one: Kind,
  other: Kind,
  mentions: Mentions,
) {
  things = mentions.map(((is_other, it)) => (if is_other { other } else { one }, it.which))
  lines = List.filled_by(things.size, at => line(layout, at, things[at].0, mentions[at].1))
  reported = reported_pairs(compare(lines.join("\n"), lines.reversed().join("\n")))
  for j in 0..lines.size {
    for i in 0..j {
      expect (lines[i], lines[j], reported.has((i, j)))
        == (lines[i], lines[j], things[i] == things[j])
    }
  }
}

// How long a thing was held, or on whose behalf. % is a number.
const occasions: List<Text> = [
  "%ms", "% s", "% minutes", "%h", "%d", "%hrs", "%d4h", "% weeks", "PT%S", "00:00:0%",
  "ten seconds", "one day", "request %", "the request #%", "req %", "req-%", "request-%",
  "request_id r%", "requestId %", "request_id=%", "HTTP request %", "client req-%", "trace a%",
  "trace-a%", "traceId a%", "span %", "thread %", "thread main", "main thread", "Thread-%",
  "pool-1-thread-%", "ThreadPoolExecutor-0_%", "worker-%", "worker %", "T%", "goroutine %", "tid %",
]

test "a thing is the same thing, for whatever duration, request, trace or thread it's touched" {
  thing = each("counter", "metrics.hits", "account 17", "order-81", "lock audit", "/d/x.json")
  for occasion in occasions {
    (a, b) = ("[a] updated {thing} for {occasion.replace("%", "7")}", "[b] read {thing}")
    expect (a, paired_resources("{a}|{b}", "{b}|{a}")) == (a, ["{thing} is {thing}"])
  }
}

test "a number or a name after the object tells two things apart" {
  expect races("Updating account 17", "Reading account 42") == []
  expect races("Updating account 17", "Reading account 17") == ["account 17"]
  expect races("Updating user alice", "Updating user bob") == []
  expect races("updated order #1001", "read order #2002") == []
  expect races("Acquired connection conn-1", "Acquired connection conn-2") == []
  expect races("Acquired lock on account 17", "Acquired lock on account 42") == []
}

test "a pronoun names nothing, and a quoted name is taken whole" {
  expect races("updating its own buffer", "reading its own socket") == []
  expect races("wrote '/data/my file a.txt'", "read '/data/my file b.txt'") == []
}

test "an index or an id in brackets tells two things apart" {
  expect races("wrote accounts[alice]", "read accounts[bob]") == []
  expect races("wrote accounts[alice]", "read accounts['alice']") == ["accounts alice"]
  expect races("wrote grid[1][2]", "read grid[1][3]") == []
  expect races("Updating Account(id=17, open=true)", "Reading Account(id=42, open=true)") == []
}

test "values, durations and adverbs aren't part of a name" {
  expect races("write counter=5", "read counter=4") == ["counter"]
  expect races("write counter = 5", "read counter = 4") == ["counter"]
  expect races("increment metrics.checkouts to 1", "increment metrics.checkouts to 2")
    == ["metrics.checkouts"]
  expect races("wrote to the ledger", "read the ledger in 5ms") == ["ledger"]
  expect races("wrote ledger successfully", "read ledger again") == ["ledger"]
}

test "a bare number is taken for part of a name, until the name is added without it" {
  expect races("wrote balance 100", "read balance 90") == []
  expect races("wrote balance 100", "read balance 90", watched: ["balance"]) == ["balance"]
}

test "a record's first field says which one it is, if it's a name or a key" {
  field = each("name", "key")
  expect races("wrote User({field}=ann)", "wrote User({field}=bob)") == []
  expect races("wrote User({field}=ann, age=3)", "read User({field}=ann, age=4)") == ["User ann"]
  expect races("wrote Counter(value=5)", "read Counter(value=4)") == ["Counter"]
}

test "braces are part of a key" {
  expect races(`wrote key user:{17}:name`, `wrote key user:{42}:name`) == []
  expect races(`wrote key user:{17}:name`, `read key user:{17}:name`) == [`user:{17}:name`]
}

test "whatever marks a key's braces hold are part of it" {
  key = each(`user:{id=%}:name`, `cell:{1,%}`, `user:{a|%}:name`)
  (one, other) = ("key {key.replace("%", "17")}", "key {key.replace("%", "42")}")
  expect races("wrote {one}", "wrote {other}") == []
  expect races("wrote {one}", "read {one}").size == 1
}

test "what a bare name is for tells two things apart" {
  (write, read) = ("updated balance for account 17", "read balance for account 18")
  expect races(write, read) == []
  expect races("updated cart for user alice", "read cart for user bob") == []
  expect races(write, "read balance for account 17") == ["balance for account 17"]
  expect races(write, read, watched: ["balance"]) == ["balance"]
}

test "a file or a lock is shared whatever it's for, and so is a name that's for a request" {
  expect races("wrote /d/x.json for user 1", "read /d/x.json for user 2") == ["/d/x.json"]
  expect races("acquired lock audit for order 17", "acquired lock audit for order 18")
    == ["lock audit"]
  expect races("wrote counter for request 17", "read counter for request 18") == ["counter"]
}

test "an object that leads to a path gives way to it" {
  expect races("Writing output to /tmp/a.txt", "Writing output to /tmp/b.txt") == []
  expect races("Writing output to /tmp/a.txt", "Writing output to /tmp/a.txt") == ["/tmp/a.txt"]
}

test "two paths or URLs that differ only after a mark such as = or ? are two resources" {
  expect races("wrote /data/day=1/a.bin", "read /data/day=2/b.bin") == []
  expect races("PUT https://shop.test/item?id=1", "GET https://shop.test/item?id=2") == []
  expect races("wrote /data/report(1).txt", "read /data/report(2).txt") == []
  expect races("wrote 2027-01-08.log", "read 2027-01-09.log") == []
  expect races("wrote /data/my%20a.txt", "read /data/my%20a.txt") == ["/data/my%20a.txt"]
}

test "a path goes on over a space, but not into a protocol" {
  expect races(`wrote C:\Program Files\shop\a.json`, `read C:\Program Files\shop\b.json`) == []
  path = "/Users/ann/Library/Application Support/a.json"
  expect races("wrote {path}", "read {path}") == [path]
  expect races("PUT /stock/12 HTTP/1.1", "GET /stock/12") == ["/stock/12"]
}

test "two lines don't race for coming from the same logger or line of code" {
  origin = each("app.db -", "__main__:worker:12 -", "Cache:", "/src/shop.php:12")
  expect races("INFO {origin} wrote x", "INFO {origin} wrote y") == []
}

test "workers that each have their own account and file leave only the real race" {
  work = List.filled_by(6, n => {
    "[w-{n}] Updating account {10 + n}|[w-{n}] Writing output to /tmp/out-{n}.txt"
  })

  found = compared(
    "{work.join("|")}|[w-0] wrote total|[w-1] read total",
    "{work.reversed().join("|")}|[w-1] read total|[w-0] wrote total",
  )
  expect found.findings.map(it => it.resource.passing) == ["total"]
}
