// Lines about wholes and their parts, of which each two have to race on just what they're known to
// share. They're first generated in many wordings, and then written by hand.
import ./citations { cite }
import ./comparison { Comparison, compare }
import ./helpers { Layout, Which, compared, laid_out, loggers, races, ranking }

type Form = rows | keys | url | folder

// `name` is the whole's, and `part` is a part's, with % for its number. A folder isn't a whole.
table Whole | form: Form | word: Str | name: Str           | part: Str {
  orders    | :rows      | "orders"  | "table orders"      | "table orders row %"
  results   | :rows      | "results" | "table results"     | "table results row %"
  users     | :keys      | "users"   | "table users"       | "table users key k%"
  stock     | :url       | "stock"   | "/stock"            | "/stock?id=%"
  shop      | :url       | "shop"    | "https://shop.test" | "https://shop.test?id=%"
  data      | :folder    | "data"    | "/data"             | "/data/%"
}

// In a wording, ! stands for the verb, @ for the whole's word, and % for the part's number.
const table_wordings: List<Text> = [
  "! table @", "! table=@", "! the @ table", "! from table '@'", "table @ was !", "! Table @ again",
]

const row_wordings: List<Text> = [
  "! table @ row %", "! row % in table @", "! row=% table=@", "! table=@ row=%",
  "! row % of the @ table", "! the @ table row %", "Table @: ! row %", "! table '@' (row %)",
  "row % was ! from table @", "! table @ row id=%", "! table=@ row_id=%", "! table @ row[%]",
  "! row:% in table @", "! table @ row:%", "! table @ row number %", "! row with id % in table @",
  "! total in table @ row %", "! total of row % in table @", "! table @, then ! table @ row %",
]

const key_wordings: List<Text> = [
  "! table @ key k%", "! key k% from table @", "! key=k% table=@", "! table @ (key=k%)",
  "! table @ key:k%", "! @ table at key 'k%'",
]

// `part` is none in a line about all of the whole.
data Mention { is_other: Bool, part: Which?, wording: u8, is_write: Bool }
type Mentions = List<Mention> where it.size <= 8

fn message(whole: Whole, mention: Mention, first_number: Int) -> Text {
  wordings: List<Text> = match (whole.form, mention.part) {
    (:rows | :keys, none) => table_wordings
    (:rows, some(_)) => row_wordings
    (:keys, some(_)) => key_wordings
    (_, none) => ["! {whole.name}", "! '{whole.name}/'", "! copy of {whole.name}"]
    (_, some(_)) => ["! {whole.part}", "! '{whole.part}'", "! copy of {whole.part}"]
  }

  wordings[Int(mention.wording) % wordings.size]
    .replace("!", if mention.is_write { "updated" } else { "read" })
    .replace("@", whole.word)
    .replace("%", "{first_number + (mention.part else 0)}")
}

// What two lines about one whole have in common, if the parts' numbers start at 17.
fn shared(whole: Whole, a: Which?, b: Which?) -> Text? {
  match (a, b) {
    (none, none) => "{whole.name}"
    (some(i), some(j)) => if i == j { whole.part.replace("%", "{17 + i}") } else { none }
    else => if whole.form == :folder { none } else { "{whole.name}" }
  }
}

// Each place of each finding, as its resource and its two lines in each log.
fn places(found: Comparison) -> List<(Text, Int, Int, Int, Int)> {
  found.findings.flat_map(finding => {
    finding.places.map(place => {
      (first, second) = (place.crossing.first.step, place.crossing.second.step)
      (finding.resource.passing, first.passing, second.passing, first.failing, second.failing)
    })
  })
}

// Each line has its own thread. The failing log has them in any order, and may have other numbers.
test "two lines that swap race once, on the part or else the whole that they share" (
  layout: Layout,
  one: Whole,
  other: Whole,
  mentions: Mentions,
  delays: [u8; 8],
  is_renumbered: Bool,
) {
  wholes = mentions.map(it => if it.is_other { other } else { one })
  indexes = List.filled_by(mentions.size, at => at)
  order = indexes.sorted_by(at => (delays[at] % 4, -at))
  passing =
    indexes.map(at => laid_out(layout, at, loggers[at], message(wholes[at], mentions[at], 17)))
  failing = order.map(at => {
    text = message(wholes[at], mentions[at], if is_renumbered { 58 } else { 17 })
    laid_out(layout, at, loggers[at], text)
  })

  var expected = List<(Text, Int, Int, Int, Int)>()
  for later, i in order {
    for earlier, j in order[..later] {
      if i > j or wholes[i] != wholes[j] { continue }
      name = shared(wholes[i], mentions[i].part, mentions[j].part) else continue
      expected.push((name, i, j, later, earlier))
    }
  }

  found = compare(passing.join("\n"), failing.join("\n"))
  expect (passing, places(found).sorted()) == (passing, expected.sorted())
}

test "a part races with its whole and with itself in every wording, and with no other part" {
  whole = each(Whole.orders, Whole.results, Whole.users)
  for wording in 0..row_wordings.size {
    parts: List<Which?> = [0, 1, 0, none]
    lines = List.filled_by(parts.size, at => {
      pick = u8(if at == 2 { 0 } else { wording })
      mention = Mention { is_other: false, part: parts[at], wording: pick, is_write: true }
      "[t-{at}] {message(whole, mention, 17)}"
    })

    found = places(compare(lines.join("\n"), lines.reversed().join("\n")))
    expect (lines, found.map(it => (it.1, it.2, it.0 == whole.name)).sorted())
      == (lines, [(0, 2, false), (0, 3, true), (1, 3, true), (2, 3, true)])
  }
}

// What a line about a table may have as its verb's object. In a name or a wording, % is a number.
// One with no name says nothing of which part it is, and a row's name starts with its table's.
table Object | name: Str               | wordings: Str {
  order      | "order %"               | "order %|the order id=%|order with id %|order[%]|order '%'|order % total"
  coded      | "job-%"                 | "job-%|the job-%|'job-%'|job-% successfully"
  balance    | "balance for account %" | "balance for account %|the balance for the account id=%"
  owned      | "total of bill %"       | "total of bill %|the total of the bill %"
  compound   | "sales lead %"          | "sales lead %|the sales lead id=%"
  record     | "Cart %"                | "Cart(id=%)|Cart\{id=%, paid=true}|Cart (id: %)"
  lettered   | "user u%"               | "user u%|user id=u%|user 'u%'"
  dated      | "report 2027-01-%"      | "report 2027-01-%|the report 2027-01-%"
  nouned     | "object %"              | "object %|the object %"
  row        | "row %"                 | "row %|row id=%"
  bulk       | ""                      | "rows|% rows|the % new orders|%k rows|%MB|user alice|totals|data"
}

const verbs = ["read", "updated", "wrote", "inserted", "deleted", "saved", "fetched"]
const tables = ["orders", "t2"]
const leads = ["in table @", "of table @", "into the @ table", "from table '@' again", "to table=@"]

data Errand { is_other: Bool, which: Which, table: u8, verb: u8, wording: u8, lead: u8 }
type Errands = List<Errand> where it.size <= 8

// What a line says, and what it's known to be about. A line on a whole table has no part.
data Meant { message: Text, table: Text?, part: Text? }

fn meant(object: Object, errand: Errand, first_number: Int) -> Meant {
  wordings = object.wordings.split('|').list()
  number = "{first_number + errand.which}"
  wording = wordings[Int(errand.wording) % wordings.size].replace("%", number)
  name = object.name.replace("%", number)
  if Int(errand.table) % 3 == 2 and object is not (:row | :bulk) {
    return Meant { message: "updated {wording}", table: none, part: name }
  }

  word = tables[Int(errand.table) % 3 % 2]
  lead = leads[Int(errand.lead) % leads.size].replace("@", word)
  Meant {
    message: "{verbs[Int(errand.verb) % verbs.size]} {wording} {lead}",
    table: "table {word}",
    part: match object {
      :bulk => none
      :row => "table {word} {name}"
      else => name
    },
  }
}

// Each line has its own thread, and the failing log is reversed, so every two lines swap.
test "objects in tables race on the one that they share, or else on a table that one has all of" (
  layout: Layout,
  one: Object,
  other: Object,
  errands: Errands,
  is_renumbered: Bool,
) {
  objects = errands.map(it => if it.is_other { other } else { one })
  indexes = List.filled_by(errands.size, at => at)
  lines = indexes.map(at => meant(objects[at], errands[at], 17))
  passing = indexes.map(at => laid_out(layout, at, loggers[at], lines[at].message))
  failing = indexes.reversed().map(at => {
    line = meant(objects[at], errands[at], if is_renumbered { 24 } else { 17 })
    laid_out(layout, at, loggers[at], line.message)
  })

  var expected = List<(Text, Int, Int)>()
  for j, b in lines {
    for i, a in lines[..j] {
      if a.part is some(part) and b.part is not none {
        if b.part == part { expected.push((part, i, j)) }
      } else if a.table is some(name) and b.table == name {
        expected.push((name, i, j))
      }
    }
  }

  found = places(compare(passing.join("\n"), failing.join("\n")))
  expect (passing, found.map(it => (it.0, it.1, it.2)).sorted()) == (passing, expected.sorted())
}

test "a row belongs to its table, whichever comes first" {
  expect races("updated row 17 in table orders", "updated row 17 in table users") == []
  expect races("updated row 17 in table orders", "read table orders row 17")
    == ["table orders row 17"]
}

test "two rows of a table don't race, and one row races just on itself" {
  expect races("updated table orders row 17", "updated table orders row 18") == []
  expect races("updated row=17 table=orders", "updated row=18 table=orders") == []
  expect races("updated table orders row 17", "read table orders row 17") == ["table orders row 17"]
}

test "a table races with its own rows" {
  expect races("deleted table orders", "read row 17 in table orders") == ["table orders"]
  expect races("deleted table orders", "read table orders row 17") == ["table orders"]
  expect races("deleted table orders", "read row 17 in table users") == []
}

test "a table's finding has just the row that it swapped with" {
  (a, b, c) = (
    "[a] updated table orders row 17",
    "[b] updated table orders row 18",
    "[c] deleted table orders",
  )
  expect compared("{a}|{b}|{c}", "{b}|{a}|{c}").findings.is_empty()
  found = compared("{a}|{b}|{c}", "{b}|{c}|{a}")
  expect found.findings.map(it => (it.resource.passing, it.places.size)) == [("table orders", 1)]
  crossing = found.findings[0].best().crossing
  (passing, failing) =
    (cite(found.alignment, crossing, :passing), cite(found.alignment, crossing, :failing))
  expect (passing.0.number, passing.1.number, failing.0.number, failing.1.number) == (1, 3, 2, 3)
}

test "swaps between rows don't use up the search on their table" {
  rows = List.filled_by(40, at => "[w-{at}] updated table orders row {at}\n")
  (last, teardown) = ("[a] read table orders row 99\n", "[b] deleted table orders\n")
  found =
    compare(rows.join("") + last + teardown, rows.reversed().join("") + teardown + last, limit: 2)
  expect found.crowded.is_empty()
  expect found.findings.map(it => it.best().crossing.threads()) == [("a", "b")]
}

test "a race between a whole and its part is scored like any other" {
  (whole, part) = each(("table orders", "row 17 in table orders"), ("/item", "/item?id=1"))
  expect ranking(
    "[a] read {part}|[b] deleted {whole}|[a] fine",
    "[b] deleted {whole}|[a] read {part}|[a] ERROR can't read {whole}",
  ) == [(whole, [:read_write, :diverges, :named_by_error])]
}

test "an object that leads to a table or a queue gives way to it" {
  expect races("wrote rows to table users", "read rows from table orders") == []
  expect races("wrote batch to queue mail", "read batch from queue jobs") == []
  expect races("wrote rows to table orders", "truncated table orders") == ["table orders"]
}

test "different orders in one table don't race" {
  (first, second) = each(
    ("updated order 17 in table orders", "updated order 18 in table orders"),
    ("updated order-81 in the orders table", "updated order-82 in the orders table"),
    (
      "updated balance for account 17 in table accounts",
      "updated balance for account 18 in table accounts",
    ),
    ("updated order 17 in table orders", "read row 18 of table orders"),
  )
  expect races(first, second) == []
}

test "an order in a table races on the order, whatever its number becomes" {
  (a, b) =
    ("[a] updated order % in table orders", "[b] read order %{each("", " from table orders")}")
  number = each("17", "52")
  found = compared("{a}|{b}".replace("%", "17"), "{b}|{a}".replace("%", number))
  expect found.findings.map(it => (it.resource.passing, it.resource.failing, it.score()))
    == [("order 17", "order {number}", 40)]
}

test "an order races with all of its table, and gives way to a queue or a file" {
  expect races("updated order 17 in table orders", "truncated table orders") == ["table orders"]
  expect races("wrote rows to table orders", "read order 17 from table orders") == ["table orders"]
  expect races("inserted 5 rows into table orders", "truncated table orders") == ["table orders"]
  expect races("wrote job-3 to queue mail", "read job-4 from queue mail") == ["queue mail"]
  expect races("wrote order 17 to /d/x.json", "read order 18 from /d/x.json") == ["/d/x.json"]
}

test "an order is one thing in any table, and is a part only if it leads to its table" {
  (first, second, resource): (Text, Text, Text) = each(
    ("updated order 17 in table orders", "read order 17 from table archive", "order 17"),
    ("updated order 17 table=orders", "updated order 18 table=orders", "table orders"),
    (
      "order 17 was updated in table orders",
      "order 18 was updated in table orders",
      "table orders",
    ),
  )
  found = compared("[a] {first}|[b] {second}", "[b] {second}|[a] {first}")
  expect found.findings.map(it => (it.resource.passing, it.score())) == [(resource, 40)]
}

test "workers that each update their own orders in one table leave only the real race" {
  work = List.filled_by(4, n => "[w-{n}] updated order {10 + n} in table orders")
  (write, read) = ("[w-0] updated order 17 in table orders", "[w-1] read order 17")
  expect ranking("{work.join("|")}|{write}|{read}", "{work.reversed().join("|")}|{read}|{write}")
    == [("order 17", [:read_write])]
}

test "a URL races with its own queries, which don't race with each other" {
  expect races("PUT /stock/12?qty=3", "GET /stock/12") == ["/stock/12"]
  expect races("PUT /item?id=1", "GET /item?id=2") == []
  expect races("PUT /item?id=1", "GET /item?id=1") == ["/item?id=1"]
}

test "a URL with no scheme keeps its query too" {
  url = each("localhost:8080/item", "shop.test/item", "api/items.json")
  expect races("wrote {url}?id=1", "read {url}?id=2") == []
  expect races("wrote {url}?id=1", "read {url}?id=1") == ["{url}?id=1"]
  expect races("wrote {url}?id=1", "read {url}") == [url]
}
