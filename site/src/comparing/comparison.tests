import ./citations { cite }
import ./clues { Clue }
import ./helpers { Act, compared, failing_log, failing_order, passing_log, races, ranking }

test "a conflict ranks above a lock's order, and that above two reads" {
  passing = "[a] read r|[b] read r|[a] lock m|[b] lock m|[a] write w|[b] read w"
  failing = "[b] read r|[a] read r|[b] lock m|[a] lock m|[b] read w|[a] write w"
  expect ranking(passing, failing)
    == [("w", [:read_write]), ("lock m", [:lock_order]), ("r", [:both_read])]
}

test "a stale read that leads to the error has every clue" {
  passing = "[a] write n = 1|[b] read n = 1|[b] fine"
  failing = "[b] read n = 0|[a] write n = 1|[b] ERROR bad key=k for var=n"
  expect ranking(passing, failing)
    == [("n", [:read_write, :value_changed, :diverges, :named_by_error])]
  expect compared(passing, failing).findings[0].score() == 100
}

test "a crossing after the first new error is too late, but an expected error doesn't count" {
  passing = "[m] ERROR usual|[a] write x|[b] write x|[a] write y|[b] write y"
  failing = "[m] ERROR usual|[b] write x|[a] write x|[m] ERROR new|[b] write y|[a] write y"
  expect ranking(passing, failing) == [("x", [:both_write]), ("y", [:both_write, :too_late])]
  expect compared(passing, failing).first_error == 3
}

test "a thread diverges only if it does so within three of its lines" {
  passing = "[a] write x|[b] write x|[b] one|[b] two|[b] three"
  near = ranking(passing, "[b] write x|[a] write x|[b] one|[b] two|[b] odd|[b] three")
  far = ranking(passing, "[b] write x|[a] write x|[b] one|[b] two|[b] three|[b] odd")
  expect near == [("x", [:both_write, :diverges])] and far == [("x", [:both_write])]
}

test "two turns at a lock that swap are one place" {
  found = compared(
    "[a] lock m|[a] unlock m|[b] lock m|[b] unlock m",
    "[b] lock m|[b] unlock m|[a] lock m|[a] unlock m",
  )
  expect found.findings.map(it => it.places.size) == [1]
  expect (found.findings[0].best().earliest, found.findings[0].best().latest) == ((1, 2), (1, 3))
}

test "a stretch is shown by its most suspicious crossing" {
  found = compared("[a] read x|[a] write x|[b] read x", "[b] read x|[a] read x|[a] write x")
  expect found.findings.map(it => it.best().crossing.first.step.passing) == [1]
}

test "statements that swap again and again are one finding, which ranks lower" {
  found = compared("[a] write x|[b] read x|".repeat(3), "[b] read x|[a] write x|".repeat(3))
  expect found.findings.map(it => (it.places.size, it.score())) == [(3, 25)]
}

// Only their spaces can still tell two paths apart in one run and not in the other.
test "one path in the passing run that's two in the failing run gives findings with their own ids" {
  found = compared(
    "[a] write '/my f'|[b] read '/my f'|".repeat(2),
    "[b] read '/my f'|[a] write '/my f'|[b] read '/my  f'|[a] write '/my  f'",
  )
  expect Set.of(found.findings.map(it => it.id)).size == 2
}

test "a resource whose search was cut short is named" {
  (passing, failing) = ("[a] write x\n[b] read x", "[b] read x\n[a] write x")
  expect compare(passing, failing, limit: 1).crowded.map(it => it.passing) == ["x"]
  expect compare(passing, failing).crowded.is_empty()
}

test "empty logs, and logs with nothing in common, have no findings" {
  expect compared("", "").findings.is_empty() and compared("[a] write x", "").findings.is_empty()
  expect compared("[a] write x|[b] read x", "[c] hello|plain").findings.is_empty()
}

test "just the files whose order changed have findings, at the lines that swapped" (
  acts: List<Act>,
) {
  order = failing_order(acts)
  found = compare(passing_log(acts), failing_log(acts))
  for file in 0..3 {
    uses = order.filter(at => acts[at].file == file)
    name = "/run-52/{["a", "b", "c"][file]}"
    expect found.findings.any(it => it.resource.failing == name) == (uses != uses.sorted())
  }

  expect Set.of(found.findings.map(it => it.id)).size == found.findings.size
  for finding in found.findings {
    for place in finding.places {
      (first, second) = (place.crossing.first.step, place.crossing.second.step)
      expect order[first.failing] == first.passing and order[second.failing] == second.passing
      expect acts[first.passing].file == acts[second.passing].file
    }
  }
}

type Rounds = List<List<Act>> where it.size <= 4

// The claims would let one place stand for all of two threads' swaps, however far apart they are.
test "swaps in separate rounds of a test each get a place of their own" (rounds: Rounds) {
  var expected = Set<(Int, Int, Int, Int)>(), lines = List<(Int, Act)>()
  for round, acts in rounds {
    order = failing_order(acts)
    for position, j in order {
      for i in order[position..] {
        if i < j and acts[i].file == acts[j].file {
          expected.add((round, acts[i].file, acts[i].thread, acts[j].thread))
        }
      }
    }

    lines.extend(acts.map(act => (round, act)))
  }

  found =
    compare(rounds.map(it => passing_log(it)).join(""), rounds.map(it => failing_log(it)).join(""))
  reported = found.findings.flat_map(finding => finding.places).map(place => {
    (round, first) = lines[place.crossing.first.step.passing]
    (
      round,
      Int(first.file),
      Int(first.thread),
      Int(lines[place.crossing.second.step.passing].1.thread),
    )
  })

  expect Set.of(reported) == expected
}

test "a number or a name after the object tells two things apart" {
  expect races("Updating account 17", "Reading account 42") == []
  expect races("Updating account 17", "Reading account 17") == ["account 17"]
  expect races("Updating user alice", "Updating user bob") == []
  expect races("updated order #1001", "read order #2002") == []
  expect races("Acquired connection conn-1", "Acquired connection conn-2") == []
  expect races("Acquired lock on account 17", "Acquired lock on account 42") == []
}

test "a pronoun names nothing, and a quoted name is taken whole" {
  expect races("updating its own buffer", "reading its own socket") == []
  expect races("wrote '/data/my file a.txt'", "read '/data/my file b.txt'") == []
}

test "an object that leads to a path gives way to it" {
  expect races("Writing output to /tmp/a.txt", "Writing output to /tmp/b.txt") == []
  expect races("Writing output to /tmp/a.txt", "Writing output to /tmp/a.txt") == ["/tmp/a.txt"]
}

test "two paths or URLs that differ only after a mark such as = or ? are two resources" {
  expect races("wrote /data/day=1/a.bin", "read /data/day=2/b.bin") == []
  expect races("PUT https://shop.test/item?id=1", "GET https://shop.test/item?id=2") == []
  expect races("wrote /data/report(1).txt", "read /data/report(2).txt") == []
  expect races("wrote 2027-01-08.log", "read 2027-01-09.log") == []
  expect races("wrote /data/my%20a.txt", "read /data/my%20a.txt") == ["/data/my%20a.txt"]
}

test "an index or an id in brackets tells two things apart" {
  expect races("wrote accounts[alice]", "read accounts[bob]") == []
  expect races("wrote accounts[alice]", "read accounts['alice']") == ["accounts alice"]
  expect races("wrote grid[1][2]", "read grid[1][3]") == []
  expect races("Updating Account(id=17, open=true)", "Reading Account(id=42, open=true)") == []
}

test "two lines don't race for coming from the same logger or line of code" {
  origin = each("app.db -", "__main__:worker:12 -", "Cache:", "/src/shop.php:12")
  expect races("INFO {origin} wrote x", "INFO {origin} wrote y") == []
}

test "one thread doesn't race with itself because its message mentions another" {
  a = `{"msg":"wrote x for thread 5","thread":"main"}`
  b = `{"msg":"read x for goroutine 6","thread":"main"}`
  found = compared("{a}|{b}", "{b}|{a}")
  expect found.findings.is_empty() and found.alignment.passing.threads().keys() == ["main"]
}

test "a row belongs to its table, whichever comes first" {
  expect races("updated row 17 in table orders", "updated row 17 in table users") == []
  expect races("updated row 17 in table orders", "read table orders row 17")
    == ["table orders row 17"]
}

test "values, durations and adverbs aren't part of a name" {
  expect races("write counter=5", "read counter=4") == ["counter"]
  expect races("write counter = 5", "read counter = 4") == ["counter"]
  expect races("increment metrics.checkouts to 1", "increment metrics.checkouts to 2")
    == ["metrics.checkouts"]
  expect races("wrote to the ledger", "read the ledger in 5ms") == ["ledger"]
  expect races("wrote ledger successfully", "read ledger again") == ["ledger"]
}

test "a bare number is taken for part of a name, until the name is added without it" {
  expect races("wrote balance 100", "read balance 90") == []
  expect races("wrote balance 100", "read balance 90", watched: ["balance"]) == ["balance"]
}

test "workers that each have their own account and file leave only the real race" {
  work = List.filled_by(6, n => {
    "[w-{n}] Updating account {10 + n}|[w-{n}] Writing output to /tmp/out-{n}.txt"
  })

  found = compared(
    "{work.join("|")}|[w-0] wrote total|[w-1] read total",
    "{work.reversed().join("|")}|[w-1] read total|[w-0] wrote total",
  )
  expect found.findings.map(it => it.resource.passing) == ["total"]
}

test "a glog log from a container has its race and its error found" {
  (a, b) =
    ("I0108 09:15:02.114237 7 till.cc:12] wrote x", "I0108 09:15:02.114240 12 till.cc:30] read x")
  found = compared("{a}|{b}", "{b}|{a}|E0108 09:15:02.114250 12 till.cc:31] no total")
  expect found.findings.map(it => it.resource.passing) == ["x"] and found.first_error == 2
}

// The clues of each finding, when a write and a read swap and each run's lines start as given.
fn clues_under(passing_start: Str, failing_start: Str) -> List<List<Clue>> {
  ranking(
    "{passing_start} [a] wrote x|{passing_start} [b] read x",
    "{failing_start} [b] read x|{failing_start} [a] wrote x",
  ).map(it => it.1)
}

test "a run in the morning is compared with one in the afternoon" {
  expect clues_under("2027-01-08 9:15:02 AM", "2027-01-08 4:42:37 PM") == [[:read_write]]
  expect clues_under("08-Jan-2027 09:15:02.114", "09-Jan-2027 16:42:37.003") == [[:read_write]]
}

test "a process's number or an uptime isn't a value that changed" {
  expect clues_under("09:15:02 INFO 4211 ---", "16:42:37 INFO 9934 ---") == [[:read_write]]
  expect clues_under("[   12.345678]", "[  907.000113]") == [[:read_write]]
}

test "two lines that each read and then write aren't said to only read" {
  line = each("read x, then wrote x", "opened /tmp/a for writing")
  expect ranking("[a] {line}|[b] {line}", "[b] {line}|[a] {line}").map(it => it.1)
    == [[:both_write]]
}

test "renamed threads that write different numbers are told apart by them" {
  expect ranking("tid=101 write x=1|tid=102 write x=2", "tid=202 write x=2|tid=201 write x=1")
    == [("x", [:both_write])]
}

test "an extra thread doesn't make two that kept their order seem to have swapped" {
  expect ranking("[p-1] write x|[p-2] write x", "[timer] tick|[f-1] write x|[f-2] write x") == []
}

test "a race between the first and the last of a hundred threads is found" {
  passing = List.filled_by(100, at => "[p-{at}] took job-{at}|").join("")
  failing = List.filled_by(100, at => "[f-{at}] took job-{99 - at}|").join("")
  expect ranking(passing + "[p-0] write x|[p-99] read x", failing + "[f-0] read x|[f-99] write x")
    == [("x", [:read_write])]
}

test "two rows of a table don't race, and one row races just on itself" {
  expect races("updated table orders row 17", "updated table orders row 18") == []
  expect races("updated row=17 table=orders", "updated row=18 table=orders") == []
  expect races("updated table orders row 17", "read table orders row 17") == ["table orders row 17"]
}

test "a table races with its own rows" {
  expect races("deleted table orders", "read row 17 in table orders") == ["table orders"]
  expect races("deleted table orders", "read table orders row 17") == ["table orders"]
  expect races("deleted table orders", "read row 17 in table users") == []
}

test "a table's finding has just the row that it swapped with" {
  (a, b, c) = (
    "[a] updated table orders row 17",
    "[b] updated table orders row 18",
    "[c] deleted table orders",
  )
  expect compared("{a}|{b}|{c}", "{b}|{a}|{c}").findings.is_empty()
  found = compared("{a}|{b}|{c}", "{b}|{c}|{a}")
  expect found.findings.map(it => (it.resource.passing, it.places.size)) == [("table orders", 1)]
  crossing = found.findings[0].best().crossing
  (passing, failing) =
    (cite(found.alignment, crossing, :passing), cite(found.alignment, crossing, :failing))
  expect (passing.0.number, passing.1.number, failing.0.number, failing.1.number) == (1, 3, 2, 3)
}

test "a URL races with its own queries, which don't race with each other" {
  expect races("PUT /stock/12?qty=3", "GET /stock/12") == ["/stock/12"]
  expect races("PUT /item?id=1", "GET /item?id=2") == []
  expect races("PUT /item?id=1", "GET /item?id=1") == ["/item?id=1"]
}

test "a race between a whole and its part is scored like any other" {
  (whole, part) = each(("table orders", "row 17 in table orders"), ("/item", "/item?id=1"))
  expect ranking(
    "[a] read {part}|[b] deleted {whole}|[a] fine",
    "[b] deleted {whole}|[a] read {part}|[a] ERROR can't read {whole}",
  ) == [(whole, [:read_write, :diverges, :named_by_error])]
}

test "swaps between rows don't use up the search on their table" {
  rows = List.filled_by(40, at => "[w-{at}] updated table orders row {at}\n")
  (last, teardown) = ("[a] read table orders row 99\n", "[b] deleted table orders\n")
  found =
    compare(rows.join("") + last + teardown, rows.reversed().join("") + teardown + last, limit: 2)
  expect found.crowded.is_empty()
  expect found.findings.map(it => it.best().crossing.threads()) == [("a", "b")]
}

test "a path goes on over a space, but not into a protocol" {
  expect races(`wrote C:\Program Files\shop\a.json`, `read C:\Program Files\shop\b.json`) == []
  path = "/Users/ann/Library/Application Support/a.json"
  expect races("wrote {path}", "read {path}") == [path]
  expect races("PUT /stock/12 HTTP/1.1", "GET /stock/12") == ["/stock/12"]
}

test "braces are part of a key" {
  expect races(`wrote key user:{17}:name`, `wrote key user:{42}:name`) == []
  expect races(`wrote key user:{17}:name`, `read key user:{17}:name`) == [`user:{17}:name`]
}

test "a record's first field says which one it is, if it's a name or a key" {
  field = each("name", "key")
  expect races("wrote User({field}=ann)", "wrote User({field}=bob)") == []
  expect races("wrote User({field}=ann, age=3)", "read User({field}=ann, age=4)") == ["User ann"]
  expect races("wrote Counter(value=5)", "read Counter(value=4)") == ["Counter"]
}

test "a date is part of the name before it, and is paired" {
  expect races("wrote report 2027-01-08", "wrote report 2027-01-09") == []
  found = compared(
    "[a] wrote report 2027-01-08|[b] read report 2027-01-08",
    "[b] read report 2027-01-09|[a] wrote report 2027-01-09",
  )
  expect found.findings.map(it => (it.resource.passing, it.resource.failing))
    == [("report 2027-01-08", "report 2027-01-09")]
  expect found.alignment.pairing.pairs("2027-01-08", "2027-01-09")
}

test "a URL with no scheme keeps its query too" {
  url = each("localhost:8080/item", "shop.test/item", "api/items.json")
  expect races("wrote {url}?id=1", "read {url}?id=2") == []
  expect races("wrote {url}?id=1", "read {url}?id=1") == ["{url}?id=1"]
  expect races("wrote {url}?id=1", "read {url}") == [url]
}

test "whatever marks a key's braces hold are part of it" {
  key = each(`user:{id=%}:name`, `cell:{1,%}`, `user:{a|%}:name`)
  (one, other) = ("key {key.replace("%", "17")}", "key {key.replace("%", "42")}")
  expect races("wrote {one}", "wrote {other}") == []
  expect races("wrote {one}", "read {one}").size == 1
}

test "what a bare name is for tells two things apart" {
  (write, read) = ("updated balance for account 17", "read balance for account 18")
  expect races(write, read) == []
  expect races("updated cart for user alice", "read cart for user bob") == []
  expect races(write, "read balance for account 17") == ["balance for account 17"]
  expect races(write, read, watched: ["balance"]) == ["balance"]
}

test "a file or a lock is shared whatever it's for, and so is a name that's for a request" {
  expect races("wrote /d/x.json for user 1", "read /d/x.json for user 2") == ["/d/x.json"]
  expect races("acquired lock audit for order 17", "acquired lock audit for order 18")
    == ["lock audit"]
  expect races("wrote counter for request 17", "read counter for request 18") == ["counter"]
}

test "an object that leads to a table or a queue gives way to it" {
  expect races("wrote rows to table users", "read rows from table orders") == []
  expect races("wrote batch to queue mail", "read batch from queue jobs") == []
  expect races("wrote rows to table orders", "truncated table orders") == ["table orders"]
}

// The threads and the findings, when the two lines swap after the main thread has started.
fn threads_and_places(first: Str, second: Str) -> (List<Text>, List<(Text, List<Int>)>) {
  found = compared("[main] starting|{first}|{second}", "[main] starting|{second}|{first}")
  places = found.findings.map(finding => {
    (passing, failing) = (
      cite(found.alignment, finding.best().crossing, :passing),
      cite(found.alignment, finding.best().crossing, :failing),
    )
    (finding.resource.passing, [passing.0, passing.1, failing.0, failing.1].map(it => it.number))
  })

  (found.alignment.passing.threads().keys(), places)
}

test "a thread's name is taken whole, with its spaces and brackets" {
  (layout, a, b): (Text, Text, Text) = each(
    ("[%]", "writer thread 1", "reader thread 1"),
    ("[%]", "elasticsearch[node-1][write][T#1]", "elasticsearch[node-1][search][T#1]"),
    ("thread=%", "pool[io]-1", "pool[io]-2"),
    ("[thread=% req=5]", "a", "b"),
  )
  expect threads_and_places(
    "{layout.replace("%", a)} wrote /d/x.json",
    "{layout.replace("%", b)} read /d/x.json",
  ) == (["main", a, b], [("/d/x.json", [2, 3, 2, 3])])
}

test "a timestamp without punctuation is masked like any other" {
  times: List<Text> = each(
    ["20270108091502", "20270108101700", "20270108101701"],
    ["2027-01-08_09-15-02", "2027-01-08_10-17-00", "2027-01-08_10-17-01"],
    ["86400000", "86500000", "86500001"],
  )
  starts: List<Text> = if times[0].size == 8 {
    ["ts=% thread=@"]
  } else {
    ["ts=% thread=@", "% [@]"]
  }

  for start in starts {
    a = times.map(time => "{start.replace("%", time).replace("@", "a")} wrote /d/x.json")
    b = times.map(time => "{start.replace("%", time).replace("@", "b")} read /d/x.json")
    found = compared("{a[0]}|{b[0]}", "{b[1]}|{a[2]}")
    expect found.findings.map(it => (it.resource.passing, it.score())) == [("/d/x.json", 40)]
    expect found.alignment.passing.identifiers().keys() == ["a", "b"]
    expect found.alignment.failing.identifiers().keys() == ["b", "a"]
  }
}

test "such a timestamp still tells two resources apart" {
  expect races("wrote /d/b-20270108091502.tar", "read /d/b-20270108091503.tar") == []
  expect races("updated order 20270108091502", "read order 20270108091503") == []
}

test "different orders in one table don't race" {
  (first, second) = each(
    ("updated order 17 in table orders", "updated order 18 in table orders"),
    ("updated order-81 in the orders table", "updated order-82 in the orders table"),
    (
      "updated balance for account 17 in table accounts",
      "updated balance for account 18 in table accounts",
    ),
    ("updated order 17 in table orders", "read row 18 of table orders"),
  )
  expect races(first, second) == []
}

test "an order in a table races on the order, whatever its number becomes" {
  (a, b) =
    ("[a] updated order % in table orders", "[b] read order %{each("", " from table orders")}")
  number = each("17", "52")
  found = compared("{a}|{b}".replace("%", "17"), "{b}|{a}".replace("%", number))
  expect found.findings.map(it => (it.resource.passing, it.resource.failing, it.score()))
    == [("order 17", "order {number}", 40)]
}

test "an order races with all of its table, and gives way to a queue or a file" {
  expect races("updated order 17 in table orders", "truncated table orders") == ["table orders"]
  expect races("wrote rows to table orders", "read order 17 from table orders") == ["table orders"]
  expect races("inserted 5 rows into table orders", "truncated table orders") == ["table orders"]
  expect races("wrote job-3 to queue mail", "read job-4 from queue mail") == ["queue mail"]
  expect races("wrote order 17 to /d/x.json", "read order 18 from /d/x.json") == ["/d/x.json"]
}

test "an order is one thing in any table, and is a part only if it leads to its table" {
  (first, second, resource): (Text, Text, Text) = each(
    ("updated order 17 in table orders", "read order 17 from table archive", "order 17"),
    ("updated order 17 table=orders", "updated order 18 table=orders", "table orders"),
    (
      "order 17 was updated in table orders",
      "order 18 was updated in table orders",
      "table orders",
    ),
  )
  found = compared("[a] {first}|[b] {second}", "[b] {second}|[a] {first}")
  expect found.findings.map(it => (it.resource.passing, it.score())) == [(resource, 40)]
}

test "a read of an order in a table is matched with a failure that names just the order" {
  (start, write) = ("[a] starting|[b] waiting", "[a] updated order 17 in table orders")
  found = compared(
    "{start}|{write}|[b] read order 17 from table orders",
    "{start}|[b] could not read order 17|{write}",
  )
  expect found.findings.map(it => (it.resource.passing, it.best().clues, it.score()))
    == [("order 17", [:read_write, :reworded], 70)]
}

test "workers that each update their own orders in one table leave only the real race" {
  work = List.filled_by(4, n => "[w-{n}] updated order {10 + n} in table orders")
  (write, read) = ("[w-0] updated order 17 in table orders", "[w-1] read order 17")
  expect ranking("{work.join("|")}|{write}|{read}", "{work.reversed().join("|")}|{read}|{write}")
    == [("order 17", [:read_write])]
}

test "a thread that loses a race and logs that at another level is still the same thread" {
  (level, score) = each(("WRN", 70), ("FATAL", 90), ("FTL", 90))
  found = compared(
    "[09:15:01 INF Thread 1] starting|[09:15:01 INF Thread 2] waiting"
      + "|[09:15:02 INF Thread 1] wrote /d/x.json|[09:15:03 INF Thread 2] read /d/x.json",
    "[10:17:01 INF Thread 1] starting|[10:17:01 INF Thread 2] waiting"
      + "|[10:17:02 {level} Thread 2] could not read /d/x.json"
      + "|[10:17:03 INF Thread 1] wrote /d/x.json",
  )
  expect (found.alignment.passing.threads().size, found.alignment.failing.threads().size) == (2, 2)
  expect found.findings.map(
    it => (it.resource.passing, it.best().crossing.is_reworded(), it.score())
  ) == [("/d/x.json", true, score)]
}

test "a letter that ends a plain name is part of it, but a level's word in a name isn't" {
  (a, b, threads, count): (Text, Text, List<Text>, Int) = each(
    ("main I", "main W", ["main I", "main W"], 1),
    ("error handler", "debug handler", ["error handler"], 0),
  )
  (write, read) = ("[{a}] wrote /d/x.json", "[{b}] read /d/x.json")
  found = compared("{write}|{read}", "{read}|{write}")
  expect found.alignment.passing.threads().keys() == threads and found.findings.size == count
}

test "a short level is one only in capitals" {
  (start, a, b) = each(("[INF] ", "a", "b"), ("", "dbg", "inf"))
  expect threads_and_places("{start}[{a}] wrote /d/x.json", "{start}[{b}] read /d/x.json")
    == (["main", a, b], [("/d/x.json", [2, 3, 2, 3])])
}
