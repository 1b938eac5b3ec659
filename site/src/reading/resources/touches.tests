import ../words/forms { is_rooted }
import ../words/tokens { tokenize }

fn touches(line: Str, watched: [Text] = []) -> List<Text> {
  find_touches(line, tokenize(line), watched).map(touch => {
    "{touch.access.name} {if touch.is_partial { "part of " } else { "" }}{touch.resource}"
  })
}

test "some names are resources by their form alone" {
  expect touches("wrote 512 bytes to /tmp/run-4f/out.bin.") == ["write /tmp/run-4f/out.bin"]
  expect touches("GET https://shop.test/stock/12") == ["read https://shop.test/stock/12"]
  expect touches("state.json was deleted") == ["write state.json"]
  expect touches("using Pool@1b6d3586 at 0x7f3a") == ["unknown Pool@1b6d3586", "unknown 0x7f3a"]
  expect touches("cache.put(stock:sku-12)") == ["write stock:sku-12"]
}

test "a noun introduces a resource, and is part of its name" {
  expect touches("insert table=orders queue=orders") == ["write table orders", "write queue orders"]
  expect touches(`{"op": "get", "key": "price"}`) == ["read key price"]
  expect touches("update row 17") == ["write row 17"]
  expect touches("select from table 'orders'") == ["read table orders"]
}

test "the object of a verb is a resource" {
  expect touches("read counter = 5") == ["read counter"]
  expect touches("wrote to the ledger") == ["write ledger"]
}

test "what follows the object and says which one it is belongs to its name" {
  names = [
    "account 17",
    "order #1001",
    "user alice",
    "user fred",
    "user will",
    "order 1799399702",
    "user emily",
    "account checking",
    "account A",
    "connection conn-1",
    "queue 5",
    "file 3",
    "bank account 17",
    "cache entry 17",
    "balance of account 17",
    "balance of order-81",
    "profile of user alice",
  ]
  for name in names {
    expect touches("wrote to the {name}, at last") == ["write {name}"]
  }

  for rest in [
    "'17'", "id=17", "with id: 17", "account_id=17", "17: done", "17 balance", "17=5", "[17]",
    "(17)",
  ] {
    expect touches("updated account {rest}") == ["write account 17"]
  }

  expect touches("read cart for user ann 5 minutes ago") == ["read cart for user ann"]
  expect touches("read this account 17") == ["read account 17"]
  expect touches("read from table orders") == ["read table orders"]
}

test "what only goes on with the sentence doesn't" {
  rests = [
    "successfully", "atomically", "again", "twice", "OK", "failed", "completed", "took 5ms", "5ms",
    "5 s", "2min", "1m30s", "5 minutes ago", "64KB", "512 bytes", "3 times", "a second time",
    "size=5", "sha256=ab12", "request_id=r-12", "version 3", "file", "for req-81", "of records",
    "(attempt 2)", "(2 left)", "while busy", "using mmap", "didn't work", "= 5", "size:5",
    "/src/till.go:12", "[ok]", "(cached)",
  ]
  for rest in rests {
    expect (rest, touches("wrote ledger {rest}")) == (rest, ["write ledger"])
  }

  expect touches("wrote /tmp/a 512") == ["write /tmp/a"]
  expect touches("set key total 5") == ["write key total"]
}

test "an object that leads to a path, a URL or a data file isn't a resource, and that is" {
  object = each("output", "output file", "test results", "account 17", "row 17", "'my notes'")
  lead = each("to", "from", "of", "in", "into the", "to the log file")
  path = each("/tmp/a", "https://shop.test/a", "a.csv", "out/a.bin", "/out/a.js")
  for written in [path, "'{path}'", "[{path}]"] {
    expect touches("wrote {object} {lead} {written}") == ["write {path}"]
  }
}

test "a path that the object doesn't lead to is another resource" {
  for rest in [
    "and /tmp/a",
    "and to /tmp/a",
    "to disk, then /tmp/a",
    "path=/tmp/a",
    "in 5ms /tmp/a",
  ] {
    expect (rest, touches("wrote ledger {rest}")) == (rest, ["write ledger", "write /tmp/a"])
  }

  expect touches("wrote /tmp/a to /tmp/b") == ["write /tmp/a", "write /tmp/b"]
  expect touches("wrote ledger in /src/till.go:12") == ["write ledger"]
}

test "a queue takes an object's place, whatever the verb and the object" {
  verb = each("wrote", "deleted", "pushed")
  for object in [
    "rows", "the message", "5 new rows", "account 17", "its test results", "'my notes'",
  ] {
    for rest in [
      "to queue mail",
      "from the mail queue",
      "into queue=mail",
      "in queue 'mail' again",
    ] {
      line = "{verb} {object} {rest}"
      expect (line, touches(line)) == (line, ["write queue mail"])
    }
  }

  expect touches("wrote balance for account 17 to queue mail") == ["write queue mail"]
  expect touches("wrote batch to queue incoming") == ["write queue incoming"]
  expect touches("wrote rows to table updates in 5ms") == ["write table updates"]
  expect touches("wrote rows to table orders", ["orders"]) == ["write orders"]
  expect touches("wrote rows to table orders", ["rows"]) == ["write rows", "write table orders"]
}

test "an object with an identifier is a part of its table, whatever the verb" {
  verb = each("wrote", "deleted", "could not save")
  cases: List<(Text, Text)> = [
    ("balance for account 17", "balance for account 17"),
    ("order #17", "order #17"),
    ("order 17 line 3", "order 17"),
    ("Order(id=17, state=open) successfully", "Order 17"),
    ("User(name=ann)", "User ann"),
    ("user id=ann", "user ann"),
    ("5f3a", "5f3a"),
    ("Order@1b6d35", "Order@1b6d35"),
    ("a new order 17", "order 17"),
    ("its expired job-3", "job-3"),
    ("file f1", "f1"),
    ("message 17", "message 17"),
    ("booking 17", "booking 17"),
    ("post 17", "post 17"),
    ("partition 3", "table t2 partition 3"),
  ]
  link = each("in", "of")
  for (object, name) in cases {
    line = "{verb} {object} {link} table t2"
    expect (line, touches(line)) == (line, ["write {name}", "write part of table t2"])
  }
}

test "any other object gives way to all of its table" {
  verb = each("wrote", "deleted")
  objects = [
    "rows", "rows 17-20", "5 rows", "10k rows", "2M rows", "~5 orders", "64KB", "#17", "12345678",
    "exactly 5 orders", "the last 10 orders", "user alice", "user 'alice'", "copy",
  ]
  for object in objects {
    line = "{verb} {object} of table t2"
    expect (line, touches(line)) == (line, ["write table t2"])
  }

  expect touches("updated by worker 3 in table t2") == ["write table t2"]
  expect touches("updated order 17, wrote rows to table t2") == ["write order 17", "write table t2"]
}

test "a path, a key, a queue or a table is no part of the table that it leads to" {
  object = each("/d/17.json", "stock:sku-12", "queue q1", "table t1")
  expect touches("wrote {object} to table t2") == ["write {object}", "write table t2"]
}

test "a part and its table are touched in the same way, and each clause has its own" {
  expect touches("read order 17 from table t2 for update")
    == ["write order 17", "write part of table t2"]
  expect touches("locked order 17 in table t2") == ["lock lock order 17", "lock part of table t2"]
  expect touches("read order 17 from table t1, then saved bill 5 to table t2")
    == ["read order 17", "read part of table t1", "write bill 5", "write part of table t2"]
}

test "an added name is a part of its table if it has an identifier, and may be the table's" {
  line = "updated order-81 in table orders"
  expect touches(line, ["order-*"]) == ["write order-81", "write part of table orders"]
  expect touches(line, ["orders"]) == ["write order-81", "write part of orders"]
  expect touches("updated order 17 in table orders", ["order"])
    == ["write order", "write table orders"]
}

test "an object stays if it leads to no table or queue that has a name" {
  rests = [
    "to the table", "to the queue, slowly", "to queue size=5", "while idle in queue mail",
    "and slept in queue mail", "in cache users", "to queue holding mail", "to queue failed",
  ]
  for rest in rests {
    expect (rest, touches("wrote ledger {rest}")) == (rest, ["write ledger"])
  }

  expect touches("wrote ledger 5 due to queue overflow") == ["write ledger 5"]
  expect touches("deleted key k1 from queue jobs") == ["write queue jobs key k1"]
  expect touches("moved job from queue q1 to queue q2") == ["unknown queue q1", "unknown queue q2"]
}

test "an object that only describes a resource isn't another" {
  for line in ["wrote config /etc/a", "wrote config file /etc/a"] {
    expect touches(line) == ["write /etc/a"]
  }
}

test "what a lock is on is named in full" {
  for rest in [
    "lock on account 17",
    "lock account 17",
    "exclusive lock on account 17",
    "account 17",
  ] {
    expect touches("acquired {rest}") == ["lock lock account 17"]
  }

  expect touches("acquired lock 5") == ["lock lock 5"]
  for rest in ["ledger lock", "ledger lock for writing", "lock ledger exclusive"] {
    expect touches("acquired {rest}") == ["lock lock ledger"]
  }
}

test "a lock has one name however it's written" {
  for line in ["acquired lock ledger", "unlock ledger", "released mutex=ledger", "acquire ledger"] {
    expect touches(line) == ["lock lock ledger"]
  }
}

test "a lock may be named for what it guards" {
  expect touches("acquired lock db") == ["lock lock db"]
  expect touches("removed lock file") == []
}

test "rows and keys in different tables are different resources" {
  expect touches("update table=orders row=17")
    == ["write part of table orders", "write table orders row 17"]
  expect touches("get cache=users key=17") == ["read cache users", "read cache users key 17"]
}

fn parts(line: Str) -> List<Text> {
  find_touches(line, tokenize(line), [])
    .map(touch => touch.resource)
    .filter(name => name.contains("row ") or name.contains("key "))
}

test "a row has its table in its name, wherever the line puts that" {
  lines = [
    "updated row 17 in table orders",
    "read table orders row 17",
    "insert into table orders row 17",
    "row 17 was deleted from table orders",
    "read row 17 of the orders table",
    "updated orders table row 17",
    "read row 17 of orders",
    "updated orders row 17",
    "updated user row 17 (table 'orders')",
    "Table orders: updated row 17",
    `{"row":17,"op":"read","table":"orders"}`,
    "update db=shop row=17 table=orders",
    "read table users, then wrote row 17 to table orders",
  ]
  for line in lines {
    expect (line, parts(line)) == (line, ["table orders row 17"])
  }

  expect parts("read row 17 in table results") == ["table results row 17"]
  expect parts("read table users key total") == parts("updated key total in table users")
  expect touches("read from table orders row 17")
    == ["read part of table orders", "read table orders row 17"]
  expect parts("get key k1 from cache users") == ["cache users key k1"]
  expect touches("get key=stock:sku-1 cache=pages")[0] == "read cache pages stock:sku-1"
}

test "a table's noun may be in quotes with its name" {
  expect touches("read 2 rows with key 'k1' in 'table orders'")
    == ["read table orders key k1", "read part of table orders"]
}

test "each row of a line gets its own table" {
  both: List<Text> = ["table orders row 1", "table users row 2"]
  expect parts("read row 1 in table orders, row 2 in table users") == both
  expect parts("read table=orders row=1 table=users row=2") == both
  expect parts("read table orders row 1 row 2") == ["table orders row 1", "table orders row 2"]
}

test "what isn't a row's table stays out of its name" {
  rests = [
    "in 5ms",
    "in memory",
    "in batch 3",
    "to active",
    "in the table",
    "and pushed to queue jobs-1",
  ]
  for rest in rests {
    expect (rest, parts("updated row 17 {rest}")) == (rest, ["row 17"])
  }

  expect parts("DEBUG cache get key k1") == ["key k1"]
}

test "only a table and a URL are wholes, and a partition after its table is no part" {
  lines = [
    "get key k1 from cache users", "read row 17 in db shop", "read key k1 in orders",
    "read row 17 in a.csv", "updated a.csv row 17", "updated table orders partition 3",
    "wrote /data/out/a.txt", "wrote '/data/why not? a.txt'", "get cache=pages key=/item?id=1",
  ]
  for line in lines {
    expect (line, touches(line).filter(it => it.contains("part of "))) == (line, [])
  }
}

test "a line about a row still touches whatever else it names" {
  row: List<Text> = ["write part of table orders", "write table orders row 17"]
  expect touches("wrote table orders row 17 to /tmp/a") == row + ["write /tmp/a"]
  expect touches("wrote /tmp/a to table orders row 17") == ["write /tmp/a"] + row
  expect touches("wrote account 5 to table orders row 17") == ["write account 5"] + row
  expect touches("wrote table orders row 17 holding lock=io") == row + ["lock lock io"]
  expect touches("wrote table users and table orders row 17") == ["write table users"] + row
}

test "a table is named only as a verb's object or subject, and a key only if it says which" {
  expect touches("Updated. The table looks fine") == []
  expect touches("wrote the orders table to /tmp/a") == ["write /tmp/a"]
  for rest in ["despite a key violation", "(row count 5)", "key", "key=null"] {
    expect (rest, touches("updated table orders {rest}")) == (rest, ["write table orders"])
  }
}

test "a URL's last slash makes no other whole" {
  expect touches("GET /stock/?id=1") == ["read /stock/?id=1", "read part of /stock"]
}

test "a hexadecimal flag or checksum isn't an address" {
  expect touches("sent 0x10 with flags=0x8000 crc=0xdeadbeef") == []
}

test "each resource gets its own verb" {
  expect touches("read /in/a then wrote /out/b holding lock=io")
    == ["read /in/a", "write /out/b", "lock lock io"]
}

test "ordinary sentences touch nothing" {
  lines = [
    "write complete",
    "read failed",
    "lock acquired",
    "acquired lock successfully",
    "queue 5 deep",
    "read 512 bytes",
    "cache=hit",
    "cache: warming up",
    "the table looks fine",
    "read response",
    "status:ok count:5",
    "trace:4bf92f35 request_id=r-12",
    "mail ann@shop.test",
    "3/5 read/write",
    "at /src/till.go:12",
    "caller=/src/till",
    "shop::till2::open",
    "INFO:root2:open",
    "order-81 paid",
  ]
  for line in lines { expect touches(line) == [] }
}

test "the field that follows a verb isn't its object" {
  lines = [`msg="read" offset=5`, "op=read offset=5", "read user=ann", "update order_id=12"]
  for line in lines { expect touches(line) == [] }
  expect touches("write counter=5") == ["write counter"]
}

test "a quoted name is taken whole, wherever a name may stand" {
  lines = [
    "wrote '/data/my file.txt'",
    `msg="wrote \"/data/my file.txt\" again"`,
    `msg="saved '/data/my file.txt'" user=ann`,
    `{"op":"put","to":"/data/my file.txt"}`,
    "'/data/my file.txt' wasn't written",
  ]
  for line in lines { expect touches(line) == ["write /data/my file.txt"] }
  expect touches("wrote 'bob's reading list' again") == ["write bob's reading list"]
  expect touches(`insert table="order items"`) == ["write table order items"]
  expect touches(`checked account="Ann Lee"`, ["account="]) == ["read account Ann Lee"]
  expect touches("wrote '/data/out/'") == touches("wrote /data/out/")
}

test "a quoted sentence is still read word by word" {
  lines = [
    `msg="wrote /data/a.txt"`,
    `{"message":"/data/a.txt is written.","by":"x"}`,
    `"PUT /data/a.txt HTTP/1.1" 200`,
    `write failed "no room for /data/a.txt"`,
    `op=write note="/data/a.txt is full"`,
    "couldn't write /data/a.txt, as it's full",
  ]
  for line in lines { expect touches(line) == ["write /data/a.txt"] }
}

test "a pronoun or the like names nothing, unless it's quoted or has a value" {
  for line in ["updating its own buffer", "read this", "read table twice", "lock without delay"] {
    expect touches(line) == []
  }

  expect touches("updating own buffer") == [] and touches("write own") == ["write own"]
  expect touches("read 'other', then write once=true") == ["read other", "write once"]
}

test "a person can add a name, the start of one, or a field" {
  expect touches("saved tally", ["tally"]) == ["write tally"]
  expect touches("order-81 paid", ["order-*"]) == ["unknown order-81"]
  expect touches("checked Account=ann user=bo", ["account="]) == ["read account ann"]
  expect touches("checked FINE=f1 INFO=i2", ["fine="]) == ["read fine f1"]
}

test "a name that a person has added is whole, whatever stands beside it" {
  expect touches("wrote balance 100", ["balance"]) == ["write balance"]
  expect touches("wrote account balance 100", ["balance"]) == ["write balance"]
  expect touches("wrote output to /tmp/a", ["output"]) == ["write output", "write /tmp/a"]
  expect touches("wrote queue 5", ["queue"]) == ["write queue"]
  expect touches("updated order order-81", ["order-*"]) == ["write order-81"]
}

const path_starts: List<Text> = ["/data/", "./", "https://shop.test/", "out/", "2027-01-08/", ""]
const path_endings: List<Text> = [".csv", "/a.csv", "/a.bin", "?id=7", "?q=a+b&page=2", ""]

const path_parts: List<Text> = [
  "a", "17", "a-1", "day=1/b", "my%20file", "a+b", "c++", "r&d", "copy(1)", "[id]", "\{id}", "a@b",
  "a_b", "é", "2027-01-08", "09:15:02", "$HOME", "a~1",
]

// What may stand around a path in a line, with % for the path.
const path_settings: List<Text> = [
  "%", "%.", "%, at last", "%?", "% (5 bytes)", "(%)", "[%]", "file=% n=5", "to: %;", "'%'",
]

test "a path or a URL is one name, whatever is in it or around it" (
  start: u8,
  parts: [u8; 2],
  ending: u8,
  setting: u8,
) {
  middle = parts.map(pick => path_parts[Int(pick) % path_parts.size]).join("/")
  first = path_starts[Int(start) % path_starts.size]

  // A path with no root is known only by its ending. In "day=1/a.csv", day would be a field.
  path = if is_rooted("{first}a") {
    "{first}{middle}/z{path_endings[Int(ending) % path_endings.size]}"
  } else {
    "{first}z+1/{middle}.csv"
  }

  line = "saved {path_settings[Int(setting) % path_settings.size].replace("%", path)}"
  wholes: List<Text> = if path.cut('?') is (url, some(_)) { ["write part of {url}"] } else { [] }
  expect (line, touches(line)) == (line, ["write {path}"] + wholes)
}

test "a path ends where a value, a remark or the next item begins" {
  for rest in ["=5", ",512", "(512 bytes)", "(512)", "[ok]", "!", ";done", "|ok"] {
    expect (rest, touches("saved /config/a{rest}")) == (rest, ["write /config/a"])
  }

  expect touches("saved /users/[id]") == ["write /users/[id]"]
  expect touches("saved /data/day=mon.csv") == ["write /data/day=mon.csv"]
  expect touches("saved send(https://shop.test/a).then") == ["write https://shop.test/a"]
  expect touches("saved /in/a=/out/b") == ["write /in/a", "write /out/b"]
  expect touches("saved /data/a.bin:4096") == ["write /data/a.bin:4096"]
  expect touches("cache.put(a.txt)") == ["write a.txt"]
  expect touches("wrote ledger 5ms/op") == ["write ledger"]
}

test "braces that aren't inside a key are still a record's or a value's" {
  for rest in [`{total=5}`, `{total:5}`, `:{"a":1}`, `:{a b}`, ` {17} left`, `:{}`] {
    expect (rest, touches("wrote ledger{rest}")[0].contains("\{")) == (rest, false)
  }

  expect touches(`sent count:{5}`) == [] and touches(`saved to:{/tmp/a}`) == ["write /tmp/a"]
  expect touches(`GET user:{17}:name`) == [`read user:{17}:name`]
}

test "only a record's first field can say which one it is" {
  expect touches("wrote User(age=3, name=ann)") == ["write User"]
  expect touches("wrote User name=ann") == ["write User"]
  expect touches("cache.put(key=k1)") == ["write key k1"]
  expect touches("read cache users (key=k1)") == touches("read cache=users key=k1")
}

const dates = ["2027-01-08", "2027/01/08", "1/8/2027", "08-Jan-2027", "08 Jan 2027", "Jan 8, 2027"]

test "a date in any form is part of any name that it directly follows" {
  names = ["report", "run", "user ann", "account 17", "key total", "partition", "table t1", "file"]
  for date in dates {
    for name in names {
      expect touches("wrote {name} {date}, at last") == ["write {name} {date}"]
    }

    expect touches("acquired lock report {date}") == ["lock lock report {date}"]
    expect touches("wrote report {date} to /tmp/a") == ["write /tmp/a"]
    expect touches("wrote report {date} lines: 5") == ["write report {date}"]
    expect parts("wrote table t1 {date} row 17") == ["table t1 {date} row 17"]
  }
}

test "any other date is no part of a name" {
  rests = [
    " % 09:15:02", " % 09:15", " % 9:15 AM", " % at 09:15:02", " %, 09:15", " %T09:15:02Z",
    " % 9pm", " on %", ", %", " (%)", " = %", "=%", " since=%",
  ]
  for date in dates {
    for rest in rests {
      line = "wrote report{rest.replace("%", date)}"
      expect (line, touches(line)) == (line, ["write report"])
    }

    expect touches("wrote {date}") == [] and touches("{date} INFO app.db - hello") == []
    expect touches("wrote /tmp/a {date}") == ["write /tmp/a"]
    expect touches("wrote report {date}", ["report"]) == ["write report"]
  }
}

const roots: List<Text> = ["/", "/Users/ann.lee/", "~/", "../", "C:\\", "C:\\\\Users\\\\"]

const folders: List<Text> = [
  "a",
  "Program Files",
  "Application Support",
  "my files",
  ".old files",
  "v1.2 beta",
  "Team A",
  "a b",
  "Mes Études",
  "17 b-2",
  "old copy(1)",
  "old http",
  "new v1.2",
  "C++ Projects",
  "copy(2) final",
]

test "a path with spaces in its folders' names is the same with quotes or without" (
  root: u8,
  picks: [u8; 3],
  file: u8,
  setting: u8,
) {
  start = roots[Int(root) % roots.size]
  slash = if start.has('/') { "/" } else if start.contains("\\\\") { "\\\\" } else { "\\" }
  names = picks.map(pick => folders[Int(pick) % folders.size]).join(slash)
  path = "{start}{names}{slash}{["a.json", "b.bin", "c"][Int(file) % 3]}"
  line = "saved {path_settings[Int(setting) % path_settings.size].replace("%", path)}"
  expect (line, touches(line)) == (line, ["write {path}"])
  expect touches("saved {start}my files{slash}") == ["write {start}my files"]
}

test "a path ends at any other space" {
  path = each("/data/a", "/data/my files/a")
  rests = [
    " b", " b c/d", "  b/c", "\tb/c", " 3/5", " _b/c", " →/c", " b\\c", ", b/c", ": b/c", ". B/c",
    " (b/c)", " 'b/c'", " /b/c", " to=/b/c", " type=text/html", " https://shop.test/b", " HTTP/1.1",
    " HTTP/2", " http/1.0", " SIP/2.0/UDP", " TCP/IP", " ICAP/1.0",
  ]
  for rest in rests {
    expect (rest, touches("saved {path}{rest}")[0]) == (rest, "write {path}")
  }
}

test "a path with a file's ending, a URL and a quoted path each end at a space" {
  for path in [
    "/data/a.json", "/data/a.bin", "/a/b.log.1", "/a/b.7z", "https://shop.test/a", "/a/b?c=d",
  ] {
    expect touches("saved {path} out/b")[0] == "write {path}"
  }

  expect touches("saved '/data/a' out/b") == ["write /data/a"]
  expect touches("read/write out/a.json") == ["unknown out/a.json"]
  expect touches(`msg="saved C:\\a again\" now"`) == [`write C:\\a`]
}
