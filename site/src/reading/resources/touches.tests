import ../helpers { rows_and_keys, touches }

test "some names are resources by their form alone" {
  expect touches("wrote 512 bytes to /tmp/run-4f/out.bin.") == ["write /tmp/run-4f/out.bin"]
  expect touches("GET https://shop.test/stock/12") == ["read https://shop.test/stock/12"]
  expect touches("state.json was deleted") == ["write state.json"]
  expect touches("using Pool@1b6d3586 at 0x7f3a") == ["unknown Pool@1b6d3586", "unknown 0x7f3a"]
  expect touches("cache.put(stock:sku-12)") == ["write stock:sku-12"]
}

test "a noun introduces a resource, and is part of its name" {
  expect touches("insert table=orders queue=orders") == ["write table orders", "write queue orders"]
  expect touches(`{"op": "get", "key": "price"}`) == ["read key price"]
  expect touches("update row 17") == ["write row 17"]
  expect touches("select from table 'orders'") == ["read table orders"]
}

test "the object of a verb is a resource" {
  expect touches("read counter = 5") == ["read counter"]
  expect touches("wrote to the ledger") == ["write ledger"]
}

test "what follows the object and says which one it is belongs to its name" {
  names = [
    "account 17",
    "order #1001",
    "user alice",
    "user fred",
    "user will",
    "order 1799399702",
    "user emily",
    "account checking",
    "account A",
    "connection conn-1",
    "queue 5",
    "file 3",
    "bank account 17",
    "cache entry 17",
    "balance of account 17",
    "balance of order-81",
    "profile of user alice",
  ]
  for name in names {
    expect touches("wrote to the {name}, at last") == ["write {name}"]
  }

  for rest in [
    "'17'", "id=17", "with id: 17", "account_id=17", "17: done", "17 balance", "17=5", "[17]",
    "(17)",
  ] {
    expect touches("updated account {rest}") == ["write account 17"]
  }

  expect touches("read cart for user ann 5 minutes ago") == ["read cart for user ann"]
  expect touches("read this account 17") == ["read account 17"]
  expect touches("read from table orders") == ["read table orders"]
}

test "what only goes on with the sentence doesn't" {
  rests = [
    "successfully", "atomically", "again", "twice", "OK", "failed", "completed", "took 5ms", "5ms",
    "5 s", "2min", "1m30s", "5 minutes ago", "64KB", "512 bytes", "3 times", "a second time",
    "size=5", "sha256=ab12", "request_id=r-12", "version 3", "file", "for req-81", "of records",
    "(attempt 2)", "(2 left)", "while busy", "using mmap", "didn't work", "= 5", "size:5",
    "/src/till.go:12", "[ok]", "(cached)",
  ]
  for rest in rests {
    expect (rest, touches("wrote ledger {rest}")) == (rest, ["write ledger"])
  }

  expect touches("wrote /tmp/a 512") == ["write /tmp/a"]
  expect touches("set key total 5") == ["write key total"]
}

test "an object that leads to a path, a URL or a data file isn't a resource, and that is" {
  object = each("output", "output file", "test results", "account 17", "row 17", "'my notes'")
  lead = each("to", "from", "of", "in", "into the", "to the log file")
  path = each("/tmp/a", "https://shop.test/a", "a.csv", "out/a.bin", "/out/a.js")
  for written in [path, "'{path}'", "[{path}]"] {
    expect touches("wrote {object} {lead} {written}") == ["write {path}"]
  }
}

test "a path that the object doesn't lead to is another resource" {
  for rest in [
    "and /tmp/a",
    "and to /tmp/a",
    "to disk, then /tmp/a",
    "path=/tmp/a",
    "in 5ms /tmp/a",
  ] {
    expect (rest, touches("wrote ledger {rest}")) == (rest, ["write ledger", "write /tmp/a"])
  }

  expect touches("wrote /tmp/a to /tmp/b") == ["write /tmp/a", "write /tmp/b"]
  expect touches("wrote ledger in /src/till.go:12") == ["write ledger"]
}

test "an object that only describes a resource isn't another" {
  for line in ["wrote config /etc/a", "wrote config file /etc/a"] {
    expect touches(line) == ["write /etc/a"]
  }
}

test "what a lock is on is named in full" {
  for rest in [
    "lock on account 17",
    "lock account 17",
    "exclusive lock on account 17",
    "account 17",
  ] {
    expect touches("acquired {rest}") == ["lock lock account 17"]
  }

  expect touches("acquired lock 5") == ["lock lock 5"]
  for rest in ["ledger lock", "ledger lock for writing", "lock ledger exclusive"] {
    expect touches("acquired {rest}") == ["lock lock ledger"]
  }
}

test "a lock has one name however it's written" {
  for line in ["acquired lock ledger", "unlock ledger", "released mutex=ledger", "acquire ledger"] {
    expect touches(line) == ["lock lock ledger"]
  }
}

test "a lock may be named for what it guards" {
  expect touches("acquired lock db") == ["lock lock db"]
  expect touches("removed lock file") == []
}

test "a URL's last slash makes no other whole" {
  expect touches("GET /stock/?id=1") == ["read /stock/?id=1", "read part of /stock"]
}

test "a hexadecimal flag or checksum isn't an address" {
  expect touches("sent 0x10 with flags=0x8000 crc=0xdeadbeef") == []
}

test "each resource gets its own verb" {
  expect touches("read /in/a then wrote /out/b holding lock=io")
    == ["read /in/a", "write /out/b", "lock lock io"]
}

test "ordinary sentences touch nothing" {
  lines = [
    "write complete",
    "read failed",
    "lock acquired",
    "acquired lock successfully",
    "queue 5 deep",
    "read 512 bytes",
    "cache=hit",
    "cache: warming up",
    "the table looks fine",
    "read response",
    "status:ok count:5",
    "trace:4bf92f35 request_id=r-12",
    "mail ann@shop.test",
    "3/5 read/write",
    "at /src/till.go:12",
    "caller=/src/till",
    "shop::till2::open",
    "INFO:root2:open",
    "order-81 paid",
  ]
  for line in lines { expect touches(line) == [] }
}

test "the field that follows a verb isn't its object" {
  lines = [`msg="read" offset=5`, "op=read offset=5", "read user=ann", "update order_id=12"]
  for line in lines { expect touches(line) == [] }
  expect touches("write counter=5") == ["write counter"]
}

test "a pronoun or the like names nothing, unless it's quoted or has a value" {
  for line in ["updating its own buffer", "read this", "read table twice", "lock without delay"] {
    expect touches(line) == []
  }

  expect touches("updating own buffer") == [] and touches("write own") == ["write own"]
  expect touches("read 'other', then write once=true") == ["read other", "write once"]
}

test "a person can add a name, the start of one, or a field" {
  expect touches("saved tally", ["tally"]) == ["write tally"]
  expect touches("order-81 paid", ["order-*"]) == ["unknown order-81"]
  expect touches("checked Account=ann user=bo", ["account="]) == ["read account ann"]
  expect touches("checked FINE=f1 INFO=i2", ["fine="]) == ["read fine f1"]
}

test "a name that a person has added is whole, whatever stands beside it" {
  expect touches("wrote balance 100", ["balance"]) == ["write balance"]
  expect touches("wrote account balance 100", ["balance"]) == ["write balance"]
  expect touches("wrote output to /tmp/a", ["output"]) == ["write output", "write /tmp/a"]
  expect touches("wrote queue 5", ["queue"]) == ["write queue"]
  expect touches("updated order order-81", ["order-*"]) == ["write order-81"]
}

test "only a record's first field can say which one it is" {
  expect touches("wrote User(age=3, name=ann)") == ["write User"]
  expect touches("wrote User name=ann") == ["write User"]
  expect touches("cache.put(key=k1)") == ["write key k1"]
  expect touches("read cache users (key=k1)") == touches("read cache=users key=k1")
}

const dates = ["2027-01-08", "2027/01/08", "1/8/2027", "08-Jan-2027", "08 Jan 2027", "Jan 8, 2027"]

test "a date in any form is part of any name that it directly follows" {
  names = ["report", "run", "user ann", "account 17", "key total", "partition", "table t1", "file"]
  for date in dates {
    for name in names {
      expect touches("wrote {name} {date}, at last") == ["write {name} {date}"]
    }

    expect touches("acquired lock report {date}") == ["lock lock report {date}"]
    expect touches("wrote report {date} to /tmp/a") == ["write /tmp/a"]
    expect touches("wrote report {date} lines: 5") == ["write report {date}"]
    expect rows_and_keys("wrote table t1 {date} row 17") == ["table t1 {date} row 17"]
  }
}

test "any other date is no part of a name" {
  rests = [
    " % 09:15:02", " % 09:15", " % 9:15 AM", " % at 09:15:02", " %, 09:15", " %T09:15:02Z",
    " % 9pm", " on %", ", %", " (%)", " = %", "=%", " since=%",
  ]
  for date in dates {
    for rest in rests {
      line = "wrote report{rest.replace("%", date)}"
      expect (line, touches(line)) == (line, ["write report"])
    }

    expect touches("wrote {date}") == [] and touches("{date} INFO app.db - hello") == []
    expect touches("wrote /tmp/a {date}") == ["write /tmp/a"]
    expect touches("wrote report {date}", ["report"]) == ["write report"]
  }
}
