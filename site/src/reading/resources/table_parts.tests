import ../helpers { touches }

test "an object with an identifier is a part of its table, whatever the verb" {
  verb = each("wrote", "deleted", "could not save")
  cases: List<(Text, Text)> = [
    ("balance for account 17", "balance for account 17"),
    ("order #17", "order #17"),
    ("order 17 line 3", "order 17"),
    ("Order(id=17, state=open) successfully", "Order 17"),
    ("User(name=ann)", "User ann"),
    ("user id=ann", "user ann"),
    ("5f3a", "5f3a"),
    ("Order@1b6d35", "Order@1b6d35"),
    ("a new order 17", "order 17"),
    ("its expired job-3", "job-3"),
    ("file f1", "f1"),
    ("message 17", "message 17"),
    ("booking 17", "booking 17"),
    ("post 17", "post 17"),
    ("partition 3", "table t2 partition 3"),
  ]
  link = each("in", "of")
  for (object, name) in cases {
    line = "{verb} {object} {link} table t2"
    expect (line, touches(line)) == (line, ["write {name}", "write part of table t2"])
  }
}

test "any other object gives way to all of its table" {
  verb = each("wrote", "deleted")
  objects = [
    "rows", "rows 17-20", "5 rows", "10k rows", "2M rows", "~5 orders", "64KB", "#17", "12345678",
    "exactly 5 orders", "the last 10 orders", "user alice", "user 'alice'", "copy",
  ]
  for object in objects {
    line = "{verb} {object} of table t2"
    expect (line, touches(line)) == (line, ["write table t2"])
  }

  expect touches("updated by worker 3 in table t2") == ["write table t2"]
  expect touches("updated order 17, wrote rows to table t2") == ["write order 17", "write table t2"]
}

test "a path, a key, a queue or a table is no part of the table that it leads to" {
  object = each("/d/17.json", "stock:sku-12", "queue q1", "table t1")
  expect touches("wrote {object} to table t2") == ["write {object}", "write table t2"]
}

test "a part and its table are touched in the same way, and each clause has its own" {
  expect touches("read order 17 from table t2 for update")
    == ["write order 17", "write part of table t2"]
  expect touches("locked order 17 in table t2") == ["lock lock order 17", "lock part of table t2"]
  expect touches("read order 17 from table t1, then saved bill 5 to table t2")
    == ["read order 17", "read part of table t1", "write bill 5", "write part of table t2"]
}

test "an added name is a part of its table if it has an identifier, and may be the table's" {
  line = "updated order-81 in table orders"
  expect touches(line, ["order-*"]) == ["write order-81", "write part of table orders"]
  expect touches(line, ["orders"]) == ["write order-81", "write part of orders"]
  expect touches("updated order 17 in table orders", ["order"])
    == ["write order", "write table orders"]
}

test "a line about a row still touches whatever else it names" {
  row: List<Text> = ["write part of table orders", "write table orders row 17"]
  expect touches("wrote table orders row 17 to /tmp/a") == row + ["write /tmp/a"]
  expect touches("wrote /tmp/a to table orders row 17") == ["write /tmp/a"] + row
  expect touches("wrote account 5 to table orders row 17") == ["write account 5"] + row
  expect touches("wrote table orders row 17 holding lock=io") == row + ["lock lock io"]
  expect touches("wrote table users and table orders row 17") == ["write table users"] + row
}

test "only a table and a URL are wholes, and a partition after its table is no part" {
  lines = [
    "get key k1 from cache users", "read row 17 in db shop", "read key k1 in orders",
    "read row 17 in a.csv", "updated a.csv row 17", "updated table orders partition 3",
    "wrote /data/out/a.txt", "wrote '/data/why not? a.txt'", "get cache=pages key=/item?id=1",
  ]
  for line in lines {
    expect (line, touches(line).filter(it => it.contains("part of "))) == (line, [])
  }
}

test "a table's noun may be in quotes with its name" {
  expect touches("read 2 rows with key 'k1' in 'table orders'")
    == ["read table orders key k1", "read part of table orders"]
}
