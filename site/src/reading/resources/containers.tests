import ../helpers { rows_and_keys, touches }

test "a queue takes an object's place, whatever the verb and the object" {
  verb = each("wrote", "deleted", "pushed")
  for object in [
    "rows", "the message", "5 new rows", "account 17", "its test results", "'my notes'",
  ] {
    for rest in [
      "to queue mail",
      "from the mail queue",
      "into queue=mail",
      "in queue 'mail' again",
    ] {
      line = "{verb} {object} {rest}"
      expect (line, touches(line)) == (line, ["write queue mail"])
    }
  }

  expect touches("wrote balance for account 17 to queue mail") == ["write queue mail"]
  expect touches("wrote batch to queue incoming") == ["write queue incoming"]
  expect touches("wrote rows to table updates in 5ms") == ["write table updates"]
  expect touches("wrote rows to table orders", ["orders"]) == ["write orders"]
  expect touches("wrote rows to table orders", ["rows"]) == ["write rows", "write table orders"]
}

test "an object stays if it leads to no table or queue that has a name" {
  rests = [
    "to the table", "to the queue, slowly", "to queue size=5", "while idle in queue mail",
    "and slept in queue mail", "in cache users", "to queue holding mail", "to queue failed",
  ]
  for rest in rests {
    expect (rest, touches("wrote ledger {rest}")) == (rest, ["write ledger"])
  }

  expect touches("wrote ledger 5 due to queue overflow") == ["write ledger 5"]
  expect touches("deleted key k1 from queue jobs") == ["write queue jobs key k1"]
  expect touches("moved job from queue q1 to queue q2") == ["unknown queue q1", "unknown queue q2"]
}

test "a table is named only as a verb's object or subject, and a key only if it says which" {
  expect touches("Updated. The table looks fine") == []
  expect touches("wrote the orders table to /tmp/a") == ["write /tmp/a"]
  for rest in ["despite a key violation", "(row count 5)", "key", "key=null"] {
    expect (rest, touches("updated table orders {rest}")) == (rest, ["write table orders"])
  }
}

test "rows and keys in different tables are different resources" {
  expect touches("update table=orders row=17")
    == ["write part of table orders", "write table orders row 17"]
  expect touches("get cache=users key=17") == ["read cache users", "read cache users key 17"]
}

test "a row has its table in its name, wherever the line puts that" {
  lines = [
    "updated row 17 in table orders",
    "read table orders row 17",
    "insert into table orders row 17",
    "row 17 was deleted from table orders",
    "read row 17 of the orders table",
    "updated orders table row 17",
    "read row 17 of orders",
    "updated orders row 17",
    "updated user row 17 (table 'orders')",
    "Table orders: updated row 17",
    `{"row":17,"op":"read","table":"orders"}`,
    "update db=shop row=17 table=orders",
    "read table users, then wrote row 17 to table orders",
  ]
  for line in lines {
    expect (line, rows_and_keys(line)) == (line, ["table orders row 17"])
  }

  expect rows_and_keys("read row 17 in table results") == ["table results row 17"]
  expect rows_and_keys("read table users key total")
    == rows_and_keys("updated key total in table users")
  expect touches("read from table orders row 17")
    == ["read part of table orders", "read table orders row 17"]
  expect rows_and_keys("get key k1 from cache users") == ["cache users key k1"]
  expect touches("get key=stock:sku-1 cache=pages")[0] == "read cache pages stock:sku-1"
}

test "each row of a line gets its own table" {
  both: List<Text> = ["table orders row 1", "table users row 2"]
  expect rows_and_keys("read row 1 in table orders, row 2 in table users") == both
  expect rows_and_keys("read table=orders row=1 table=users row=2") == both
  expect rows_and_keys("read table orders row 1 row 2")
    == ["table orders row 1", "table orders row 2"]
}

test "what isn't a row's table stays out of its name" {
  rests = [
    "in 5ms",
    "in memory",
    "in batch 3",
    "to active",
    "in the table",
    "and pushed to queue jobs-1",
  ]
  for rest in rests {
    expect (rest, rows_and_keys("updated row 17 {rest}")) == (rest, ["row 17"])
  }

  expect rows_and_keys("DEBUG cache get key k1") == ["key k1"]
}
