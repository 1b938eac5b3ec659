import ../reading/log { Log }

const pairs: List<(Text, Text)> = [
  ("w-1", "w-5"),
  ("run-1a", "run-2b"),
  ("job-1", "job-2"),
  ("job-3", "job-4"),
  ("ann", "ann"),
  ("bob", "cy"),
  ("account 17", "account 58"),
  ("table orders row 17", "table orders row 17"),
]

fn fits(passing: Str, failing: Str, failing_thread: Str = "w-5") -> Bool {
  var pairing = Pairing()
  for (one, other) in pairs { pairing.link(one, other) }
  fit(Log("[w-1] {passing}").events[0], Log("[{failing_thread}] {failing}").events[0], pairing)
}

test "lines on paired threads fit if they name one resource, anywhere in the line" {
  expect fits("read /d/x.json", "could not read /d/x.json")
  expect fits("copied /d/w.json to /d/x.json", "/d/x.json is missing")
  expect not fits("read /d/x.json", "could not read /d/x.json", failing_thread: "w-1")
  expect not fits("read /d/x.json", "could not read /d/y.json")
  expect not fits("read /d/x.json", "ERROR NullPointerException")
  expect not fits("fine", "not fine")
}

test "lines that differ only in identifiers, values and times don't fit" {
  (one, other) = each(
    ("n=1", "n=2"),
    ("for job-7", "for job-8"),
    ("req=4821", "req=4a21"),
    ("", "job-8"),
    ("200", "5ms"),
  )
  expect not fits("read /d/x.json {one}", "read /d/x.json {other}")
  expect fits("read /d/x.json {one} <", "read /d/x.json {other}")
}

test "a resource's identifiers have to be paired with each other" {
  expect fits("read /tmp/run-1a/x.json", "could not read /tmp/run-2b/x.json")
  expect not fits("read /tmp/run-1a/x.json", "could not read /tmp/run-3c/x.json")
  expect not fits("read /tmp/run-1a/x.json", "could not read /tmp/run-1a/x.json")
  expect not fits("read /tmp/run-3c/x.json", "could not read /tmp/run-3c/x.json")
  expect not fits("read /job-1/job-3", "could not read /job-4/job-2")
  expect fits("read account #17", "could not read account id=58")
}

test "a name fits whether or not its wording makes it an identifier, unless it was renamed" {
  expect fits("read User(name=ann)", "could not read User ann")
  expect fits("read User(name=bob)", "could not read User(name=cy)")
  expect not fits("read User(name=bob)", "could not read User bob")
}

test "a whole fits its part and a part fits itself, but two parts don't fit" {
  expect fits("read row 17 in table orders", "ERROR no such table: orders")
  expect fits("read table orders", "could not read row 18 in table orders")
  expect fits("read row 17 in table orders", "could not read table orders row 17")
  expect not fits("read row 17 in table orders", "could not read row 18 in table orders")
  expect not fits("read table orders, then read table orders row 19", "read table orders row 18")
  expect fits("GET /item?id=1", "ERROR GET /item") and not fits("GET /item?id=1", "no /item?id=2")
}

test "lines that both have spare identifiers fit only if none of those is paired" {
  (one, other, does_fit) = each(
    ("job-1", "job-2", true),
    ("job-1", "", true),
    ("", "job-4", true),
    ("job-1 job-3", "job-4", true),
    ("job-1 request_id=r1", "job-2 request_id=r2", true),
    ("w-1", "request_id=r2", true),
    ("job-1", "job-4", false),
    ("job-1", "job-9", false),
    ("job-9", "job-2", false),
    ("job-1 request_id=r1", "request_id=r2", false),
    ("job-1 job-3", "job-2 request_id=r2", false),
  )
  expect fits("read /d/x.json for {one}", "could not read /d/x.json for {other}") == does_fit
}
