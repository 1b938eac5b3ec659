import ./helpers { compared, ranking }

test "a conflict ranks above a lock's order, and that above two reads" {
  passing = "[a] read r|[b] read r|[a] lock m|[b] lock m|[a] write w|[b] read w"
  failing = "[b] read r|[a] read r|[b] lock m|[a] lock m|[b] read w|[a] write w"
  expect ranking(passing, failing)
    == [("w", [:read_write]), ("lock m", [:lock_order]), ("r", [:both_read])]
}

test "a stale read that leads to the error has every clue" {
  passing = "[a] write n = 1|[b] read n = 1|[b] fine"
  failing = "[b] read n = 0|[a] write n = 1|[b] ERROR bad key=k for var=n"
  expect ranking(passing, failing)
    == [("n", [:read_write, :value_changed, :diverges, :named_by_error])]
  expect compared(passing, failing).findings[0].score() == 100
}

test "a crossing after the first new error is too late, but an expected error doesn't count" {
  passing = "[m] ERROR usual|[a] write x|[b] write x|[a] write y|[b] write y"
  failing = "[m] ERROR usual|[b] write x|[a] write x|[m] ERROR new|[b] write y|[a] write y"
  expect ranking(passing, failing) == [("x", [:both_write]), ("y", [:both_write, :too_late])]
  expect compared(passing, failing).first_error == 3
}

test "a thread diverges only if it does so within three of its lines" {
  passing = "[a] write x|[b] write x|[b] one|[b] two|[b] three"
  near = ranking(passing, "[b] write x|[a] write x|[b] one|[b] two|[b] odd|[b] three")
  far = ranking(passing, "[b] write x|[a] write x|[b] one|[b] two|[b] three|[b] odd")
  expect near == [("x", [:both_write, :diverges])] and far == [("x", [:both_write])]
}

test "two lines that each read and then write aren't said to only read" {
  line = each("read x, then wrote x", "opened /tmp/a for writing")
  expect ranking("[a] {line}|[b] {line}", "[b] {line}|[a] {line}").map(it => it.1)
    == [[:both_write]]
}
