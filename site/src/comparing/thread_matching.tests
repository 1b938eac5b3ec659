import ./helpers { ranking }

test "renamed threads that write different numbers are told apart by them" {
  expect ranking("tid=101 write x=1|tid=102 write x=2", "tid=202 write x=2|tid=201 write x=1")
    == [("x", [:both_write])]
}

test "an extra thread doesn't make two that kept their order seem to have swapped" {
  expect ranking("[p-1] write x|[p-2] write x", "[timer] tick|[f-1] write x|[f-2] write x") == []
}

test "a race between the first and the last of a hundred threads is found" {
  passing = List.filled_by(100, at => "[p-{at}] took job-{at}|").join("")
  failing = List.filled_by(100, at => "[f-{at}] took job-{99 - at}|").join("")
  expect ranking(passing + "[p-0] write x|[p-99] read x", failing + "[f-0] read x|[f-99] write x")
    == [("x", [:read_write])]
}
