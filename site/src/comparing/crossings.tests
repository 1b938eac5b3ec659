import ./helpers { Act, aligned, failing_log, failing_order, passing_log }

// Each crossing, as its resource and the passing log's two line numbers.
fn crossings(passing: Str, failing: Str, limit: Int = 1000) -> List<(Text, Int, Int)> {
  var found = List<(Text, Int, Int)>()
  for resource, visits in visits_by_resource(aligned(passing, failing)) {
    for it in crossings_among(visits, limit) {
      found.push((resource.passing, it.first.step.passing + 1, it.second.step.passing + 1))
    }
  }

  found
}

test "a lost update is one crossing" {
  passing = "[a] read n|[a] write n|[b] read n|[b] write n"
  expect crossings(passing, "[a] read n|[b] read n|[a] write n|[b] write n") == [("n", 2, 3)]
  expect crossings(passing, passing) == []
}

test "events that swap but share no resource aren't a crossing" {
  expect crossings("[a] write x|[b] write y", "[b] write y|[a] write x") == []
  expect crossings("[a] hello|[b] hello", "[b] hello|[a] hello") == []
  expect crossings("[a] get table=t|[b] put queue=t", "[b] put queue=t|[a] get table=t") == []
}

test "one thread's own change of order isn't a crossing" {
  expect crossings("[a] read x|[a] write x", "[a] write x|[a] read x") == []
}

test "a resource that's shared in only one run isn't a crossing" {
  expect crossings("[a] write /t/f1|[b] read /t/f1", "[b] read /t/f8|[a] write /t/f9") == []
}

test "a write isn't hidden by a read that follows it" {
  expect crossings("[a] write x|[a] read x|[b] read x", "[b] read x|[a] write x|[a] read x")
    == [("x", 1, 3), ("x", 2, 3)]
}

test "a line that names a resource twice makes one crossing" {
  line = each("read order 17, then wrote order 17", "read order #17, then wrote order 17")
  expect crossings("[b] read order 17|[a] {line}", "[a] {line}|[b] read order 17")
    == [("order 17", 1, 2)]
}

test "two paths that are one in the failing run are each still searched" {
  expect crossings(
    "[a] read '/my  f' and wrote '/my f'|[b] wrote '/my f'",
    "[b] wrote '/my f'|[a] read '/my f' and wrote '/my f'",
  ) == [("/my f", 1, 2)]
}

test "the search stops at its limit" {
  (passing, failing) = ("[a] write x|[b] read x|[b] read x", "[b] read x|[b] read x|[a] write x")
  expect crossings(passing, failing).size == 2 and crossings(passing, failing, limit: 1).size == 1
}

test "the crossings are those that comparing every two acts finds" (acts: List<Act>) {
  order = failing_order(acts)
  var expected = List<(Text, Int, Int)>()
  for j, second in acts {
    var kinds = Set<(Int, Bool)>()
    for i in reverse 0..j {
      first = acts[i]
      is_swapped = (order.find(j) else panic("missing")) < (order.find(i) else panic("missing"))
      if first.file == second.file and is_swapped and kinds.add((first.thread, first.is_write)) {
        expected.push(("/run-17/{["a", "b", "c"][first.file]}", i + 1, j + 1))
      }
    }
  }

  expect crossings(passing_log(acts), failing_log(acts), 1_000_000).sorted() == expected.sorted()
}
