import ../comparing/helpers { aligned }
import ../comparing/matching { align }
import ../reading/bounds { Bounds }
import ../reading/log { Log }

test "each of a thread's lines is in one row, in order, facing its counterpart" {
  alignment = aligned("[a] one|[b] x|[a] gone|[a] n=1", "[a] one|[a] new|[a] n=2|[b] x|[a] last")
  rows = thread_rows(alignment, Lane { passing: "a", failing: "a" })
  expect rows.map(it => "{it.passing else 0} {it.failing else 0} {it.difference}") == [
    "1 1 Same", "3 0 Passing only", "0 2 Failing only", "4 3 Numbers differ", "0 5 Failing only",
  ]
}

test "an excerpt's rows have their numbers from the whole logs" {
  bounds = Bounds { start: "go" }
  alignment = align(Log("[a] x\n[a] go", bounds: bounds), Log("\n\n[a] go", bounds: bounds))
  rows = thread_rows(alignment, Lane { passing: "a", failing: "a" })
  expect rows.map(it => (it.passing, it.failing)) == [(some(2), some(3))]
}
