import ./helpers { Act, compared, failing_log, failing_order, passing_log }

test "a resource whose search was cut short is named" {
  (passing, failing) = ("[a] write x\n[b] read x", "[b] read x\n[a] write x")
  expect compare(passing, failing, limit: 1).crowded.map(it => it.passing) == ["x"]
  expect compare(passing, failing).crowded.is_empty()
}

test "empty logs, and logs with nothing in common, have no findings" {
  expect compared("", "").findings.is_empty() and compared("[a] write x", "").findings.is_empty()
  expect compared("[a] write x|[b] read x", "[c] hello|plain").findings.is_empty()
}

test "just the files whose order changed have findings, at the lines that swapped" (
  acts: List<Act>,
) {
  order = failing_order(acts)
  found = compare(passing_log(acts), failing_log(acts))
  for file in 0..3 {
    uses = order.filter(at => acts[at].file == file)
    name = "/run-52/{["a", "b", "c"][file]}"
    expect found.findings.any(it => it.resource.failing == name) == (uses != uses.sorted())
  }

  expect Set.of(found.findings.map(it => it.id)).size == found.findings.size
  for finding in found.findings {
    for place in finding.places {
      (first, second) = (place.crossing.first.step, place.crossing.second.step)
      expect order[first.failing] == first.passing and order[second.failing] == second.passing
      expect acts[first.passing].file == acts[second.passing].file
    }
  }
}
