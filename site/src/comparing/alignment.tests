test "a proposal is refused if it would give an identifier a second meaning" {
  passing = Log("[main] open job-1\n[main] shut job-1\n[main] idle")
  failing = Log("[main] open job-7\n[main] shut job-8\n[main] busy")
  var pairing = Pairing()
  pairing.link("main", "main")
  pairing.link("job-1", "job-7")
  proposed = List.filled_by(3, at => Step { passing: at, failing: at })
  expect Alignment(passing, failing, pairing, proposed).in_failing == [some(0), none, none]
}

test "no line gets two counterparts" {
  log = Log("[main] tick\n[main] tick")
  var pairing = Pairing()
  pairing.link("main", "main")
  proposed = [Step { passing: 0, failing: 1 }, Step { passing: 1, failing: 1 }]
  alignment = Alignment(log, log, pairing, proposed)
  expect alignment.in_failing == [some(1), none] and alignment.in_passing == [none, some(0)]
}

test "a rewording is refused if its lines don't fit, are taken, or cross a step of their thread" {
  passing = Log("[m] read x\n[m] read y\n[m] done x\n[m] read x\n[m] read y")
  failing = Log("[m] can't read y\n[m] can't read x\n[m] done x\n[m] can't read x")
  var pairing = Pairing()
  pairing.link("m", "m")
  (proposed, accepted): (List<Int?>, List<Int?>) = each(
    ([1, 0, none, 3, none], [1, none, 2, 3, none]),
    ([3, none, 1, 1, 0], [none, none, 2, none, none]),
    ([0, 0, none, 2, 3], [none, 0, 2, none, none]),
  )
  var alignment = Alignment(passing, failing, pairing, [Step { passing: 2, failing: 2 }])
  alignment.add_reworded(proposed)
  expect alignment.in_failing == accepted
}
