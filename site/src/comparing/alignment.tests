test "a proposal is refused if it would give an identifier a second meaning" {
  passing = Log("[main] open job-1\n[main] shut job-1\n[main] idle")
  failing = Log("[main] open job-7\n[main] shut job-8\n[main] busy")
  var pairing = Pairing()
  pairing.link("main", "main")
  pairing.link("job-1", "job-7")
  proposed = List.filled_by(3, at => Step { passing: at, failing: at })
  expect Alignment(passing, failing, pairing, proposed).in_failing == [some(0), none, none]
}

test "no line gets two counterparts" {
  log = Log("[main] tick\n[main] tick")
  var pairing = Pairing()
  pairing.link("main", "main")
  proposed = [Step { passing: 0, failing: 1 }, Step { passing: 1, failing: 1 }]
  alignment = Alignment(log, log, pairing, proposed)
  expect alignment.in_failing == [some(1), none] and alignment.in_passing == [none, some(0)]
}
