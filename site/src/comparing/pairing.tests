test "an identifier that's taken, on either side, can't be paired again" {
  var pairing = Pairing()
  expect pairing.link("a1", "x1")
  expect not pairing.link("a1", "x2") and not pairing.link("a2", "x1")
  expect pairing.link("x1", "a1")
  expect pairing.to_failing.size == 2
}
