// Which identifier in the passing log stands for which in the failing log. A thread's name is an
// identifier too.

pub type Pairing {
  pub readonly to_failing: Map<Text, Text> = Map(),
  pub readonly to_passing: Map<Text, Text> = Map(),
}
  // The two maps mirror each other, so no identifier on either side has two counterparts.
  claim every passing, failing in @to_failing { @to_passing.get(failing) == passing }
  claim every failing, passing in @to_passing { @to_failing.get(passing) == failing }

pub fn Pairing.new() -> Pairing {
  claim result.to_failing.is_empty()

  Pairing {}
}

pub fn Pairing.pairs(self, passing: Str, failing: Str) -> Bool {
  @to_failing.get(passing) == failing
}

// Whether each identifier faces its own counterpart.
pub fn Pairing.pairs_each(self, passing: [Text], failing: [Text]) -> Bool {
  if passing.size != failing.size { return false }
  for at, identifier in passing {
    if not @pairs(identifier, failing[at]) { return false }
  }

  true
}

// Pairs the two, unless either already has a counterpart.
pub fn Pairing.link(edit self, passing: Str, failing: Str) -> ignorable Bool {
  claim result == not (old @to_failing.has(passing) or old @to_passing.has(failing))
  claim if result { @pairs(passing, failing) } else { identical(self, old self) }
  claim every earlier, counterpart in old @to_failing { @pairs(earlier, counterpart) }

  if @to_failing.has(passing) or @to_passing.has(failing) { return false }
  @to_failing[passing] = failing
  @to_passing[failing] = passing
  true
}
