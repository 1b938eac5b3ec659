import ./helpers { studied }

fn focused(study: Study, panned_to: Int? = none) -> Scene {
  finding = study.comparison.findings[0]
  focus = Focus { resource: finding.resource, crossing: finding.best().crossing }
  Scene(study, focus, panned_to, 1000)
}

test "the finding's two strands cross, and each dot is on its own thread's track" {
  scene = focused(studied("[a] read x|[a] write x|[b] read x", "[b] read x|[a] read x|[a] write x"))
  [_, a, b] = scene.strands else panic("there are three steps")
  expect (a.party, b.party) == (some(Party.a), some(Party.b))
  expect a.dots[0].x < b.dots[0].x and b.dots[1].x < a.dots[1].x
  expect scene.tracks.map(it => (it.name, it.y))
    == [("a", a.dots[0].y), ("b", b.dots[0].y), ("a", a.dots[1].y), ("b", b.dots[1].y)]
}

test "each dot is marked for what it is" {
  passing = "[a] write x|[b] read x|[a] read y|[b] fine"
  scene = focused(studied(passing, "[b] read x|[a] write x|[a] read y|[b] ERROR"))
  expect scene.strands.map(strand => strand.dots.map(dot => dot.mark.name).join(" "))
    == ["plain plain", "unmatched", "error", "on_resource on_resource", "on_resource on_resource"]
}

test "distant events are shown with a gap, until the person pans away" {
  filler = "[c] tick|".repeat(500)
  study = studied("[a] write x|{filler}[b] read x", "[b] read x|[a] write x|{filler}")
  expect focused(study).gaps.map(gap => gap.run) == [:passing]
  panned = focused(study, panned_to: 250)
  expect panned.gaps.is_empty() and panned.strands.all(strand => strand.dots.size == 2)
  expect panned.tracks.map(track => track.name) == ["c", "c"]
}

test "logs with no findings, or no lines, can still be drawn" {
  expect Scene(studied("[a] hi", "[a] hi"), none, none, 300).strands.size == 1
  expect Scene(studied("", ""), none, none, 300).strands.is_empty()
}

test "a resource is marked by its own name in each run" {
  scene = focused(studied("[a] write /t/1a|[b] read /t/1a", "[b] read /t/2b|[a] write /t/2b"))
  expect scene.strands.flat_map(strand => strand.dots).count(dot => dot.mark == :on_resource) == 4
}

test "a reworded step's two lines are on one strand, with a mark of their own" {
  scene = focused(
    studied(
      "[a] write x|[b] read x|[b] read y",
      "[b] can't read x|[a] write x|[b] ERROR can't read y",
    )
  )
  expect scene.strands.map(it => (it.is_reworded, it.dots.map(dot => dot.mark.name).join(" ")))
    == [(true, "reworded error"), (false, "on_resource on_resource"), (true, "reworded reworded")]
}
