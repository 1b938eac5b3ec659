import ./comparison { compare }
import ./helpers { Act, compared, failing_log, failing_order, passing_log }

test "two turns at a lock that swap are one place" {
  found = compared(
    "[a] lock m|[a] unlock m|[b] lock m|[b] unlock m",
    "[b] lock m|[b] unlock m|[a] lock m|[a] unlock m",
  )
  expect found.findings.map(it => it.places.size) == [1]
  expect (found.findings[0].best().earliest, found.findings[0].best().latest) == ((1, 2), (1, 3))
}

test "a stretch is shown by its most suspicious crossing" {
  found = compared("[a] read x|[a] write x|[b] read x", "[b] read x|[a] read x|[a] write x")
  expect found.findings.map(it => it.best().crossing.first.step.passing) == [1]
}

test "statements that swap again and again are one finding, which ranks lower" {
  found = compared("[a] write x|[b] read x|".repeat(3), "[b] read x|[a] write x|".repeat(3))
  expect found.findings.map(it => (it.places.size, it.score())) == [(3, 25)]
}

// Only their spaces can still tell two paths apart in one run and not in the other.
test "one path in the passing run that's two in the failing run gives findings with their own ids" {
  found = compared(
    "[a] write '/my f'|[b] read '/my f'|".repeat(2),
    "[b] read '/my f'|[a] write '/my f'|[b] read '/my  f'|[a] write '/my  f'",
  )
  expect Set.of(found.findings.map(it => it.id)).size == 2
}

type Rounds = List<List<Act>> where it.size <= 4

// The claims would let one place stand for all of two threads' swaps, however far apart they are.
test "swaps in separate rounds of a test each get a place of their own" (rounds: Rounds) {
  var expected = Set<(Int, Int, Int, Int)>(), lines = List<(Int, Act)>()
  for round, acts in rounds {
    order = failing_order(acts)
    for position, j in order {
      for i in order[position..] {
        if i < j and acts[i].file == acts[j].file {
          expected.add((round, acts[i].file, acts[i].thread, acts[j].thread))
        }
      }
    }

    lines.extend(acts.map(act => (round, act)))
  }

  found =
    compare(rounds.map(it => passing_log(it)).join(""), rounds.map(it => failing_log(it)).join(""))
  reported = found.findings.flat_map(finding => finding.places).map(place => {
    (round, first) = lines[place.crossing.first.step.passing]
    (
      round,
      Int(first.file),
      Int(first.thread),
      Int(lines[place.crossing.second.step.passing].1.thread),
    )
  })

  expect Set.of(reported) == expected
}
