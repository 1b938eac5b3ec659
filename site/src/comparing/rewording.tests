import ./helpers { aligned }
import ./rewording_model { Script, expected_matches, text_of }

// Each reworded step, as its two line numbers.
fn matched(passing: Str, failing: Str) -> List<(Int, Int)> {
  var found = List<(Int, Int)>()
  for at, other in rewordings(aligned(passing, failing)) {
    if other is some(index) { found.push((at + 1, index + 1)) }
  }

  found
}

test "lines match at the start, between two aligned lines and at the end" {
  expect matched(
    "[a] read x|[a] one|[a] read x|[a] two|[a] read x",
    "[a] can't read x|[a] one|[a] oh|[a] can't read x|[a] two|[a] can't read x",
  ) == [(1, 1), (3, 4), (5, 6)]
}

test "lines don't match over an aligned line of their thread, but do over another thread's" {
  expect matched("[b] read x|[b] done", "[b] done|[b] can't read x") == []
  expect matched("[b] read x|[a] done", "[a] done|[b] can't read x") == [(1, 2)]
  expect matched("[b] read x|[a] done", "[a] can't read x|[a] done") == []
}

test "each passing line takes the first that fits after the last one matched" {
  expect matched("[a] read x|[a] read y", "[a] can't read y|[a] can't read x") == [(1, 2)]
  expect matched("[a] read x|[a] read x", "[a] can't read x") == [(1, 1)]
  expect matched("[a] read z|[a] read x", "[a] can't read x|[a] won't read x") == [(2, 1)]
}

test "a line passes over those that are worded as it is, and those on other parts or jobs" {
  expect matched(
    "[a] read /d/x job-1",
    "[a] read /d/x job-2 5|[a] read /d/x job-3 6|[a] can't read /d/x",
  ) == [(1, 3)]
  expect matched("[a] GET /item?id=1", "[a] can't GET /item?id=2|[a] can't GET /item") == [(1, 2)]
  expect matched("[a] GET /item", "[a] can't GET /item?id=2|[a] can't GET /item") == [(1, 1)]
  expect matched("[a] read /d/x job-1", "[a] can't read /d/x job-2|[a] can't read /d/x job-1 job-2")
    == [(1, 2)]
}

// After each round, one of its matches is split.
test "the matches are those that trying every two lines finds" (script: Script, picks: [u8; 3]) {
  (passing, failing) = (text_of(script, :passing), text_of(script, :failing))
  before = aligned(passing, failing)
  var splits = Set<Step>()
  for pick in picks {
    expected = expected_matches(script, before, splits)
    proposed = rewordings(before, splits)
    expect (passing, failing, proposed) == (passing, failing, expected)
    var alignment = copy before, steps = List<Step>()
    alignment.add_reworded(proposed, splits)
    for at, other in expected {
      steps.push(Step { passing: at, failing: other else continue })
    }

    expect steps.all(step => alignment.is_reworded(step))
    if steps.is_empty() { return }
    splits.add(steps[Int(pick) % steps.size])
  }
}
