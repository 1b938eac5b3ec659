import ./helpers { studied }
import ./pieces { pieces_of }

// What's highlighted in the first line of each log.
fn highlighted(passing: Str, failing: Str) -> List<List<Text>> {
  alignment = studied(passing, failing).comparison.alignment
  Run.all.map(run => {
    differing = differing_tokens(alignment, Format {}, run, 0)
    pieces_of(alignment.event(run, 0).text, Format {}, [], differing)
      .filter(piece => piece.style == :changed)
      .map(piece => piece.text)
  })
}

test "the words that only one line has are highlighted, with the spaces between them" {
  expect highlighted("[b] read /d/x.json", "[b] ERROR could not read /d/x.json: no such file")
    == [[], ["ERROR could not", ": no such file"]]
  expect highlighted(
    `{"thread":"b","get":"/d/x","was":"hit"}`,
    `{"thread":"b","get":"/d/x","was":"miss"}`,
  ) == [["hit"], ["miss"]]
}

test "times, threads and paired identifiers aren't highlighted, but other identifiers and values are" {
  expect highlighted(
    "09:00:00 [w-1] read /run-1a/x for job-1 n=1 m=2 request_id=r1|[w-1] left run-1a job-1",
    "10:30:00 [w-7] never read /run-2b/x for job-2 n=1 m=3 request_id=r2 5ms|[w-7] left run-2b job-2",
  ) == [["2", "r1"], ["never", "3", "r2"]]
}

test "a resource is highlighted whole or not at all" {
  expect highlighted("[b] copied /d/x.json to /d/y.json", "[b] could not read /d/x.json")
    == [["copied", "to /d/y.json"], ["could not read"]]
}

test "nothing is highlighted in lines that aren't reworded" {
  expect highlighted("[b] read /d/x.json", "[b] could not read /d/y.json") == [[], []]
}
