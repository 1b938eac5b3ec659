import ../../comparing/clues { Clue }
import ../../comparing/helpers { compared, races, ranking }

// The clues of each finding, when a write and a read swap and each run's lines start as given.
fn clues_under(passing_start: Str, failing_start: Str) -> List<List<Clue>> {
  ranking(
    "{passing_start} [a] wrote x|{passing_start} [b] read x",
    "{failing_start} [b] read x|{failing_start} [a] wrote x",
  ).map(it => it.1)
}

test "a run in the morning is compared with one in the afternoon" {
  expect clues_under("2027-01-08 9:15:02 AM", "2027-01-08 4:42:37 PM") == [[:read_write]]
  expect clues_under("08-Jan-2027 09:15:02.114", "09-Jan-2027 16:42:37.003") == [[:read_write]]
}

test "a process's number or an uptime isn't a value that changed" {
  expect clues_under("09:15:02 INFO 4211 ---", "16:42:37 INFO 9934 ---") == [[:read_write]]
  expect clues_under("[   12.345678]", "[  907.000113]") == [[:read_write]]
}

test "a timestamp without punctuation is masked like any other" {
  times: List<Text> = each(
    ["20270108091502", "20270108101700", "20270108101701"],
    ["2027-01-08_09-15-02", "2027-01-08_10-17-00", "2027-01-08_10-17-01"],
    ["86400000", "86500000", "86500001"],
  )
  starts: List<Text> = if times[0].size == 8 {
    ["ts=% thread=@"]
  } else {
    ["ts=% thread=@", "% [@]"]
  }

  for start in starts {
    a = times.map(time => "{start.replace("%", time).replace("@", "a")} wrote /d/x.json")
    b = times.map(time => "{start.replace("%", time).replace("@", "b")} read /d/x.json")
    found = compared("{a[0]}|{b[0]}", "{b[1]}|{a[2]}")
    expect found.findings.map(it => (it.resource.passing, it.score())) == [("/d/x.json", 40)]
    expect found.alignment.passing.identifiers().keys() == ["a", "b"]
    expect found.alignment.failing.identifiers().keys() == ["b", "a"]
  }
}

test "such a timestamp still tells two resources apart" {
  expect races("wrote /d/b-20270108091502.tar", "read /d/b-20270108091503.tar") == []
  expect races("updated order 20270108091502", "read order 20270108091503") == []
}
