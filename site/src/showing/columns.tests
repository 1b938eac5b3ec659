fn spelled(columns: [Column]) -> Text {
  columns
    .map(column => match column {
      :event(at) => "{at}"
      :gap(skipped) => "({skipped})"
    })
    .join(" ")
}

test "a short log is shown whole, and a long one around the two events" {
  expect spelled(around(5, 0, 4, 8)) == "0 1 2 3 4"
  expect spelled(around(100, 50, 53, 8)) == "48 49 50 51 52 53 54 55"
  expect spelled(around(100, 98, 99, 8)) == "92 93 94 95 96 97 98 99"
  expect spelled(around(100, 10, 90, 8)) == "9 10 11 (77) 89 90 91"
  expect spelled(centered(0, 0, 8)) == ""
}

test "a gap counts just the events that are left out" {
  size = each(9..24)
  for later in 1..size {
    for earlier in 0..later {
      var next: Int? = none
      for column in around(size, earlier, later, 9) {
        match column {
          :event(at) => {
            expect (next else at) == at
            next = at + 1
          }
          :gap(skipped) => {
            expect skipped > 0
            next = next.map(at => at + skipped)
          }
        }
      }
    }
  }
}
