import ./helpers { aligned }

test "each stage clears the lines that differ only in its own way" {
  passing = "[m] same|09:00:01 [m] timed|[m] open s-1|[a] left|[b] right|[m] count 1|[m] fine"
  failing = "[m] same|10:00:07 [m] timed|[m] open s-2|[b] right|[a] left|[m] count 2"
  expect Funnel.of(aligned(passing, failing))
    == Funnel { lines: 13, as_written: 9, times_masked: 7, paired: 5, untangled: 3 }
}
