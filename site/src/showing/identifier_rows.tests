import ../comparing/helpers { aligned }

test "every identifier of either log is in exactly one row" {
  alignment =
    aligned("[m] open s-1 s-1|[m] use v2|[m] gone g-1|plain", "[m] open s-9 s-9|[m] use v2|[x] new")
  expect identifier_rows(alignment, [])
      .map(it => "{it.passing}|{it.failing}|{it.kind}|{it.pairing}|{it.lines}")
    == [
      "m|m|Thread|Unchanged|5", "s-1|s-9|Identifier|Renamed|2", "v2|v2|Identifier|Unchanged|2",
      "g-1||Identifier|Unpaired|1", "|x|Thread|Unpaired|1",
    ]
}
