import ../comparing/helpers { aligned }

test "paired threads share a lane, and each of the others has its own" {
  lanes = Lanes(aligned("[a] buy|[b] sell|[c] idle", "[z] crash|[y] sell|[x] buy"))
  expect lanes.all.map(lane => "{lane.passing else "-"}{lane.failing else "-"}")
    == ["ax", "by", "c-", "-z"]
  expect lanes.index(:failing, "y") == 1 and lanes.index(:passing, "c") == 2
}
