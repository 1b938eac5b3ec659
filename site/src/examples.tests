import ./comparing/comparison { compare }

// Each finding's resource and score, then its two lines in the passing log and in the failing one.
fn findings(example: Example) -> List<Text> {
  (passing, failing) = example.logs()
  compare(passing, failing).findings.map(finding => {
    (first, second) = (finding.best().crossing.first.step, finding.best().crossing.second.step)
    lines = "{first.passing + 1},{second.passing + 1} {first.failing + 1},{second.failing + 1}"
    "{finding.resource.passing} {finding.score()} {lines}"
  })
}

test "the oversold seat is traced to a read that came before another buyer's write" {
  expect findings(:seats) == [
    "seats:show-42 100 24,27 24,20",
    "metrics.checkouts 60 9,14 11,9",
    "/tmp/junit-5f3a9c/audit.log 40 32,36 39,33",
    "lock audit 15 34,35 41,31",
    "/etc/boxoffice/prices.yaml 0 7,10 10,8",
  ]
}

test "the missing thumbnail is traced to a read that came before the flush" {
  expect findings(:upload) == [
    "/tmp/thumbs2841907/b70d3a15.png 100 24,28 22,20",
    "table uploads 40 10,15 15,11",
    "/etc/thumbs/sizes.toml 20 3,4 5,3",
    "0xc000114a08 15 11,13 17,9",
  ]
}

test "the stale price is traced to a cache that was filled after it was invalidated" {
  expect findings(:cache) == [
    "price:sku-7731 60 12,16 16,13",
    "queue analytics 40 14,18 18,15",
    "table staff 0 9,11 11,9",
  ]
}

test "the missing attachment is traced to a read that was reworded when it came too early" {
  expect findings(:invoice) == [
    "/tmp/billing-4c1e7a/invoice.pdf 90 9,12 11,10",
    "/etc/billing/brand.yaml 20 4,5 5,4",
    "/tmp/billing-4c1e7a/activity.log 0 10,15 14,13",
  ]
}
