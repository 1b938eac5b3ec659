import ../comparing/comparison { Settings }
import ../comparing/helpers { aligned }

test "every identifier of either log is in exactly one row" {
  alignment =
    aligned("[m] open s-1 s-1|[m] use v2|[m] gone g-1|plain", "[m] open s-9 s-9|[m] use v2|[x] new")
  expect identifier_rows(alignment, [])
      .map(it => "{it.passing}|{it.failing}|{it.kind}|{it.pairing}|{it.lines}")
    == [
      "m|m|Thread|Unchanged|5", "s-1|s-9|Identifier|Renamed|2", "v2|v2|Identifier|Unchanged|2",
      "g-1||Identifier|Unpaired|1", "|x|Thread|Unpaired|1",
    ]
}

const names: List<Text> = ["m", "s-1", "s-9", "v2", "id 17"]

test "whatever is pinned, the rows have just the logs' identifiers, and each pin that fits them" (
  picks: List<(u8, u8)>,
) {
  var settings = Settings {}
  for (a, b) in picks {
    settings.add_pin(Pin {
      passing: names[Int(a) % names.size],
      failing: names[Int(b) % names.size],
    })
  }

  passing: List<Text> = ["m", "s-1", "v2"]
  failing: List<Text> = ["m", "s-9", "v2"]
  alignment = aligned("[m] open s-1|[m] use v2", "[m] open s-9|[m] use v2", settings.pins)
  rows = identifier_rows(alignment, settings.pins)
  expect rows.map(it => it.passing).filter(it => not it.is_empty()).sorted() == passing
  expect rows.map(it => it.failing).filter(it => not it.is_empty()).sorted() == failing
  for pin in settings.pins {
    is_shown = rows.any(
      it => (it.passing, it.failing, it.pairing) == (pin.passing, pin.failing, chosen_by_hand)
    )
    expect is_shown == (passing.has(pin.passing) and failing.has(pin.failing))
  }
}
