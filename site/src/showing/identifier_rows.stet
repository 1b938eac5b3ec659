// Lists every identifier beside its counterpart.
import fields
import ../comparing/alignment { Alignment }
import ../comparing/matching { Pin }
import ../reading/log { Log, no_thread }

// A name is empty on the side that has no counterpart. `lines` counts those of both logs.
pub data IdentifierRow { passing: Text, failing: Text, kind: Text, pairing: Text, lines: Int }
pub IdentifierRow is fields.Fields

pub const chosen_by_hand = "Your choice"

pub fn identifier_rows(alignment: Alignment, pins: [Pin]) -> List<IdentifierRow> {
  (passing, failing) = (uses_in(alignment.passing), uses_in(alignment.failing))
  var rows = List<IdentifierRow>()
  for name, use in passing {
    other = alignment.pairing.to_failing.get(name) else ""
    is_pinned = pins.has(Pin { passing: name, failing: other })
    rows.push(IdentifierRow {
      passing: name,
      failing: other,
      kind: use.kind(),
      pairing: if is_pinned { chosen_by_hand } else { describe(name, other) },
      lines: use.lines + (failing.get(other)?.lines else 0),
    })
  }

  for name, use in failing {
    if alignment.pairing.to_passing.has(name) { continue }
    rows.push(IdentifierRow {
      passing: "",
      failing: name,
      kind: use.kind(),
      pairing: describe("", name),
      lines: use.lines,
    })
  }

  rows
}

fn describe(passing: Str, failing: Str) -> Str {
  if passing.is_empty() or failing.is_empty() { return "Unpaired" }
  if passing == failing { "Unchanged" } else { "Renamed" }
}

data Use { lines: Int = 0, is_thread: Bool = false }

fn Use.kind(self) -> Str {
  if @is_thread { "Thread" } else { "Identifier" }
}

fn uses_in(log: Log) -> Map<Text, Use> {
  var uses = Map<Text, Use>()
  for event in log.events {
    for name in Set.of([event.thread][..] + event.identifiers) {
      if name == no_thread { continue }
      edit use = uses.get_or_insert(name, Use {})
      use.lines += 1
      if name == event.thread { use.is_thread = true }
    }
  }

  uses
}
