// Changes the saved decisions, when the person judges a finding or is about to compare again.
import ../comparing/comparison { Comparison }
import ../comparing/findings { Finding, swap_of }
import ./bearing { Bearing, SavedSwap, merged }
import ./decisions { Decision, no_id }

// Each of these findings gets a new decision, which takes over its swaps from the earlier ones. An
// earlier one stays if it had nothing to do with them, or if another finding still has it.
pub fn with_change(
  take decisions: List<Decision>,
  comparison: Comparison,
  ids: Set<Text>,
  make_change: fn(edit Decision),
) -> List<Decision> {
  bearing = Bearing(decisions, comparison)
  var renewed = Map<Int, Decision>()
  for at, finding in comparison.findings {
    if not ids.has(finding.id) { continue }
    so_far = merged(finding, decisions, bearing.on.get(at) else Set())
    renewed[at] = Decision { ..so_far, swaps: swaps_to_keep(comparison, finding) }
    make_change(edit renewed[at])
  }

  var handover = Handover(bearing, renewed), kept = List<Decision>()
  for index, decision in take decisions {
    kept.push(handover.remainder_of(index, decision) else continue)
  }

  kept + handover.renewed.values().map(it => Decision { ..it, swaps: Set.of(it.swaps).keys() })
}

// Findings and earlier decisions are given by their indexes.
data Handover {
  renewed: Map<Int, Decision>,  // each judged finding's new decision
  heirs: Map<Int, Int>,         // the judged finding that succeeds an earlier decision
  still_had: Set<Int>,          // the earlier decisions that some other finding has
  homes: Map<SavedSwap, Int>,   // the finding that a saved swap is in
}

// A decision's heir is the judged finding with its id, or else the first that has it.
fn Handover.new(take bearing: Bearing, take renewed: Map<Int, Decision>) -> Handover {
  var heirs = Map<Int, Int>(), still_had = Set<Int>()
  for at, decision in renewed {
    for index in bearing.on.get(at) else Set() { _ = heirs.get_or_insert(index, at) }
    if bearing.by_id.get(decision.id) is some(index) { heirs[index] = at }
  }

  for at, indexes in bearing.on {
    if not renewed.has(at) { still_had.add_all(indexes) }
  }

  Handover { renewed, heirs, still_had, homes: bearing.homes }
}

// Moves an earlier decision's swaps to the new ones, and returns what's left of it, if anything.
fn Handover.remainder_of(edit self, index: Int, take earlier: Decision) -> Decision? {
  heir = @heirs.get(index) else return earlier
  is_still_had = @still_had.has(index)
  is_succeeded = earlier.id == @renewed[heir].id or not is_still_had
  var swaps_left = List<(Int, Int)>()
  for lines in earlier.swaps {
    // A swap that's in no finding just now goes with its statements.
    home = @homes.get(SavedSwap { decision: index, lines })
      else (if is_succeeded { some(heir) } else { none })
    if home is some(at) and @renewed.has(at) {
      @renewed[at].swaps.push(lines)
    } else {
      swaps_left.push(lines)
    }
  }

  if not is_still_had { return none }
  Decision { ..earlier, id: if is_succeeded { no_id } else { earlier.id }, swaps: swaps_left }
}

// A decision may apply to lines that it doesn't have yet, by way of their statements. It's given
// those before the logs are compared again, when the statements may be read in another way.
pub fn with_current_lines(
  take decisions: List<Decision>,
  comparison: Comparison,
) -> List<Decision> {
  for at, indexes in Bearing(decisions, comparison).on {
    [only] = indexes.keys() else continue
    var swaps = Set.of(decisions[only].swaps)
    swaps.extend(swaps_to_keep(comparison, comparison.findings[at]))
    decisions[only].swaps = swaps.keys()
  }

  decisions
}

// One finding may have 50,000 places, and the browser has little room.
const most_places_kept = 100

// The finding's places, or an even spread of them.
fn swaps_to_keep(comparison: Comparison, finding: Finding) -> List<(Int, Int)> {
  log = comparison.alignment.passing
  var kept = Set<(Int, Int)>()
  for at in 0..finding.places.size by finding.places.size.ceil_div(most_places_kept) {
    place = finding.places[at]
    for swap in [swap_of(place.crossing), place.earliest, place.latest] {
      kept.add((log.number_of(swap.0), log.number_of(swap.1)))
    }
  }

  kept.keys()
}
