// Keeps a verdict and a note with their finding, however the logs are compared. Neither a finding's
// id nor the lines that it shows will do alone, since both change with the person's settings.
import json { Json }
import ../comparing/comparison { Comparison }
import ../comparing/findings { Finding, Swap, swap_of }
import ./gist { Gist, bare }
import ../reading/line { without_number_signs }
import ../reading/log { Event }

pub type Verdict = undecided | suspect | dismissed
pub Verdict is Json

// `id` and `resource` are those that the finding had. Each of `swaps` is two of its lines, by their
// numbers in the whole passing log.
pub data Decision {
  id: Text,
  resource: Text,
  swaps: List<(Int, Int)> = [],
  verdict: Verdict = :undecided,
  note: Text = "",
}

pub Decision is Json

// One finding may have 50,000 places, and the browser has little room.
const most_places_kept = 100

// How the saved decisions apply to one comparison. Findings and decisions are given by their
// indexes. `homes` has the finding that each swap is now in, and `on` has each finding's decisions.
data Bearing { homes: Map<SavedSwap, Int>, on: Map<Int, Set<Int>>, by_id: Map<Text, Int> }
data SavedSwap { decision: Int, lines: (Int, Int) }

// A finding has the decisions on its own lines. Failing that, it has the one on its statements.
fn Bearing.new(decisions: [Decision], comparison: Comparison) -> Bearing {
  homes = homes_of(decisions, comparison)
  var on = Map<Int, Set<Int>>(), by_id = Map<Text, Int>()
  for swap, finding in homes { on.get_or_insert(finding, Set()).add(swap.decision) }
  for at, decision in decisions { by_id[decision.id] = at }
  for at, finding in comparison.findings {
    if not on.has(at) and by_id.get(finding.id) is some(decision) { on[at] = Set.of([decision]) }
  }

  add_strays(edit on, decisions, comparison.findings)
  Bearing { homes, on, by_id }
}

// A decision that applies to nothing may be on statements that are now read in another way.
fn add_strays(edit on: Map<Int, Set<Int>>, decisions: [Decision], findings: [Finding]) {
  var placed = Set<Int>(), strays = Map<Text, List<(Int, Gist)>>()
  for _, indexes in on { placed.extend(indexes.keys()) }
  for at, decision in decisions {
    if placed.has(at) { continue }
    gist = Gist.of(decision.id) else continue
    strays.get_or_insert(bare(gist.resource.passing), []).push((at, gist))
  }

  if strays.is_empty() { return }
  for at, finding in findings {
    if on.has(at) { continue }
    name = without_number_signs(finding.resource.passing)
    candidates = strays.get(bare(name)) else continue
    now = Gist.of(finding.id) else continue
    (decision, _) = candidates.last_where(((_, saved)) => saved.has_become(now)) else continue
    on[at] = Set.of([decision])
  }
}

// A swap is in the place where its second line's thread overtook its first's, at about that line.
fn homes_of(decisions: [Decision], comparison: Comparison) -> Map<SavedSwap, Int> {
  log = comparison.alignment.passing
  var sought = Map<Text, List<(Swap, SavedSwap)>>(), homes = Map<SavedSwap, Int>()
  for at, decision in decisions {
    for lines in decision.swaps {
      swap = (log.index_of(lines.0) else continue, log.index_of(lines.1) else continue)
      resource = current_name(decision.resource, log.events[swap.1]) else continue
      sought.get_or_insert(resource, []).push((swap, SavedSwap { decision: at, lines }))
    }
  }

  for _, edit swaps in sought { swaps.sort_by(((swap, _)) => swap.1) }
  for at, finding in comparison.findings {
    swaps = sought.get(finding.resource.passing) else continue
    for place in finding.places {
      for (swap, saved) in swaps[swaps.partition_point(it => it.0.1 < place.earliest.1)..] {
        if swap.1 > place.latest.1 { break }
        is_same = log.events[swap.0].thread == place.crossing.first.thread
          and log.events[swap.1].thread == place.crossing.second.thread
        if is_same { homes[saved] = at }
      }
    }
  }

  homes
}

// What the line now calls the resource. Adding `balance` on the Resources tab renames "balance 17".
fn current_name(resource: Str, event: Event) -> Text? {
  saved = spaced(resource)
  names = event.touches.map(touch => spaced(touch.resource))
  at = names.find(saved) else names.find_where(name => saved.contains(name) or name.contains(saved))
  event.touches[try at].resource
}

fn spaced(resource: Str) -> Text { " {without_number_signs(resource)} " }

// The finding's places, or an even spread of them.
fn swaps_to_keep(comparison: Comparison, finding: Finding) -> List<(Int, Int)> {
  log = comparison.alignment.passing
  var kept = Set<(Int, Int)>()
  for at in 0..finding.places.size by finding.places.size.ceil_div(most_places_kept) {
    place = finding.places[at]
    for swap in [swap_of(place.crossing), place.earliest, place.latest] {
      kept.add((log.number_of(swap.0), log.number_of(swap.1)))
    }
  }

  kept.keys()
}

// Findings that were judged apart may have become one. It then has all of their notes, and is a
// suspect if any was, or dismissed if all were.
fn merged(finding: Finding, decisions: [Decision], indexes: Set<Int>) -> Decision {
  parts = indexes.keys().sorted()
  verdicts = parts.map(at => decisions[at].verdict)
  notes = Set.of(parts.map(at => decisions[at].note).filter(note => not note.is_empty()))
  Decision {
    id: finding.id,
    resource: finding.resource.passing,
    verdict: if verdicts.has(:suspect) {
      :suspect
    } else if verdicts.has(:dismissed) and not verdicts.has(:undecided) {
      :dismissed
    } else {
      :undecided
    },
    note: notes.keys().join("\n"),
  }
}

// What's been decided of each finding that has been judged, under the id that it has now.
pub fn in_force(decisions: [Decision], comparison: Comparison) -> List<Decision> {
  Bearing(decisions, comparison).on
    .map((at, indexes) => merged(comparison.findings[at], decisions, indexes))
}

// Each of these findings gets a new decision, which takes over its swaps from the earlier ones. An
// earlier one stays only if another finding still has it.
pub fn with_change(
  take decisions: List<Decision>,
  comparison: Comparison,
  ids: Set<Text>,
  make_change: fn(edit Decision),
) -> List<Decision> {
  bearing = Bearing(decisions, comparison)
  var changed = Map<Int, Decision>(), heirs = Map<Int, Int>(), still_had = Set<Int>()
  for at, finding in comparison.findings {
    indexes = bearing.on.get(at) else Set()
    if not ids.has(finding.id) {
      still_had.extend(indexes.keys())
      continue
    }

    changed[at] = Decision {
      ..merged(finding, decisions, indexes),
      swaps: swaps_to_keep(comparison, finding),
    }

    make_change(edit changed[at])
    for index in indexes { _ = heirs.get_or_insert(index, at) }
    if bearing.by_id.get(finding.id) is some(index) { heirs[index] = at }
  }

  var kept = List<Decision>()
  for index, decision in take decisions {
    heir = heirs.get(index) else {
      kept.push(decision)
      continue
    }

    // A swap that's in no finding just now goes with its statements.
    is_replaced = decision.id == changed[heir].id or not still_had.has(index)
    var rest = List<(Int, Int)>()
    for lines in decision.swaps {
      home = bearing.homes.get(SavedSwap { decision: index, lines })
        else (if is_replaced { some(heir) } else { none })
      if home is some(at) and changed.has(at) {
        changed[at].swaps.push(lines)
      } else {
        rest.push(lines)
      }
    }

    if still_had.has(index) {
      kept.push(Decision {
        ..decision,
        id: if is_replaced { "" } else { decision.id },
        swaps: rest,
      })
    }
  }

  kept + changed.values().map(it => Decision { ..it, swaps: Set.of(it.swaps).keys() })
}

// A decision may apply to lines that it doesn't have yet, by way of their statements. It's given
// those before the logs are compared again, when the statements may be read in another way.
pub fn with_current_lines(
  take decisions: List<Decision>,
  comparison: Comparison,
) -> List<Decision> {
  for at, indexes in Bearing(decisions, comparison).on {
    [only] = indexes.keys() else continue
    var swaps = Set.of(decisions[only].swaps)
    swaps.extend(swaps_to_keep(comparison, comparison.findings[at]))
    decisions[only].swaps = swaps.keys()
  }

  decisions
}
