// Works out which findings the saved decisions bear on, now that the logs may have been compared in
// another way.
import ../comparing/comparison { Comparison }
import ../comparing/findings { Finding, Swap }
import ../reading/line { without_number_signs }
import ../reading/log { Event }
import ./decisions { Decision }
import ./gist { Gist, bare }

// How the saved decisions apply to one comparison. Findings and decisions are given by their
// indexes. `homes` has the finding that each swap is now in, and `on` has each finding's decisions.
pub data Bearing { homes: Map<SavedSwap, Int>, on: Map<Int, Set<Int>>, by_id: Map<Text, Int> }
pub data SavedSwap { decision: Int, lines: (Int, Int) }

// A finding has the decisions on its own lines. Failing that, it has the one on its statements.
pub fn Bearing.new(decisions: [Decision], comparison: Comparison) -> Bearing {
  homes = homes_of(decisions, comparison)
  var on = Map<Int, Set<Int>>(), by_id = Map<Text, Int>()
  for swap, finding in homes { on.get_or_insert(finding, Set()).add(swap.decision) }
  for at, decision in decisions { by_id[decision.id] = at }
  for at, finding in comparison.findings {
    if not on.has(at) and by_id.get(finding.id) is some(decision) { on[at] = Set.of([decision]) }
  }

  add_strays(edit on, decisions, comparison.findings)
  Bearing { homes, on, by_id }
}

// A decision that applies to nothing may be on statements that are now read in another way.
fn add_strays(edit on: Map<Int, Set<Int>>, decisions: [Decision], findings: [Finding]) {
  var placed = Set<Int>(), strays = Map<Text, List<(Int, Gist)>>()
  for _, indexes in on { placed.extend(indexes.keys()) }
  for at, decision in decisions {
    if placed.has(at) { continue }
    gist = Gist.of(decision.id) else continue
    strays.get_or_insert(bare(gist.resource.passing), []).push((at, gist))
  }

  if strays.is_empty() { return }
  for at, finding in findings {
    if on.has(at) { continue }
    name = without_number_signs(finding.resource.passing)
    candidates = strays.get(bare(name)) else continue
    now = Gist.of(finding.id) else continue
    (decision, _) = candidates.last_where(((_, saved)) => saved.has_become(now)) else continue
    on[at] = Set.of([decision])
  }
}

// A swap is in the place where its second line's thread overtook its first's, at about that line.
fn homes_of(decisions: [Decision], comparison: Comparison) -> Map<SavedSwap, Int> {
  log = comparison.alignment.passing
  var sought = Map<Text, List<(Swap, SavedSwap)>>(), homes = Map<SavedSwap, Int>()
  for at, decision in decisions {
    for lines in decision.swaps {
      swap = (log.index_of(lines.0) else continue, log.index_of(lines.1) else continue)
      resource = current_name(decision.resource, log.events[swap.1]) else continue
      sought.get_or_insert(resource, []).push((swap, SavedSwap { decision: at, lines }))
    }
  }

  for _, edit swaps in sought { swaps.sort_by(((swap, _)) => swap.1) }
  for at, finding in comparison.findings {
    swaps = sought.get(finding.resource.passing) else continue
    for place in finding.places {
      for (swap, saved) in swaps[swaps.partition_point(it => it.0.1 < place.earliest.1)..] {
        if swap.1 > place.latest.1 { break }
        is_same = log.events[swap.0].thread == place.crossing.first.thread
          and log.events[swap.1].thread == place.crossing.second.thread
        if is_same { homes[saved] = at }
      }
    }
  }

  homes
}

// What the line now calls the resource. Adding `balance` on the Resources tab renames "balance 17".
fn current_name(resource: Str, event: Event) -> Text? {
  saved = spaced(resource)
  names = event.touches.map(touch => spaced(touch.resource))
  at = names.find(saved) else names.find_where(name => saved.contains(name) or name.contains(saved))
  event.touches[try at].resource
}

fn spaced(resource: Str) -> Text { " {without_number_signs(resource)} " }

// What's been decided of each finding that has been judged, under the id that it has now.
pub fn in_force(decisions: [Decision], comparison: Comparison) -> List<Decision> {
  Bearing(decisions, comparison).on
    .map((at, indexes) => merged(comparison.findings[at], decisions, indexes))
}

// Findings that were judged apart may have become one. It then has all of their notes, and is a
// suspect if any was, or dismissed if all were.
pub fn merged(finding: Finding, decisions: [Decision], indexes: Set<Int>) -> Decision {
  parts = indexes.keys().sorted()
  verdicts = parts.map(at => decisions[at].verdict)
  notes = Set.of(parts.map(at => decisions[at].note).filter(note => not note.is_empty()))
  Decision {
    id: finding.id,
    resource: finding.resource.passing,
    verdict: if verdicts.has(:suspect) {
      :suspect
    } else if verdicts.has(:dismissed) and not verdicts.has(:undecided) {
      :dismissed
    } else {
      :undecided
    },
    note: notes.keys().join("\n"),
  }
}
