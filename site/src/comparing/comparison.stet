// Compares a passing log with a failing one, from their text to a ranked list of findings.
import json { Json }
import ../reading/bounds { Bounds }
import ../reading/line { Format }
import ../reading/log { Log, is_excerpt_of }
import ./alignment { Alignment, Step }
import ./clues { Evidence }
import ./crossings {
  Crossing, Resource, are_different, crossings_among, is_race, is_swap, visits_by_resource,
}
import ./findings { Finding, findings_on, is_sound, reports }
import ./matching { Pin, align }
import ./rewording { rewordings }
import ./split { Split, keeps_apart }

// The person's corrections to the page's guesses, and her choice of the excerpts to compare.
pub data Settings {
  format: Format = Format {},
  pins: List<Pin> = [],
  splits: List<Split> = [],
  bounds: Bounds = Bounds {},
}

pub Settings is Json

// A new pin replaces any that it contradicts.
pub fn Settings.add_pin(edit self, pin: Pin) {
  @pins.retain(other => other.passing != pin.passing and other.failing != pin.failing)
  @pins.push(pin)
}

// This keeps one hectic resource from using up the browser's memory.
pub const crossings_per_resource = 50_000

// `crowded` has the resources whose search stopped at the limit, and `first_error` is the index of
// the first error that only the failing run logged.
pub type Comparison {
  pub readonly alignment: Alignment,
  pub readonly findings: List<Finding>,
  pub readonly crowded: List<Resource>,
  pub readonly first_error: Int?,
}
  claim every finding in @findings { is_sound(@alignment, finding) }
  claim every at in 1..@findings.size { @findings[at - 1].score() >= @findings[at].score() }
  claim every resource: Resource {
    @crowded.has(resource) or misses_none(@alignment, @findings, resource)
  }

// Wherever one thread overtook another on the resource, a finding on it shows that thread
// overtaking that other. A run of swaps is shown by one of them, so it needn't be at the same
// lines.
pub spec fn misses_none(alignment: Alignment, findings: [Finding], resource: Resource) -> Bool {
  events = alignment.passing.events
  every first: Step {
    every second: Step {
      if is_swap(alignment, resource, first, second) {
        reports(findings, resource, (events[first.passing].thread, events[second.passing].thread))
      }
    }
  }
}

// The resource has at least this many different swaps.
pub spec fn has_swaps(alignment: Alignment, resource: Resource, count: Int) -> Bool {
  any swaps: List<Crossing> {
    swaps.size >= count
      and are_different(swaps)
      and every swap in swaps { is_race(alignment, resource, swap) }
  }
}

pub fn compare(
  passing: Str,
  failing: Str,
  settings: Settings = Settings {},
  limit: Int = crossings_per_resource,
) -> Comparison {
  claim is_excerpt_of(result.alignment.passing, passing, settings.bounds)
  claim is_excerpt_of(result.alignment.failing, failing, settings.bounds)
  claim every resource in result.crowded { has_swaps(result.alignment, resource, limit) }
  claim every split in settings.splits { keeps_apart(result.alignment, split) }

  var alignment = align(
    Log(passing, settings.format, settings.bounds),
    Log(failing, settings.format, settings.bounds),
    settings.pins,
  )
  splits = Set.of(settings.splits.filter_map(split => split.step_in(alignment)))
  alignment.add_reworded(rewordings(alignment, splits), splits)
  evidence = Evidence(alignment)
  var findings = List<Finding>(), crowded = List<Resource>()
  by_resource = visits_by_resource(alignment)
  for resource, visits in by_resource {
    invariant every done: Resource {
      _rest.has(done) or crowded.has(done) or misses_none(alignment, findings, done)
    }

    crossings = crossings_among(visits, limit)
    if crossings.size >= limit { crowded.push(resource) }
    findings.append(findings_on(alignment, evidence, resource, crossings))
  }

  findings.sort_by(finding => finding.best().rank())
  Comparison { alignment, findings, crowded, first_error: evidence.first_error }
}

// If a thread overtook another just once on a resource, a finding has those very lines.
pub proof fn a_lone_swap_is_found(
  found: Comparison,
  resource: Resource,
  first: Step,
  second: Step,
) {
  spec events = found.alignment.passing.events

  require is_swap(found.alignment, resource, first, second) and not found.crowded.has(resource)
  require every a: Step {
    every b: Step {
      if is_swap(found.alignment, resource, a, b)
          and events[a.passing].thread == events[first.passing].thread
          and events[b.passing].thread == events[second.passing].thread {
        a == first and b == second
      }
    }
  }

  claim any finding in found.findings {
    finding.resource == resource and any place in finding.places {
      place.crossing.first.step == first and place.crossing.second.step == second
    }
  }
}
