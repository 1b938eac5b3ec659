// Gathers a resource's crossings into findings that a person can go through.
import ./alignment { Alignment }
import ./clues { Clue, Evidence, score_of }
import ./crossings { Crossing, Resource, is_race }
import ./signature { Signature }

// A crossing's two events in the passing log, in their order there.
pub type Swap = (Int, Int)

// A stretch in which one thread got ahead of another. `crossing` is its most suspicious crossing,
// and `earliest` and `latest` are its first and last.
pub data Place { crossing: Crossing, clues: List<Clue>, earliest: Swap, latest: Swap }

pub fn swap_of(crossing: Crossing) -> Swap {
  (crossing.first.step.passing, crossing.second.step.passing)
}

// The places where the same two statements swapped on one resource, with the most suspicious first.
// `id` is their `Signature`, so it changes if the lines are read in another way.
pub data Finding { key id: Text, resource: Resource, places: List<Place> }
  where not places.is_empty()

// Statements that swap in this many places are probably allowed to.
const routine_places = 3

pub fn Finding.best(self) -> read Place { @places[0] }
pub fn Finding.score(self) -> Int { @best().score() }
pub fn Place.score(self) -> Int { score_of(@clues) }

// Less is more suspicious. Among equals, the earlier may have caused the later.
pub fn Place.rank(self) -> (Int, Int) { (-@score(), @crossing.second.step.failing) }

pub spec fn is_sound(alignment: Alignment, finding: Finding) -> Bool {
  every place in finding.places { is_race(alignment, finding.resource, place.crossing) }
}

// Some finding on the resource has a place where the second thread overtook the first.
pub spec fn reports(findings: [Finding], resource: Resource, threads: (Text, Text)) -> Bool {
  any finding in findings {
    finding.resource == resource
      and any place in finding.places { place.crossing.threads() == threads }
  }
}

pub fn findings_on(
  alignment: Alignment,
  evidence: Evidence,
  resource: Resource,
  crossings: [Crossing],
) -> List<Finding> {
  proved require every crossing in crossings { is_race(alignment, resource, crossing) }
  claim every finding in result { is_sound(alignment, finding) }
  claim every crossing in crossings { reports(result, resource, crossing.threads()) }

  var groups = Map<Text, List<Stretch>>()
  stretches = stretches_of(alignment, evidence, resource, crossings)
  for at, stretch in stretches {
    invariant every earlier in stretches[..at] {
      groups.get(id_of(alignment, resource, earlier.strongest)) is some(group)
        and group.has(earlier)
    }

    invariant every _, group in groups {
      not group.is_empty()
        and every member in group { is_race(alignment, resource, member.strongest) }
    }

    groups.get_or_insert(id_of(alignment, resource, stretch.strongest), []).push(stretch)
  }

  var findings = List<Finding>()
  for id, group in groups {
    invariant every finding in findings { is_sound(alignment, finding) }
    invariant every done, members in groups {
      _rest.has(done)
        or every member in members { reports(findings, resource, member.strongest.threads()) }
    }

    findings.push(Finding { id, resource, places: places_of(alignment, evidence, resource, group) })
  }

  findings
}

fn places_of(
  alignment: Alignment,
  evidence: Evidence,
  resource: Resource,
  group: [Stretch],
) -> List<Place> {
  claim result.size == group.size and every place in result {
    any stretch in group { place.crossing == stretch.strongest }
  }

  claim every stretch in group {
    any place in result { place.crossing == stretch.strongest }
  }

  var places = List<Place>()
  for stretch in group {
    var clues = evidence.clues(alignment, resource, stretch.strongest)
    if group.size >= routine_places { clues.push(:routine) }
    places.push(Place {
      crossing: stretch.strongest,
      clues,
      earliest: stretch.earliest,
      latest: stretch.latest,
    })
  }

  places.sort_by(place => place.rank())
  places
}

// `reach` is the last line of the failing log that has been overtaken in this stretch.
data Stretch { strongest: Crossing, score: Int, reach: Int, earliest: Swap, latest: Swap }

// When two threads take a lock in the other order, each one's acquire and release cross both of the
// other's. Crossings that overlap like that are one stretch.
fn stretches_of(
  alignment: Alignment,
  evidence: Evidence,
  resource: Resource,
  crossings: [Crossing],
) -> List<Stretch> {
  claim every stretch in result { crossings.has(stretch.strongest) }
  claim every crossing in crossings {
    any stretch in result { stretch.strongest.threads() == crossing.threads() }
  }

  var stretches = List<Stretch>(), latest = Map<(Text, Text), Int>()
  for done, crossing in crossings {
    invariant every pair, at in latest {
      0 <= at < stretches.size and stretches[at].strongest.threads() == pair
    }

    invariant every earlier in crossings[..done] { latest.has(earlier.threads()) }

    threads = crossing.threads()
    score = score_of(evidence.clues(alignment, resource, crossing))
    (reach, swap) = (crossing.first.step.failing, swap_of(crossing))
    if latest.get(threads) is some(at) and crossing.second.step.failing < stretches[at].reach {
      edit stretch = stretches[at]
      (stretch.reach, stretch.latest) = (max(stretch.reach, reach), swap)
      if score > stretch.score { (stretch.strongest, stretch.score) = (crossing, score) }
    } else {
      latest[threads] = stretches.size
      stretches.push(Stretch { strongest: crossing, score, reach, earliest: swap, latest: swap })
    }
  }

  stretches
}

fn id_of(alignment: Alignment, resource: Resource, crossing: Crossing) -> Text {
  a = alignment.passing.events[crossing.first.step.passing].shape
  b = alignment.passing.events[crossing.second.step.passing].shape
  Signature { resource, first: if a < b { a } else { b }, second: if a < b { b } else { a } }.id()
}
