// Pairs each thread of the passing run with the thread of the failing run that did the same work.
// Names can't be relied on, since a pool hands the same job to a different worker each time.
import ../reading/log { Event, Log, no_thread }
import ./pairing { Pairing }

// How often a thread did each thing, whatever the order. `size` is the sum of those counts.
data Profile { thread: Text, counts: Map<Int, Int> = Map(), size: Int = 0 }

// Likeness is out of 1,000. Having the same name is worth this much on top.
const namesake_bonus = 150

// With thousands of threads, each is compared only with those that started at about the same time.
const neighbors = 40

// `stable` has the identifiers that are spelled the same in both logs.
pub fn pair_threads(passing: Log, failing: Log, stable: Set<Text>, edit pairing: Pairing) {
  var features = Set<Text>()
  var left = profiles(passing, stable, edit features)
  var right = profiles(failing, stable, edit features)
  pairing.link(no_thread, no_thread)
  loop {
    left.retain(profile => not pairing.to_failing.has(profile.thread))
    right.retain(profile => not pairing.to_passing.has(profile.thread))
    ranked = candidates(left, right)
    if ranked.is_empty() { return }
    for candidate in ranked {
      pairing.link(left[candidate.left].thread, right[candidate.right].thread)
    }
  }
}

// `features` numbers the things that threads do, and is shared by both logs.
fn profiles(log: Log, stable: Set<Text>, edit features: Set<Text>) -> List<Profile> {
  var found = List<Profile>()
  for thread, indexes in log.threads() {
    var profile = Profile { thread }
    for at in indexes {
      for feature in features_of(log.events[at], stable) {
        features.add(feature)
        profile.counts.increment(features.position(feature) else panic("it was just added"))
        profile.size += 1
      }
    }

    found.push(profile)
  }

  found
}

// Workers that run the same statements are told apart by what they run them on.
fn features_of(event: Event, stable: Set<Text>) -> List<Text> {
  var features: List<Text> = [event.shape]
  for identifier in event.identifiers {
    if stable.has(identifier) { features.push("{event.shape}\n{identifier}") }
  }

  features
}

data Candidate { left: Int, right: Int, score: Int }

// The best come first, and ties go to the threads that started in the same order.
fn candidates(left: [Profile], right: [Profile]) -> List<Candidate> {
  var positions = Map<Text, Int>(), found = List<Candidate>()
  for j, profile in right { positions[profile.thread] = j }
  for i, profile in left {
    namesake = positions.get(profile.thread)
    if namesake is some(j) {
      found.push(Candidate {
        left: i,
        right: j,
        score: likeness(profile, right[j]) + namesake_bonus,
      })
    }

    for j in max(0, i - neighbors)..min(right.size, i + neighbors + 1) {
      score = likeness(profile, right[j])
      if score > 0 { found.push(Candidate { left: i, right: j, score }) }
    }
  }

  found.sorted_by(candidate => (-candidate.score, (candidate.left - candidate.right).abs()))
}

// What both threads did, as a share of what either did.
fn likeness(a: Profile, b: Profile) -> Int {
  var shared = 0
  for feature, count in a.counts { shared += min(count, b.counts.get(feature) else 0) }
  1000 * shared / (a.size + b.size - shared)
}
