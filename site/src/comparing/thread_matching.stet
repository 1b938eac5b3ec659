// Pairs each thread of the passing run with the thread of the failing run that did the same work.
// Names can't be relied on, since a pool hands the same job to a different worker each time.
import ../reading/log { Event, Log, no_thread }
import ./pairing { Pairing }

// How often a thread did each thing, whatever the order. `size` is the sum of those counts.
data Tally { counts: Map<Int, Int> = Map(), size: Int = 0 }

// `work` counts a thread's statements, and `values` the numbers that they report. Those may come
// from the order of events and not from the job, so they only settle ties.
data Profile { thread: Text, work: Tally = Tally {}, values: Tally = Tally {} }

// Likeness is out of 1,000. Having the same name is worth this much on top.
const namesake_bonus = 150

// With thousands of threads, each is compared only with those that started at about the same time,
// among all of them and among those that share its rarest feature.
const neighbors = 40

// `stable` has the identifiers that are spelled the same in both logs.
pub fn pair_threads(passing: Log, failing: Log, stable: Set<Text>, edit pairing: Pairing) {
  var features = Set<Text>()
  var left = profiles(passing, stable, edit features)
  var right = profiles(failing, stable, edit features)
  pairing.link(no_thread, no_thread)
  loop {
    left.retain(profile => not pairing.to_failing.has(profile.thread))
    right.retain(profile => not pairing.to_passing.has(profile.thread))
    ranked = candidates(left, right)
    if ranked.is_empty() { return }
    for candidate in ranked {
      pairing.link(left[candidate.left].thread, right[candidate.right].thread)
    }
  }
}

// `features` numbers the things that threads do, and is shared by both logs.
fn profiles(log: Log, stable: Set<Text>, edit features: Set<Text>) -> List<Profile> {
  var found = List<Profile>()
  for thread, indexes in log.threads() {
    var profile = Profile { thread }
    for at in indexes {
      event = log.events[at]
      for feature in features_of(event, stable) { profile.work.add(feature, edit features) }
      if not event.values.is_empty() {
        profile.values.add("{event.shape}\n= {event.values.join(" ")}", edit features)
      }
    }

    found.push(profile)
  }

  found
}

fn Tally.add(edit self, feature: Text, edit features: Set<Text>) {
  features.add(feature)
  @counts.increment(features.position(feature) else panic("it was just added"))
  @size += 1
}

// Workers that run the same statements are told apart by what they run them on.
fn features_of(event: Event, stable: Set<Text>) -> List<Text> {
  var features: List<Text> = [event.shape]
  for identifier in event.identifiers {
    if stable.has(identifier) { features.push("{event.shape}\n{identifier}") }
  }

  features
}

data Candidate { left: Int, right: Int, score: Int, value_score: Int }

// The best come first. Threads that can't be told apart are paired in the order that they started.
fn candidates(left: [Profile], right: [Profile]) -> List<Candidate> {
  var positions = Map<Text, Int>(), found = List<Candidate>()
  for j, profile in right { positions[profile.thread] = j }
  everyone = List.filled_by(right.size, j => j)
  (left_holders, right_holders) = (holders_in(left), holders_in(right))
  for i, profile in left {
    namesake = positions.get(profile.thread)
    var others = Set.of(around(everyone, i))
    others.extend(kindred(profile.work, i, left_holders, right_holders))
    others.extend(kindred(profile.values, i, left_holders, right_holders))
    if namesake is some(j) { others.add(j) }
    for j in others {
      score = likeness(profile.work, right[j].work) + if namesake == j { namesake_bonus } else { 0 }
      if score == 0 { continue }
      value_score = likeness(profile.values, right[j].values)
      found.push(Candidate { left: i, right: j, score, value_score })
    }
  }

  found.sorted_by(it => (-it.score, -it.value_score, it.left, it.right))
}

// For each feature, the threads that have it, in order.
type Holders = Map<Int, List<Int>>

fn holders_in(profiles: [Profile]) -> Holders {
  var holders = Map<Int, List<Int>>()
  for at, profile in profiles {
    for feature, _ in profile.work.counts { holders.get_or_insert(feature, []).push(at) }
    for feature, _ in profile.values.counts { holders.get_or_insert(feature, []).push(at) }
  }

  holders
}

// The threads on the right that share the rarest feature in a left thread's tally.
fn kindred(tally: Tally, thread: Int, left: Holders, right: Holders) -> List<Int> {
  shared = tally.counts.keys().filter(feature => right.has(feature))
  rarest = shared.min_by(feature => right[feature].size) else return []
  copy around(right[rarest], left[rarest].partition_point(other => other < thread))
}

fn around(threads: [Int], middle: Int) -> [Int] {
  end = min(threads.size, middle + neighbors + 1)
  threads[(middle - neighbors).clamp(0, end)..end]
}

// What both threads did, as a share of what either did.
fn likeness(a: Tally, b: Tally) -> Int {
  var shared = 0
  for feature, count in a.counts { shared += min(count, b.counts.get(feature) else 0) }
  if shared == 0 { 0 } else { 1000 * shared / (a.size + b.size - shared) }
}
