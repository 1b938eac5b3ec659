// Gives each pair of threads one lane, so that it has the same place and color in both runs.
import ../comparing/alignment { Alignment, Run }

// A thread that has no counterpart has a lane with just one name.
pub data Lane { passing: Text?, failing: Text? }

pub fn Lane.name(self, run: Run) -> Text? {
  if run == :passing { @passing } else { @failing }
}

pub fn Lane.title(self) -> Text {
  match (@passing, @failing) {
    (some(name), some(other)) => if name == other { name } else { "{name} → {other}" }
    (some(name), none) => "{name}, passing only"
    (none, name) => "{name else ""}, failing only"
  }
}

pub type Lanes {
  pub readonly all: List<Lane>,
  in_passing: Map<Text, Int>,
  in_failing: Map<Text, Int>,
}

pub fn Lanes.new(alignment: Alignment) -> Lanes {
  var lanes = Lanes { all: [], in_passing: Map(), in_failing: Map() }
  failing_threads = alignment.failing.threads()
  for thread, _ in alignment.passing.threads() {
    counterpart = alignment.pairing.to_failing.get(thread)
    is_thread = counterpart is some(name) and failing_threads.has(name)
    lanes.add(Lane { passing: thread, failing: if is_thread { counterpart } else { none } })
  }

  for thread, _ in failing_threads {
    if not lanes.in_failing.has(thread) { lanes.add(Lane { passing: none, failing: thread }) }
  }

  lanes
}

fn Lanes.add(edit self, lane: Lane) {
  if lane.passing is some(name) { @in_passing[name] = @all.size }
  if lane.failing is some(name) { @in_failing[name] = @all.size }
  @all.push(lane)
}

pub fn Lanes.index(self, run: Run, thread: Str) -> Int {
  if run == :passing { @in_passing[thread] } else { @in_failing[thread] }
}

// The style sheet has a class for each of eight colors, from thread-0 to thread-7.
pub fn color_of(lane: Int) -> Int { lane % 8 }
