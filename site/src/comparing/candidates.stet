// An index of a gap's lines. A gap may have all of both logs in it, which is too many to try each
// line against each, so this leads from a passing line straight to the failing ones that fit it.
import ../reading/line { without_number_signs }
import ../reading/resources/touches { Touch }
import ./alignment { Alignment, Run }
import ./fitting { is_unchanged, wording_of }
import ./jobs { Job, Jobs, Tag }

// `resources` has a name for each that's the same in both logs, and whether the line is on a part.
data Summary { wording: Text, resources: Set<(Text, Bool)>, job: Job, tag: Tag }

data Heading { resource: Text, is_on_part: Bool, tag: Tag }

// A failing line under a heading. `streak` goes up wherever the wording changes there.
data Entry { position: Int, streak: Int }

// Lines are known by their positions in the gap.
pub type Candidates {
  passing: List<Summary>,
  failing: List<Summary>,
  jobs: Jobs,
  entries: Map<Heading, List<Entry>>,
}

pub fn Candidates.new(alignment: Alignment, passing: [Int], failing: [Int]) -> Candidates {
  var jobs = Jobs(), entries = Map<Heading, List<Entry>>()
  left = passing.map(at => summary_of(alignment, :passing, at, edit jobs))
  right = failing.map(at => summary_of(alignment, :failing, at, edit jobs))
  for position, line in right {
    for tag in jobs.within(line.job, :passing) + [line.tag] {
      for (resource, is_on_part) in line.resources {
        edit listed = entries.get_or_insert(Heading { resource, is_on_part, tag }, [])
        streak = match listed.last() {
          some(last) if right[last.position].wording != line.wording => last.streak + 1
          last => last?.streak else 0
        }

        listed.push(Entry { position, streak })
      }
    }
  }

  Candidates { passing: left, failing: right, jobs, entries }
}

// The first failing line, at `from` or after it, that may fit the passing line.
pub fn Candidates.first_for(self, passing: Int, from: Int) -> Int? {
  line = @passing[passing]
  var found = List<Int?>()
  for tag in @jobs.within(line.job, :failing) + [line.tag] {
    for (resource, is_on_part) in line.resources {
      heading = Heading { resource, is_on_part: false, tag }
      found.push(@first_under(heading, from, line.wording))
      if not is_on_part {
        found.push(@first_under(Heading { ..heading, is_on_part: true }, from, line.wording))
      }
    }
  }

  found.filter_map(it => it).min()
}

fn Candidates.first_under(self, heading: Heading, from: Int, unlike: Str) -> Int? {
  listed = try @entries.get(heading)
  first = try listed.get(listed.partition_point(it => it.position < from))
  if @failing[first.position].wording != unlike { return first.position }
  listed.get(listed.partition_point(it => it.streak <= first.streak))?.position
}

fn summary_of(alignment: Alignment, run: Run, at: Int, edit jobs: Jobs) -> Summary {
  event = alignment.event(run, at)
  var resources = Set<(Text, Bool)>(), job = Job { identifiers: Set(), is_complete: true }
  for touch in event.touches {
    resources.add(
      (name_of(alignment, run, touch) else continue, event.names_part_of(touch.resource))
    )
  }

  for identifier in event.identifiers {
    if identifier == event.thread { continue }
    match alignment.failing_name(run, identifier) {
      some(name) => job.identifiers.add(name)
      none => job.is_complete = false
    }
  }

  tag = jobs.add(job, run)
  Summary { wording: wording_of(event.shape), resources, job, tag }
}

// A resource with an unpaired identifier isn't in the other log.
fn name_of(alignment: Alignment, run: Run, touch: Touch) -> Text? {
  if is_unchanged(touch, alignment.pairing) { return without_number_signs(touch.resource) }
  var name = copy touch.pattern.shape
  for identifier in touch.pattern.identifiers {
    name.add("\n{try alignment.failing_name(run, identifier)}")
  }

  name
}
