// Finds where two threads touched one resource in one order in the passing run, and in the other
// order in the failing run.
import ../reading/resources/touches { Touch }
import ../reading/words/verbs { Access }
import ./alignment { Alignment, Step }
import ./fitting { are_one_resource }
import ./pairing { Pairing }

// A resource's name in each log. They differ if there's a changing identifier in it.
pub data Resource { passing: Text, failing: Text }

// One step's use of a resource, or of a part of it. The thread has its name from the passing log.
pub data Visit { step: Step, thread: Text, access: Access, is_on_part: Bool, is_reworded: Bool }

// `first` came first in the passing run, and `second` overtook it in the failing run.
pub data Crossing { first: Visit, second: Visit }

pub fn Crossing.threads(self) -> (Text, Text) { (@first.thread, @second.thread) }
pub fn Crossing.is_reworded(self) -> Bool { @first.is_reworded or @second.is_reworded }

// The rule for what's reported, in terms of the logs alone. Two threads used the resource in
// opposite orders. Two lines on its parts can meet only on a part, which is a resource of its own.
pub spec fn is_swap(alignment: Alignment, resource: Resource, first: Step, second: Step) -> Bool {
  is_use(alignment, first, resource)
    and is_use(alignment, second, resource)
    and not (is_on_part(alignment, first, resource) and is_on_part(alignment, second, resource))
    and alignment.passing.events[first.passing].thread
      != alignment.passing.events[second.passing].thread
    and first.passing < second.passing
    and second.failing < first.failing
}

// The step is in both logs, and both of its lines name the resource. Aligned lines do so at the
// same place, which tells two resources on one line apart. Reworded ones may do so anywhere.
pub spec fn is_use(alignment: Alignment, step: Step, resource: Resource) -> Bool {
  alignment.has(step) and any a in alignment.passing.events[step.passing].touches {
    any b in alignment.failing.events[step.failing].touches {
      a.resource == resource.passing
        and b.resource == resource.failing
        and if alignment.is_reworded(step) {
          are_one_resource(a, b, alignment.pairing)
        } else {
          faces(a, b)
        }
    }
  }
}

// A URL and its part are named at one place.
spec fn faces(touch: Touch, twin: Touch) -> Bool {
  touch.from == twin.from and touch.is_partial == twin.is_partial
}

// The step's line names a part of the resource, in either log.
pub spec fn is_on_part(alignment: Alignment, step: Step, whole: Resource) -> Bool {
  has_part(alignment.passing.events[step.passing].touches, whole.passing)
    or has_part(alignment.failing.events[step.failing].touches, whole.failing)
}

pub spec fn has_part(touches: [Touch], whole: Str) -> Bool {
  any touch in touches { touch.is_partial and touch.resource == whole }
}

// The crossing is a swap, has its threads' true names, and says which of them write.
pub spec fn is_race(alignment: Alignment, resource: Resource, crossing: Crossing) -> Bool {
  is_swap(alignment, resource, crossing.first.step, crossing.second.step)
    and is_visit(alignment, resource, crossing.first)
    and is_visit(alignment, resource, crossing.second)
}

pub spec fn is_visit(alignment: Alignment, resource: Resource, visit: Visit) -> Bool {
  is_use(alignment, visit.step, resource)
    and visit.thread == alignment.passing.events[visit.step.passing].thread
    and visit.is_on_part == is_on_part(alignment, visit.step, resource)
    and visit.is_reworded == alignment.is_reworded(visit.step)
    and (visit.access == :write) == is_write(alignment, visit.step, resource)
}

// The step's line writes the resource, whatever else it does to it. If it was reworded, either may.
pub spec fn is_write(alignment: Alignment, step: Step, resource: Resource) -> Bool {
  touches = alignment.passing.events[step.passing].touches
  twins = alignment.failing.events[step.failing].touches
  if alignment.is_reworded(step) {
    writes(touches, resource.passing) or writes(twins, resource.failing)
  } else {
    has_write(touches, twins, resource)
  }
}

spec fn writes(touches: [Touch], resource: Str) -> Bool {
  any touch in touches { touch.resource == resource and touch.access == :write }
}

pub spec fn has_write(touches: [Touch], twins: [Touch], resource: Resource) -> Bool {
  any a in touches {
    a.access == :write and any b in twins {
      faces(a, b) and a.resource == resource.passing and b.resource == resource.failing
    }
  }
}

// Each resource's visits, in the order of the passing log.
pub fn visits_by_resource(alignment: Alignment) -> Map<Resource, List<Visit>> {
  claim every resource, visits in result {
    is_in_passing_order(visits) and every visit in visits { is_visit(alignment, resource, visit) }
  }

  claim every resource: Resource {
    every step: Step {
      if is_use(alignment, step, resource) { has_visit(result, resource, step) }
    }
  }

  var found = Map<Resource, List<Visit>>()
  for at, event in alignment.passing.events {
    invariant every resource, visits in found {
      is_in_passing_order(visits) and every visit in visits {
        is_visit(alignment, resource, visit) and visit.step.passing < at
      }
    }

    invariant every resource: Resource {
      every step: Step {
        if step.passing < at and is_use(alignment, step, resource) {
          has_visit(found, resource, step)
        }
      }
    }

    step = alignment.step_of(:passing, at) else continue
    spec before = found
    uses = uses_in(alignment, step)
    for resource, access in uses {
      invariant every key, visits in found {
        is_in_passing_order(visits) and every visit in visits {
          is_visit(alignment, key, visit)
            and visit.step.passing < if _rest.has(key) { at } else { at + 1 }
        }
      }

      invariant every key: Resource {
        every other: Step {
          if has_visit(before, key, other) { has_visit(found, key, other) }
        }
      }

      invariant every key: Resource {
        if is_use(alignment, step, key) and not _rest.has(key) { has_visit(found, key, step) }
      }

      found.get_or_insert(resource, []).push(Visit {
        step,
        thread: event.thread,
        access,
        is_on_part: event.names_part_of(resource.passing)
          or alignment.failing.events[step.failing].names_part_of(resource.failing),
        is_reworded: alignment.is_reworded(step),
      })
    }
  }

  found
}

// The resources that a step uses. If its line names one twice, a write outweighs the rest.
fn uses_in(alignment: Alignment, step: Step) -> Map<Resource, Access> {
  proved require alignment.has(step)
  claim every resource: Resource { result.has(resource) == is_use(alignment, step, resource) }
  claim every resource, access in result {
    (access == :write) == is_write(alignment, step, resource)
  }

  var uses = Map<Resource, Access>()
  touches = alignment.passing.events[step.passing].touches
  twins = alignment.failing.events[step.failing].touches
  if alignment.is_reworded(step) { return reworded_uses(touches, twins, alignment.pairing) }
  for i, touch in touches {
    for j, twin in twins {
      invariant every key: Resource {
        (uses.get(key) == :write)
          == (has_write(touches[..i], twins, key) or has_write(touches[i..i + 1], twins[..j], key))
      }

      resource = Resource { passing: touch.resource, failing: twin.resource }
      is_facing = twin.from == touch.from and twin.is_partial == touch.is_partial
      if is_facing and (touch.access == :write or not uses.has(resource)) {
        uses[resource] = touch.access
      }
    }
  }

  uses
}

fn reworded_uses(touches: [Touch], twins: [Touch], pairing: Pairing) -> Map<Resource, Access> {
  claim every resource: Resource {
    result.has(resource) == any a in touches {
      any b in twins {
        a.resource == resource.passing
          and b.resource == resource.failing
          and are_one_resource(a, b, pairing)
      }
    }
  }

  var uses = Map<Resource, Access>()
  for touch in touches {
    for twin in twins {
      if not are_one_resource(touch, twin, pairing) { continue }
      resource = Resource { passing: touch.resource, failing: twin.resource }
      if not uses.has(resource) { uses[resource] = access_of_either(touches, twins, resource) }
    }
  }

  uses
}

// A line that fails often doesn't say what it tried to do, so the first that does say is believed.
fn access_of_either(touches: [Touch], twins: [Touch], resource: Resource) -> Access {
  claim (result == :write) == (writes(touches, resource.passing) or writes(twins, resource.failing))

  accesses = accesses_to(touches, resource.passing) + accesses_to(twins, resource.failing)
  if accesses.has(:write) {
    :write
  } else {
    accesses.first_where(it => it != :unknown) else :unknown
  }
}

fn accesses_to(touches: [Touch], resource: Str) -> List<Access> {
  touches.filter_map(touch => if touch.resource == resource { touch.access } else { none })
}

pub spec fn has_visit(found: Map<Resource, List<Visit>>, resource: Resource, step: Step) -> Bool {
  found.get(resource) is some(visits) and any visit in visits { visit.step == step }
}

// Visits of one kind are by one thread, and do the same thing. Reworded ones are a kind of their
// own, so that an aligned one can't hide them.
data VisitKind { thread: Text, access: Access, is_reworded: Bool }

fn Visit.kind(self) -> VisitKind {
  VisitKind { thread: @thread, access: @access, is_reworded: @is_reworded }
}

// A visit that overtook a thousand others would make a thousand crossings that all say the same. So
// it gets just one for each kind that it overtook, with the visit there that it overtook by most.
// The search stops once it has `limit` crossings or more.
pub fn crossings_among(visits: [Visit], limit: Int) -> List<Crossing> {
  claim every crossing in result { is_among(visits, crossing) }

  claim if is_in_passing_order(visits) { are_different(result) }

  // Short of the limit, no overtaking is missed.
  claim if result.size < limit and is_in_passing_order(visits) {
    every j in 0..visits.size {
      every i in 0..j { is_covered(result, visits[i], visits[j]) }
    }
  }

  // Visits to parts are kept apart, so that no time goes into comparing them with each other.
  var crossings = List<Crossing>()
  var on_whole = Map<VisitKind, Visit>()
  var on_parts = Map<VisitKind, Visit>()
  for at, second in visits {
    invariant has_latest(on_whole, visits[..at], false) and has_latest(on_parts, visits[..at], true)
    invariant if is_in_passing_order(visits) {
      every j in 0..at {
        every i in 0..j { is_covered(crossings, visits[i], visits[j]) }
      }
    }

    invariant every crossing in crossings { visits[..at].has(crossing.second) }
    invariant if is_in_passing_order(visits) { are_different(crossings) }

    if crossings.size >= limit { break }
    crossings.extend(overtaken(on_whole, second))
    if not second.is_on_part { crossings.extend(overtaken(on_parts, second)) }
    edit latest = if second.is_on_part { on_parts } else { on_whole }
    kind = second.kind()
    if latest.get(kind) is not some(held) or held.step.failing < second.step.failing {
      latest[kind] = second
    }
  }

  crossings
}

// Of the visits to parts, or else to the whole, each kind has its last in the failing run.
spec fn has_latest(latest: Map<VisitKind, Visit>, visits: [Visit], is_on_part: Bool) -> Bool {
  (every kind, held in latest {
    visits.has(held) and held.kind() == kind and held.is_on_part == is_on_part
  })
    and every visit in visits {
      if visit.is_on_part == is_on_part {
        latest.get(visit.kind()) is some(held) and held.step.failing >= visit.step.failing
      }
    }
}

fn overtaken(latest: Map<VisitKind, Visit>, second: Visit) -> List<Crossing> {
  proved require every kind, held in latest { held.kind() == kind }
  claim every j in 0..result.size {
    every i in 0..j { result[i].first != result[j].first }
  }

  claim every crossing in result {
    crossing.second == second
      and is_crossed(crossing.first, crossing.second)
      and latest.values().has(crossing.first)
  }

  claim every _, first in latest {
    if is_crossed(first, second) { result.has(Crossing { first, second }) }
  }

  var found = List<Crossing>()
  for _, first in latest {
    if is_crossed(first, second) { found.push(Crossing { first, second }) }
  }

  found
}

fn is_crossed(first: Visit, second: Visit) -> Bool {
  second.step.failing < first.step.failing
    and first.step.passing < second.step.passing
    and first.thread != second.thread
    and not (first.is_on_part and second.is_on_part)
}

pub spec fn is_among(visits: [Visit], crossing: Crossing) -> Bool {
  visits.has(crossing.first)
    and visits.has(crossing.second)
    and is_crossed(crossing.first, crossing.second)
}

// If `second` overtook `first`, then it's reported to have overtaken something of the same kind.
pub spec fn is_covered(crossings: [Crossing], first: Visit, second: Visit) -> Bool {
  if is_crossed(first, second) {
    any found in crossings {
      found.second == second and found.first.kind() == first.kind()
    }
  } else {
    true
  }
}

// No two of the crossings are of the same two lines.
pub spec fn are_different(crossings: [Crossing]) -> Bool {
  every j in 0..crossings.size {
    every i in 0..j {
      crossings[i].first.step != crossings[j].first.step
        or crossings[i].second.step != crossings[j].second.step
    }
  }
}

pub spec fn is_in_passing_order(visits: [Visit]) -> Bool {
  every j in 0..visits.size {
    every i in 0..j { visits[i].step.passing < visits[j].step.passing }
  }
}
