// Whether two lines that aren't aligned could be one step that's worded differently, as "read /a"
// and "could not read /a" are. This looks at the two lines alone, and not at where they stand.
import ../reading/log { Event }
import ../reading/resources/touches { Touch }
import ./pairing { Pairing }

pub fn fit(passing: Event, failing: Event, pairing: Pairing) -> Bool {
  pairing.pairs(passing.thread, failing.thread)
    and wording_of(passing.shape) != wording_of(failing.shape)
    and share_a_resource(passing, failing, pairing)
    and not are_different_jobs(passing, failing, pairing)
}

// A shape's words and symbols, without the masks such as "<id>" that stand for all the rest.
pub fn wording_of(shape: Str) -> Text {
  var wording = ""
  for word in shape.split(' ') {
    if word.size == 1 or not word.starts_with("<") { wording.add("{word} ") }
  }

  wording
}

// Two lines on parts of a whole have to meet on a part.
fn share_a_resource(passing: Event, failing: Event, pairing: Pairing) -> Bool {
  passing.touches.any(touch => {
    failing.touches.any(twin => {
      are_one_resource(touch, twin, pairing)
        and not (passing.names_part_of(touch.resource) and failing.names_part_of(twin.resource))
    })
  })
}

// The "ann" in "User ann" is an identifier only where it's written as `User(name=ann)`. So a name
// that's unchanged needn't have one pattern.
pub fn are_one_resource(passing: Touch, failing: Touch, pairing: Pairing) -> Bool {
  if passing.pattern.shape == failing.pattern.shape {
    return pairing.pairs_each(passing.pattern.identifiers, failing.pattern.identifiers)
  }

  passing.resource == failing.resource
    and is_unchanged(passing, pairing)
    and is_unchanged(failing, pairing)
}

pub fn is_unchanged(touch: Touch, pairing: Pairing) -> Bool {
  touch.pattern.identifiers.all(identifier => pairing.pairs(identifier, identifier))
}

fn are_different_jobs(passing: Event, failing: Event, pairing: Pairing) -> Bool {
  in_passing = spare_identifiers(passing, failing, pairing.to_failing)
  in_failing = spare_identifiers(failing, passing, pairing.to_passing)
  if in_passing.is_empty() or in_failing.is_empty() { return false }
  in_passing.any(it => pairing.to_failing.has(it))
    or in_failing.any(it => pairing.to_passing.has(it))
}

// Those that have no counterpart in the other line, where the thread's name counts as one.
fn spare_identifiers(event: Event, other: Event, counterparts: Map<Text, Text>) -> List<Text> {
  event.identifiers.filter(identifier => {
    counterpart = counterparts.get(identifier) else return true
    counterpart != other.thread and not other.identifiers.has(counterpart)
  })
}
