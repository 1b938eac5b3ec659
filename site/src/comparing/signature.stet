// What a finding is known by: its resource, and the two statements that swapped on it. A finding's
// id is this as one text, which browsers have saved, so its layout can't change.
import ../reading/line { without_number_signs }
import ./crossings { Resource }

// `first` and `second` are the shapes of the two passing lines.
pub data Signature { resource: Resource, first: Text, second: Text }

// Whether a resource is "order #17" or "order 17" depends on which comes first in the excerpt, so
// an id has it without the sign.
pub fn Signature.id(self) -> Text {
  passing = without_number_signs(@resource.passing)
  failing = without_number_signs(@resource.failing)
  "{passing}\n{failing}\n{@first}\n{@second}"
}

// This is none if the text is no finding's id.
pub fn Signature.from_id(id: Str) -> Signature? {
  [passing, failing, first, second] = id.split('\n').list() else return none
  Signature { resource: Resource { passing, failing }, first, second }
}
