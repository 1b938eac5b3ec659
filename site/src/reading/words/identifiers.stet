// Tells which tokens are identifiers for standing in a name, or in a field such as `order_id`.
import ./tokens { Token, field_label }
import ./vocabulary

pub fn mark_as_identifiers(edit name: [Token]) {
  for at in 0..name.size {
    if is_identifier_in(name, at) { name[at].kind = :identifier }
  }
}

pub fn has_identifier(name: [Token]) -> Bool {
  List.filled_by(name.size, at => at).any(at => is_identifier_in(name, at))
}

// In a name, a date or a time says which one it is, just as a number does. So does "ann" in
// "User(name=ann)" or "user id=ann".
fn is_identifier_in(name: [Token], at: Int) -> Bool {
  match name[at].kind {
    :identifier | :number | :time => true
    :word => ends_with_record_id(name[..at]) or is_id_label(field_label(name[..at]))
    else => false
  }
}

fn ends_with_record_id(before: [Token]) -> Bool {
  if not vocabulary.record_ids.has(field_label(before).lower_ascii()) { return false }
  [.., open, _, _] = before.filter(token => not token.is_quote()) else return false
  open.text is "(" | "[" | "\{" | "<"
}

pub fn is_id_label(label: Str) -> Bool {
  label is "id" | "pid" | "port"
    or ["_id", "-id", "Id", "ID"].any(ending => label.ends_with(ending))
}
