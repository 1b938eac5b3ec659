// Finds the resources that a line touches.
import ../words/tokens { Span, Token }
import ../words/verbs { Access }
import ./access { access_to }
import ./containers { container_of, find_whole_containers }
import ./loggers { find_logger }
import ./name_endings { is_record_id }
import ./name_starts { ends_with_quoted_name, is_complete, watched_at }
import ./names { name_at }
import ./parts { find_parts }
import ./phrases { Name, Phrase, phrases_of }
import ./tables { find_rows }

// The line's tokens from `from` up to `to` name the resource, and those in `container` name any
// cache or the like that it's in. A line that names a resource twice has two touches. So does one
// that names a part, such as a row: one of the part, and a partial one of its whole.
pub data Touch {
  resource: Text,
  access: Access,
  from: Int,
  to: Int,
  container: Span? = none,
  is_partial: Bool = false,
  pattern: Pattern = Pattern {},
}

// A resource's name with its identifiers taken out, by which it's known in the other log however
// the line there is worded. `read_event` fills it in, once the line's identifiers are settled.
pub data Pattern { shape: Text = "", identifiers: List<Text> = [] }

// `watched` has the person's own additions. Each is a name, a name's start such as "order-*", or a
// field such as "account=".
pub fn find_touches(line: Str, tokens: [Token], watched: [Text]) -> List<Touch> {
  all = phrases_of(line, tokens, so_far => ends_with_quoted_name(so_far, watched))
  phrases = if find_logger(tokens, all) is some(at) and watched_at(all, at, watched) is none {
    all[at + 1..]
  } else {
    all[..]
  }

  var touches = List<Touch>()
  rows = find_rows(phrases, watched)
  for row in rows {
    container = row.table.span(phrases)
    touch = Touch { ..touch_of(phrases, row.name), resource: row.resource, container }
    touches.push(touch)
    touches.push(Touch { ..touch_of(phrases, row.table), access: touch.access, is_partial: true })
  }

  for part in find_parts(tokens, phrases, watched) {
    if rows.any(row => row.name.overlaps(part.name)) { continue }

    // A "for update" comes after the table.
    access = access_to(phrases, Name { ..part.name, last: part.table.last })
    touch = touch_in_container(phrases, part.name) else touch_of(phrases, part.name)
    touches.push(Touch { ..touch, access })
    touches.push(Touch { ..touch_of(phrases, part.table), access, is_partial: true })
  }

  tables = find_whole_containers(phrases, watched)
  others = List
    .filled_by(phrases.size, at => at)
    .filter_map(at => name_at(phrases, at, watched))
    .filter(name => not tables.any(table => table.overlaps(name)))
  for name in tables + others {
    if rows.any(row => row.includes(phrases, name, watched)) { continue }
    touch = touch_of(phrases, name)
    if touches.any(earlier => earlier.from == touch.from) { continue }
    if touch_in_container(phrases, name) is some(contained) {
      touches.push(contained)
      continue
    }

    // The key in "wrote User(key=ann)" only says which user.
    is_inner = touches.any(earlier => earlier.from < touch.from < earlier.to)
    if is_inner
        and is_record_id(phrases, name.first)
        and not is_complete(phrases, name.first, watched) {
      continue
    }

    touches.push(touch)
    if without_query(name.text) is some(url) {
      touches.push(Touch { ..touch, resource: url, is_partial: true })
    }
  }

  touches.sorted_by(touch => touch.from)
}

// A last slash is left out, as it is from any path. No URL has a space or a backslash.
fn without_query(name: Str) -> Str? {
  (start, some(_)) = name.cut('?') else return none
  url = start.trim_suffix("/")
  if url.has('/') and not url.has(' ') and not url.has('\\') { url } else { none }
}

fn touch_of(phrases: [Phrase], name: Name) -> Touch {
  span = name.span(phrases)
  Touch { resource: name.text, access: access_to(phrases, name), from: span.from, to: span.to }
}

// Each cache or the like numbers its own slots and keys, so their names start with its own.
fn touch_in_container(phrases: [Phrase], name: Name) -> Touch? {
  found = (try container_of(phrases, name)).full_name()
  Touch {
    ..touch_of(phrases, name),
    resource: "{found.text} {name.text}",
    container: found.span(phrases),
  }
}
