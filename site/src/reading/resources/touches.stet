// Finds the resources that a line touches.
import ../words/tokens { Span, Token }
import ../words/verbs { Access }
import ./access { access_to }
import ./containers { Container, container_of, find_whole_containers }
import ./loggers { find_logger }
import ./name_endings { is_record_id }
import ./name_starts { ends_with_quoted_name, is_complete, watched_at }
import ./names { name_at }
import ./phrases { Name, Phrase, phrases_of }
import ./table_parts { find_parts }

// The line's tokens from `from` up to `to` name the resource, and those in `container` name any
// cache or the like that it's in. A line that names a resource twice has two touches. So does one
// that names a part, such as a row: one of the part, and a partial one of its whole.
pub data Touch {
  resource: Text,
  access: Access,
  from: Int,
  to: Int,
  container: Span? = none,
  is_partial: Bool = false,
  pattern: Pattern = Pattern {},
}

// A resource's name with its identifiers taken out, by which it's known in the other log however
// the line there is worded. `read_event` fills it in, once the line's identifiers are settled.
pub data Pattern { shape: Text = "", identifiers: List<Text> = [] }

// The same words can often be read in several ways. The reading that says most about them wins:
//
// 1. A part of a table, or else lines on different rows would race on their table.
// 2. A whole table or queue, or else "rows to table users" and "rows to table orders" would race.
// 3. Any other name.
//
// `watched` has the person's own additions. Each is a name, a name's start such as "order-*", or a
// field such as "account=".
pub fn find_touches(line: Str, tokens: [Token], watched: [Text]) -> List<Touch> {
  all = phrases_of(line, tokens, so_far => ends_with_quoted_name(so_far, watched))
  phrases = all[message_start(tokens, all, watched)..]

  var touches = List<Touch>()
  parts = find_parts(tokens, phrases, watched)
  for part in parts {
    touches.push(Touch.of(phrases, part.name, part.container, part.access))
    touches.push(Touch { ..Touch.of(phrases, part.table, none, part.access), is_partial: true })
  }

  for name in names_in(phrases, watched) {
    // Of two readings that start at one word, the earlier is kept.
    is_taken = parts.any(part => part.includes(phrases, name, watched))
      or touches.any(earlier => earlier.from == phrases[name.first].from)
    if is_taken { continue }
    container = container_of(phrases, name)
    if container is none and only_says_which(phrases, name, touches, watched) { continue }
    touch = Touch.of(phrases, name, container, access_to(phrases, name))
    touches.push(touch)
    if container is none and without_query(name.text) is some(url) {
      touches.push(Touch { ..touch, resource: url, is_partial: true })
    }
  }

  touches.sorted_by(touch => touch.from)
}

fn Touch.of(phrases: [Phrase], name: Name, container: Container?, access: Access) -> Touch {
  span = name.span(phrases)
  Touch {
    resource: if container is some(it) { "{it.full_name().text} {name.text}" } else { name.text },
    access,
    from: span.from,
    to: span.to,
    container: container.map(it => it.name.span(phrases)),
  }
}

// A logger's name is no resource, unless the person has added it.
fn message_start(tokens: [Token], phrases: [Phrase], watched: [Text]) -> Int {
  logger = find_logger(tokens, phrases) else return 0
  if watched_at(phrases, logger, watched) is none { logger + 1 } else { 0 }
}

// The whole tables and queues, and then the other names that use none of their words.
fn names_in(phrases: [Phrase], watched: [Text]) -> List<Name> {
  containers = find_whole_containers(phrases, watched)
  others = List
    .filled_by(phrases.size, at => at)
    .filter_map(at => name_at(phrases, at, watched))
    .filter(name => not containers.any(container => container.overlaps(name)))
  containers + others
}

// As the key does in "wrote User(key=ann)", where it stands inside a name that was read earlier.
fn only_says_which(phrases: [Phrase], name: Name, earlier: [Touch], watched: [Text]) -> Bool {
  is_record_id(phrases, name.first)
    and earlier.any(touch => touch.from < phrases[name.first].from < touch.to)
    and not is_complete(phrases, name.first, watched)
}

// A last slash is left out, as it is from any path. No URL has a space or a backslash.
fn without_query(name: Str) -> Str? {
  (start, some(_)) = name.cut('?') else return none
  url = start.trim_suffix("/")
  if url.has('/') and not url.has(' ') and not url.has('\\') { url } else { none }
}
