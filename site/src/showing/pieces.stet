// Cuts a line into pieces to color, so that a reader can see how the page understood it.
import ../reading/line { Format, read_line }

pub type Style = plain | time | thread | identifier | resource | changed
pub data Piece { text: Text, style: Style }

// `other_values` are the numbers in the line that it's aligned with, if any. If it was reworded,
// `differing` has the indexes of the tokens that its counterpart lacks.
pub fn pieces_of(
  text: Str,
  format: Format,
  other_values: [Text] = [],
  differing: [Int] = [],
) -> List<Piece> {
  claim joined(result) == text.bytes

  line = read_line(text, format)
  var pieces = List<Piece>(), end = 0, values_seen = 0
  for at, token in line.tokens {
    invariant 0 <= end <= text.size and joined(pieces) == text.bytes[..end]

    var style: Style = match token.kind {
      :time | :stamp => :time
      :thread => :thread
      :identifier => :identifier
      else => :plain
    }

    if token.kind == :number {
      if other_values.get(values_seen) is some(other) and other != token.text { style = :changed }
      values_seen += 1
    }

    if line.touches.any(touch => touch.from <= at < touch.to) { style = :resource }
    if differing.has(at) and style is not (:time | :thread) { style = :changed }
    is_in_change = style == :changed and pieces.last()?.style == :changed and differing.has(at)
    add(edit pieces, text[end..token.start], if is_in_change { :changed } else { :plain })
    add(edit pieces, text[token.start..token.end()], style)
    end = token.end()
  }

  add(edit pieces, text[end..], :plain)
  pieces
}

pub spec fn joined(pieces: [Piece]) -> [u8] { pieces.flat_map(piece => piece.text.bytes) }

fn add(edit pieces: List<Piece>, text: Str, style: Style) {
  claim joined(pieces) == joined(old pieces) + text.bytes

  if text.is_empty() { return }
  if edit pieces.last() is some(last) and last.style == style {
    last.text.add(text)
  } else {
    pieces.push(Piece { text, style })
  }
}
