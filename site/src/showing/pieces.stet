// Cuts a line into pieces to color, so that a reader can see how the page understood it.
import ../reading/line { Format, read_line }

pub type Style = plain | time | thread | identifier | resource | changed
pub data Piece { text: Text, style: Style }

// `other_values` are the numbers in the line's counterpart, if it has one.
pub fn pieces_of(text: Str, format: Format, other_values: [Text] = []) -> List<Piece> {
  line = read_line(text, format)
  var pieces = List<Piece>(), end = 0, values_seen = 0
  for at, token in line.tokens {
    var style: Style = match token.kind {
      :time => :time
      :thread => :thread
      :identifier => :identifier
      else => :plain
    }

    if token.kind == :number {
      if other_values.get(values_seen) is some(other) and other != token.text { style = :changed }
      values_seen += 1
    }

    if line.touches.any(touch => touch.from <= at < touch.to) { style = :resource }
    add(edit pieces, text[end..token.start], :plain)
    add(edit pieces, token.text, style)
    end = token.end()
  }

  add(edit pieces, text[end..], :plain)
  pieces
}

fn add(edit pieces: List<Piece>, text: Str, style: Style) {
  if text.is_empty() { return }
  if edit pieces.last() is some(last) and last.style == style {
    last.text.add(text)
  } else {
    pieces.push(Piece { text, style })
  }
}
