// Finds the words in which a reworded step's two lines differ.
import diff
import ../comparing/alignment { Alignment, Run }
import ../reading/line { Format, read_line }

// The tokens from `from` up to `to`, which are compared as one by `spelling`.
data Word { spelling: Text, from: Int, to: Int }

// The indexes of the line's tokens that its counterpart lacks. There are none unless it's reworded.
pub fn differing_tokens(alignment: Alignment, format: Format, run: Run, at: Int) -> List<Int> {
  step = alignment.step_of(run, at) else return []
  if not alignment.is_reworded(step) { return [] }
  passing = words_of(alignment, format, :passing, step.passing)
  failing = words_of(alignment, format, :failing, step.failing)
  var tokens = List<Int>()
  for change in diff.items(passing.map(it => it.spelling), failing.map(it => it.spelling)) {
    word = match (change, run) {
      (:removed(index), :passing) => passing[index]
      (:added(index), :failing) => failing[index]
      else => continue
    }

    for token in word.from..word.to { tokens.push(token) }
  }

  tokens
}

// A resource's name is one word, so that the ".json" of one path isn't taken for another's.
fn words_of(alignment: Alignment, format: Format, run: Run, event: Int) -> List<Word> {
  line = read_line(alignment.event(run, event).text, format)
  var words = List<Word>()
  for at, token in line.tokens {
    spelling: Text = match token.kind {
      :time | :stamp => "<time>"
      :thread => "<thread>"
      :identifier => alignment.failing_name(run, line.identifier_at(at)) else token.text
      :word | :symbol | :number => token.text
    }

    if line.touches.any(touch => touch.from < at < touch.to) and edit words.last() is some(last) {
      last.spelling.add(" {spelling}")
      last.to = at + 1
    } else {
      words.push(Word { spelling, from: at, to: at + 1 })
    }
  }

  words
}
