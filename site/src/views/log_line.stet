// One line of an original log, and the dialog that shows it among its neighbors.
import extra/code_view
import widgets/dialog
import ../comparing/alignment { Run }
import ../session
import ../showing/differences { differing_tokens }
import ../showing/lanes { color_of }
import ../showing/pieces { pieces_of }

data Opened { run: Run, number: Int }

var opened: Opened? = none

pub fn open_source(run: Run, number: Int) { @opened = Opened { run, number } }

pub view LineNumber(run: Run, number: Int) {
  <button
    class="link line-number"
    aria-label="{run.title} line {number}"
    on.click={open_source(run, number)}
  >
    "{number}"
  </button>
}

// `number` says which line the text is from, and only decides its colors. A line that isn't shown
// beside its counterpart stands alone, and has no differences to highlight.
pub view LineText(text: Str, run: Run, number: Int, is_alone: Bool = false) {
  study = session.current
  alignment = study.comparison.alignment
  at = alignment.log(run).index_of(number) else return
  event = alignment.event(run, at)
  format = study.settings.format
  pieces = if is_alone {
    pieces_of(text, format)
  } else if alignment.is_aligned(run, at) {
    pieces_of(text, format, other_values: alignment.counterpart(run, at)?.values else [])
  } else {
    pieces_of(text, format, differing: differing_tokens(alignment, format, run, at))
  }

  <code class="line-text thread-{color_of(study.lanes.index(run, event.thread))}">
    for i, piece in pieces key i {
      <span class="piece-{piece.style.name}">{piece.text}</span>
    }
  </code>
}

pub view ThreadName(run: Run, thread: Str) {
  <span class="thread-name thread-{color_of(session.current.lanes.index(run, thread))}">
    {thread}
  </span>
}

pub view SourceDialog() {
  if @opened is some(opened) { <Source run={opened.run} number={opened.number}/> }
}

view Source(run: Run, number: Int) {
  task scroll_to_line {
    await next_draw()
    Window.scroll_to_row("source", "{number}", -180.0)
  }

  <dialog.Dialog class="source" aria-label="Original log" on.close={@opened = none}>
    <header class="row">
      <h2>"{run.title} log, line {number}"</h2>
      <button class="end" on.click={@opened = none}>"Close"</button>
    </header>
    <code_view.Code
      id="source"
      text={session.current.comparison.alignment.log(run).text}
      title={session.current.name(run)}
      language="text"
      marked={(number, number)}
    />
  </dialog.Dialog>
}
