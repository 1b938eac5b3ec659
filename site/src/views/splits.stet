// The controls with which a person splits a reworded step that was a wrong guess, and undoes that.
import icons { Icon }
import widgets/toasts
import ../comparing/alignment { Run, Step }
import ../comparing/split { Split }
import ../session
import ./log_line { LineNumber, LineText }

fn add(split: Split) {
  session.change_settings(it => {
    if not it.splits.has(split) { it.splits.push(split) }
  })
}

fn undo(split: Split) {
  session.change_settings(it => it.splits.retain(other => other != split))
}

fn lines_of(split: Split) -> Text {
  "passing line {split.number(:passing)} and failing line {split.number(:failing)}"
}

pub view SplitButton(split: Split, on.split) {
  <button
    class="small"
    aria-label="Split {lines_of(split)}"
    on.click={
      add(split)
      on.split()
    }
  >
    <Icon name={icons.unlink}/>"Split"
  </button>
}

// The finding may go with its match, and so can't offer to undo the split.
pub view RewordedNotice(step: Step) {
  split = Split.of(session.current.comparison.alignment, step)

  <p class="notice">
    <span>
      <strong>"Reworded: "</strong>
      "{lines_of(split)} were matched as one step, which is a guess."
    </span>
    <SplitButton
      split={split}
      on.split={toasts.show("Split. You can undo that on the Threads tab.")}
    />
  </p>
}

// Every thread's splits are listed, since a correction may leave a split's lines in two lanes.
// Those with a line outside the excerpts aren't.
pub view SplitList() {
  live splits = session.current.settings.splits.filter(split => {
    split.step_in(session.current.comparison.alignment) is not none
  })

  if not @splits.is_empty() {
    <section class="splits" aria-label="Your splits">
      <h3>"Your splits"</h3>
      <ul>
        for split in @splits key lines_of(split) {
          <li class="split">
            for run in Run.all { <SplitLine run={run} number={split.number(run)}/> }
            <button
              class="small"
              aria-label="Undo the split of {lines_of(split)}"
              on.click={undo(split)}
            >
              <Icon name={icons.undo_2}/>"Undo"
            </button>
          </li>
        }
      </ul>
    </section>
  }
}

view SplitLine(run: Run, number: Int) {
  alignment = session.current.comparison.alignment
  event = alignment.event(run, alignment.log(run).index_of(number) else return)

  <div class="split-line {run.name}">
    <LineNumber run={run} number={number}/>
    <LineText text={event.text} run={run} number={number} is_alone={true}/>
  </div>
}
