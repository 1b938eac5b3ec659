// The controls with which a person splits a reworded step that was a wrong guess, and undoes that.
import icons { Icon }
import widgets/toasts
import ../comparing/alignment { Run, Step }
import ../session
import ./log_line { LineNumber, LineText }

fn split(step: Step) {
  session.change_settings(it => {
    if not it.splits.has(step) { it.splits.push(step) }
  })
}

fn undo(step: Step) {
  session.change_settings(it => it.splits.retain(other => other != step))
}

fn lines_of(step: Step) -> Text {
  "passing line {step.passing + 1} and failing line {step.failing + 1}"
}

pub view SplitButton(step: Step, on.split) {
  <button
    class="small"
    aria-label="Split {lines_of(step)}"
    on.click={
      split(step)
      on.split()
    }
  >
    <Icon name={icons.unlink}/>"Split"
  </button>
}

// The finding may go with its match, and so can't offer to undo the split.
pub view RewordedNotice(step: Step) {
  <p class="notice">
    <span>
      <strong>"Reworded: "</strong>
      "{lines_of(step)} were matched as one step, which is a guess."
    </span>
    <SplitButton
      step={step}
      on.split={toasts.show("Split. You can undo that on the Threads tab.")}
    />
  </p>
}

// Every thread's splits are listed, since a correction may leave a split's lines in two lanes.
pub view SplitList() {
  live splits = session.current.settings.splits

  if not @splits.is_empty() {
    <section class="splits" aria-label="Your splits">
      <h3>"Your splits"</h3>
      <ul>
        for step in @splits key lines_of(step) {
          <li class="split">
            for run in Run.all { <SplitLine run={run} at={step.at(run)}/> }
            <button
              class="small"
              aria-label="Undo the split of {lines_of(step)}"
              on.click={undo(step)}
            >
              <Icon name={icons.undo_2}/>"Undo"
            </button>
          </li>
        }
      </ul>
    </section>
  }
}

view SplitLine(run: Run, at: Int) {
  event = session.current.comparison.alignment.log(run).events.get(at) else return

  <div class="split-line {run.name}">
    <LineNumber run={run} number={at + 1}/>
    <LineText text={event.text} run={run} number={at + 1} is_alone={true}/>
  </div>
}
