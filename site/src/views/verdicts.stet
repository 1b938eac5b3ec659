// The controls with which a person judges a finding.
import icons { Icon }
import ../triage

pub view VerdictButtons(id: Str) {
  verdict = triage.judgments.verdict(id)

  <div class="verdicts">
    if verdict == :dismissed {
      <button
        id="verdict"
        on.click={
          triage.restore(id)
          keep_focus()
        }
      >
        <Icon name={icons.undo_2}/>"Restore"
      </button>
    } else {
      <button
        class="suspect"
        aria-pressed={verdict == :suspect}
        on.click={triage.toggle_suspect(id)}
      >
        <Icon name={icons.flag}/>"Suspect"
      </button>
      <button
        id="verdict"
        on.click={
          triage.dismiss(id)
          keep_focus()
        }
      >
        <Icon name={icons.eye_off}/>"Dismiss"
      </button>
    }
  </div>
}

// The next finding's button replaces the one that was pressed, and so takes over its focus.
fn keep_focus() {
  if triage.selected is not none { Window.focus("verdict") }
}

pub view Note(id: Str) {
  <label class="note">
    "Note for the short list"
    <textarea
      placeholder="What would keep these two in order?"
      value={triage.judgments.note(id)}
      on.input={triage.set_note(id, value)}
    ></textarea>
  </label>
}
