// Shows the short list as it will be exported.
import browser
import icons { Icon }
import extra/code_view
import widgets/dialog
import ../report { report }
import ../judging/judgments { most_unmarked }
import ../session
import ../triage

const file_name = "suspected-races.md"

pub view ExportDialog(on.close) {
  live text = report(session.current, triage.judgments)

  <dialog.Dialog class="export" aria-label="Short list" on.close={on.close()}>
    <hgroup>
      <h2>"Short list"</h2>
      <p>
        if triage.exported.is_empty() {
          "There are no findings, so this has only the warnings."
        } else if triage.suspects.is_empty() {
          "You haven't marked any suspects, so this has the top findings that you haven't "
          "dismissed, up to {most_unmarked}."
        } else {
          "This has the {triage.suspects.size.with_noun("suspect", "suspects")} that you marked."
        }
      </p>
    </hgroup>
    <code_view.Code text={@text} title={file_name} line_numbers={false} wrap={true}/>
    <footer class="row">
      <button class="end" on.click={on.close()}>"Close"</button>
      <button class="primary" autofocus on.click={Files.download(File([@text], file_name))}>
        <Icon name={icons.download}/>"Download"
      </button>
    </footer>
  </dialog.Dialog>
}
