// Explains the page, and lists its keys.
import widgets/dialog
import widgets/shortcuts
import ../commands

pub view HelpDialog(on.close) {
  <dialog.Dialog class="help" aria-label="How it works" on.close={on.close()}>
    <header class="row">
      <h2>"How it works"</h2>
      <button class="end" on.click={on.close()}>"Close"</button>
    </header>
    <p>
      "When a test fails only now and then, two of its threads may be racing. Give this page the log "
      "of a run that passed and of one that failed."
    </p>
    <ol>
      <li><strong>"Times are masked, "</strong> "since no two runs share them."</li>
      <li>
        <strong>"Identifiers are paired. "</strong>
        "Each order number, temporary folder or worker stands for just one in the other run."
      </li>
      <li>
        <strong>"Threads are untangled, "</strong>
        "and each is aligned with the one that did the same work. A line that's left over is matched "
        "with one that's worded differently, if both name the same resource."
      </li>
      <li>
        <strong>"Crossings are ranked. "</strong>
        "Many strands cross on the timelines. That's a finding only if both lines touch the same "
        "resource."
      </li>
    </ol>
    <p>
      "A finding is a lead, and not a proof. The page takes the order of the lines for the order of "
      "the events, and can't see what wasn't logged."
    </p>
    <h3>"Keys"</h3>
    <shortcuts.Sheet commands={commands.all}/>
  </dialog.Dialog>
}
