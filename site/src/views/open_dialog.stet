// Takes the person's own two logs, as files or as pasted text.
import icons { Icon }
import uploads
import widgets/dialog
import ../comparing/alignment { Run }
import ../intake { Problem, first_threads, problem_with }
import ../reviews
import ../session
import ../study { Logs, Source }

// `file_name` is none for text that's pasted.
data Draft { file_name: Text? = none, text: Text = "", refusal: Problem? = none }

// These outlast the dialog, so that closing it by mistake loses nothing.
var drafts = [Draft {}, Draft {}]
var thread_field = ""

action take_file(run: Run, file: File) {
  queue if running

  text = await read_log(file) catch problem {
    @drafts[Int(run)].refusal = problem
    return
  }

  @drafts[Int(run)] = Draft { file_name: Files.name(file), text }
}

fn read_log(file: File) -> Text {
  if Files.size(file) > intake.most_bytes { fail Problem.too_large }
  text = intake.text_of(await Files.read_bytes(file) else fail Problem.unreadable)
  if problem_with(text) is some(problem) { fail problem }
  text
}

// If both logs come at once, their names may say which is which.
fn take_files(run: Run, files: [File]) {
  if files is [one, other] {
    is_swapped = leaning_to_fail(Files.name(one)) > leaning_to_fail(Files.name(other))
    take_file(:passing, if is_swapped { other } else { one })
    take_file(:failing, if is_swapped { one } else { other })
  } else if files.first() is some(file) {
    take_file(run, file)
  }
}

// The words are counted, since the test's own name may have one in it.
fn leaning_to_fail(file_name: Str) -> Int {
  name = file_name.lower_ascii()
  name.count("fail") - name.count("pass")
}

fn draft_of(kept: Source) -> Draft { Draft { file_name: kept.name, text: kept.text } }

fn source(run: Run) -> Source {
  draft = @drafts[Int(run)]
  Source { name: draft.file_name else "{run.name}.log", text: draft.text }
}

pub fn clear_drafts() { (@drafts, @thread_field) = ([Draft {}, Draft {}], "") }

pub view OpenDialog(on.close) {
  // After a reload, the logs that were kept are offered again, so that one can be replaced.
  task offer_own_logs {
    if @drafts.any(draft => not draft.text.is_empty()) { return }
    logs = session.own_logs else return
    @drafts = [draft_of(logs.passing), draft_of(logs.failing)]
    @thread_field = reviews.all.get(logs.fingerprint())?.settings.format.thread_field else ""
  }

  live is_ready = not take_file.running and @drafts.all(draft => problem_with(draft.text) is none)

  fn submit() {
    if not @is_ready { return }
    session.open(
      Logs { passing: source(:passing), failing: source(:failing) },
      @thread_field.trim(),
    )
    on.close()
  }

  <dialog.Dialog class="open" aria-label="Open logs" on.close={on.close()}>
    <form on.submit={submit()}>
      <hgroup>
        <h2>"Open two logs of the same test"</h2>
        <p>"They're compared in this browser, and kept here. They aren't sent anywhere."</p>
      </hgroup>
      <div class="slots">
        for run in Run.all { <Slot run={run}/> }
      </div>
      <label class="field">
        "Thread field"
        <input value={edit @thread_field} placeholder="Found automatically" spellcheck="false"/>
        <small>
          "Only needed if the wrong threads are found. For actor=till-2, write actor. For the "
          "second pair of square brackets, as in [shop] [exec-1], write [2]."
        </small>
      </label>
      <footer>
        <button type="button" class="ghost" on.click={@drafts.swap(0, 1)}>
          <Icon name={icons.arrow_left_right}/>"Swap"
        </button>
        <button type="button" class="end" on.click={on.close()}>"Cancel"</button>
        <button class="primary" disabled={not @is_ready}>"Compare"</button>
      </footer>
    </form>
  </dialog.Dialog>
}

view Slot(run: Run) {
  live draft = @drafts[Int(run)]

  <uploads.DropZone class="slot {run.name}" on.files={take_files(run, value)}>
    <div class="row">
      <h3>"{run.title} run"</h3>
      <uploads.FileButton
        class="small end"
        aria-label="Choose the {run.name} log"
        on.files={take_files(run, value)}
      >
        "Choose a file"
      </uploads.FileButton>
    </div>
    if @draft.file_name is some(name) {
      <div class="file">
        <Icon name={icons.file_text}/>
        <strong>{name}</strong>
        <span>{@draft.text.lines().size.with_noun("line", "lines")}</span>
        <button
          type="button"
          class="small ghost"
          aria-label="Remove the {run.name} log"
          on.click={@drafts[Int(run)] = Draft {}}
        >
          "Remove"
        </button>
      </div>
    } else {
      <textarea
        aria-label="{run.title} log"
        placeholder="Drop a file here, or paste the log"
        spellcheck="false"
        value={@draft.text}
        on.input={@drafts[Int(run)] = Draft { text: value }}
      ></textarea>
    }
    <Preview draft={@draft}/>
  </uploads.DropZone>
}

view Preview(draft: Draft) {
  problem = draft.refusal else if draft.text.is_empty() { none } else { problem_with(draft.text) }
  threads = first_threads(draft.text, @thread_field.trim())

  <p class="preview" role="status">
    if problem is some(found) {
      <span class="danger">{found.sentence()}</span>
    } else if not threads.is_empty() {
      "Threads: {threads[..min(threads.size, 4)].join(", ")}"
      if threads.size > 4 { " and more" }
    } else if not draft.text.is_empty() {
      <span class="warning">
        "No threads found. A line needs one, as in [main] or thread=main."
      </span>
    }
  </p>
}
