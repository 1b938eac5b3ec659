// Takes the person's own two logs, as files or as pasted text.
import icons { Icon }
import unicode
import uploads
import widgets/dialog
import ../comparing/alignment { Run }
import ../comparing/comparison { Settings }
import ../intake { Glance, Problem, glance_at, problem_with }
import ../reading/bounds { Bounds }
import ../saved_reviews
import ../session
import ../study { Logs, Source }

// `file_name` is none for text that's pasted.
data Draft { file_name: Text? = none, text: Text = "", refusal: Problem? = none }

// These outlast the dialog, so that closing it by mistake loses nothing.
var drafts = [Draft {}, Draft {}]
var thread_field = ""
var typed_bounds = Bounds {}

action take_file(run: Run, file: File) {
  queue if running

  text = await read_log(file) catch problem {
    @drafts[Int(run)].refusal = problem
    return
  }

  @drafts[Int(run)] = Draft { file_name: Files.name(file), text }
}

fn read_log(file: File) -> Text {
  if Files.size(file) > intake.most_bytes { fail Problem.too_large }
  text = intake.text_of(await Files.read_bytes(file) else fail Problem.unreadable)
  if problem_with(text) is some(problem) { fail problem }
  text
}

// If both logs come at once, their names may say which is which.
fn take_files(run: Run, files: [File]) {
  if files is [one, other] {
    is_swapped = leaning_to_fail(Files.name(one)) > leaning_to_fail(Files.name(other))
    take_file(:passing, if is_swapped { other } else { one })
    take_file(:failing, if is_swapped { one } else { other })
  } else if files.first() is some(file) {
    take_file(run, file)
  }
}

// The words are counted, since the test's own name may have one in it.
fn leaning_to_fail(file_name: Str) -> Int {
  name = file_name.lower_ascii()
  name.count("fail") - name.count("pass")
}

fn draft_of(kept: Source) -> Draft { Draft { file_name: kept.name, text: kept.text } }

fn source(run: Run) -> Source {
  draft = @drafts[Int(run)]
  Source { name: draft.file_name else "{run.name}.log", text: draft.text }
}

pub fn clear_drafts() {
  (@drafts, @thread_field, @typed_bounds) = ([Draft {}, Draft {}], "", Bounds {})
}

pub view OpenDialog(on.close) {
  // After a reload, the logs that were kept are offered again, so that one can be replaced.
  task offer_own_logs {
    if @drafts.any(draft => not draft.text.is_empty()) { return }
    logs = session.own_logs else return
    @drafts = [draft_of(logs.passing), draft_of(logs.failing)]
    settings = saved_reviews.all.get(logs.fingerprint())?.settings else Settings {}
    (@thread_field, @typed_bounds) = (settings.format.thread_field, settings.bounds)
  }

  live bounds = Bounds {
    start: unicode.trim(@typed_bounds.start),
    stop: unicode.trim(@typed_bounds.stop),
  }

  live glances = @drafts.map(draft => glance_at(draft.text, @thread_field.trim(), @bounds))
  live are_valid = @drafts.map(draft => problem_with(draft.text) is none)
  live lacking_start = Run.all.filter(run => @are_valid[Int(run)] and @glances[Int(run)] is none)
  live is_ready = not take_file.running and not @are_valid.has(false) and @lacking_start.is_empty()

  fn submit() {
    if not @is_ready { return }
    session.open(
      Logs { passing: source(:passing), failing: source(:failing) },
      @thread_field.trim(),
      @bounds,
    )
    on.close()
  }

  <dialog.Dialog class="open" aria-label="Open logs" on.close={on.close()}>
    <form on.submit={submit()}>
      <hgroup>
        <h2>"Open two logs of the same test"</h2>
        <p>"They're compared in this browser, and kept here. They aren't sent anywhere."</p>
      </hgroup>
      <div class="slots">
        for run in Run.all { <Slot run={run} glance={@glances[Int(run)]}/> }
      </div>
      <div class="fields">
        <label class="field">
          "Thread field"
          <input value={edit @thread_field} placeholder="Found automatically" spellcheck="false"/>
          <small>
            "Only needed if the wrong threads are found. For actor=till-2, write actor. For the "
            "second pair of square brackets, as in [shop] [exec-1], write [2]."
          </small>
        </label>
        <BoundsFields lacking_start={@lacking_start}/>
      </div>
      <footer>
        <button type="button" class="ghost" on.click={@drafts.swap(0, 1)}>
          <Icon name={icons.arrow_left_right}/>"Swap"
        </button>
        <button type="button" class="end" on.click={on.close()}>"Cancel"</button>
        <button class="primary" disabled={not @is_ready}>"Compare"</button>
      </footer>
    </form>
  </dialog.Dialog>
}

view BoundsFields(lacking_start: [Run]) {
  <div class="bounds">
    <label>
      "Start at"
      <input value={edit @typed_bounds.start} placeholder="The top" spellcheck="false"/>
    </label>
    <label>
      "Stop at"
      <input value={edit @typed_bounds.stop} placeholder="The end" spellcheck="false"/>
    </label>
    <small role="status">
      match lacking_start {
        [] => "To compare one test of a suite, give some text from its first line and its last. Capitals count."
        [run] => <span class="danger">"The {run.name} log doesn't have the Start text."</span>
        else => <span class="danger">"Neither log has the Start text."</span>
      }
    </small>
  </div>
}

view Slot(run: Run, glance: Glance?) {
  live draft = @drafts[Int(run)]

  <uploads.DropZone class="slot {run.name}" on.files={take_files(run, value)}>
    <div class="row">
      <h3>"{run.title} run"</h3>
      <uploads.FileButton
        class="small end"
        aria-label="Choose the {run.name} log"
        on.files={take_files(run, value)}
      >
        "Choose a file"
      </uploads.FileButton>
    </div>
    if @draft.file_name is some(name) {
      <div class="file">
        <Icon name={icons.file_text}/>
        <strong>{name}</strong>
        <span>{@draft.text.lines().size.with_noun("line", "lines")}</span>
        <button
          type="button"
          class="small ghost"
          aria-label="Remove the {run.name} log"
          on.click={@drafts[Int(run)] = Draft {}}
        >
          "Remove"
        </button>
      </div>
    } else {
      <textarea
        aria-label="{run.title} log"
        placeholder="Drop a file here, or paste the log"
        spellcheck="false"
        value={@draft.text}
        on.input={@drafts[Int(run)] = Draft { text: value }}
      ></textarea>
    }
    <Preview run={run} draft={@draft} glance={glance}/>
  </uploads.DropZone>
}

view Preview(run: Run, draft: Draft, glance: Glance?) {
  problem = draft.refusal else if draft.text.is_empty() { none } else { problem_with(draft.text) }

  <p class="preview" role="status">
    if problem is some(found) {
      <span class="danger">{found.sentence()}</span>
    } else if not draft.text.is_empty() and glance is some(found) {
      if found.excerpt is some(excerpt) {
        <span>"Excerpt: {(excerpt.to - excerpt.from).with_noun("line", "lines")}"</span>
        if excerpt.lacks_stop {
          <span class="warning">
            "The Stop text wasn't found in the {run.name} log, so this runs to the end."
          </span>
        }
      }
      <Threads names={found.threads}/>
    }
  </p>
}

view Threads(names: [Text]) {
  if names.is_empty() {
    <span class="warning">"No threads found. A line needs one, as in [main] or thread=main."</span>
  } else {
    <span>
      "Threads: {names[..min(names.size, 4)].join(", ")}"
      if names.size > 4 { " and more" }
    </span>
  }
}
