// The page's frame. The rules are in reading/ and comparing/, and the rest of the views in views/.
import icons { Icon }
import widgets/dialog
import widgets/menus
import widgets/shortcuts
import widgets/toasts
import widgets/tooltips
import ./commands
import ./examples { Example }
import ./session
import ./triage
import ./views/export_dialog { ExportDialog }
import ./views/help { HelpDialog }
import ./views/log_line { SourceDialog }
import ./views/open_dialog { OpenDialog, clear_drafts }
import ./views/sections { Sections }
import ./views/summary { Summary }
import ./window

view Page() {
  var listener = shortcuts.Listener()

  <div
    class="app"
    on.keydown={if @listener.press(event, commands.available) is some(id) { commands.run(id) }}
  >
    <TopBar/>
    <main aria-busy={session.is_stale and not session.has_failed}>
      if session.has_failed {
        <p class="waiting" role="alert">
          "Something went wrong, and these logs couldn't be compared."
        </p>
      } else if session.is_opening {
        <p class="waiting" role="status"><span class="spinner"></span>"Comparing the logs…"</p>
      } else {
        <Summary/>
        <Sections/>
      }
    </main>
    match commands.dialog {
      :open => <OpenDialog on.close={commands.close_dialog()}/>
      :export => <ExportDialog on.close={commands.close_dialog()}/>
      :help => <HelpDialog on.close={commands.close_dialog()}/>
      :closed => {}
    }
    <SourceDialog/>
    <dialog.ConfirmDialog/>
    <toasts.ToastList/>
    <tooltips.Tooltips delay={80ms} popup_class="tip"/>
  </div>
}

view TopBar() {
  <header class="top">
    <h1><Logo/>"The Run That Failed"</h1>
    <button
      class="ghost icon"
      aria-label="How it works"
      data-tip="How it works"
      on.click={commands.run(:help)}
    >
      <Icon name={icons.circle_help}/>
    </button>
    <ExampleMenu/>
    <button disabled={not commands.can_export} on.click={commands.run(:export)}>
      <Icon name={icons.download}/>
      if window.is_narrow { "Export" } else { "Export short list ({triage.exported.size})" }
    </button>
    <button class="primary" on.click={commands.run(:open)}>
      <Icon name={icons.folder_open}/>"Open your logs"
    </button>
  </header>
}

view Logo() {
  <svg class="logo" viewBox="0 0 24 24" aria-hidden="true">
    <path class="passing" d="M5 4C5 13 19 11 19 20"/>
    <path class="failing" d="M19 4C19 13 5 11 5 20"/>
  </svg>
}

action ask_to_forget() {
  skip if running

  detail = "This removes them from this browser, with your verdicts and notes on any logs but the examples."
  if await dialog.confirm(
    "Forget your logs?",
    detail: detail,
    accept: "Forget",
    is_destructive: true,
  ) {
    clear_drafts()
    session.forget_own_logs()
  }
}

view ExampleMenu() {
  <menus.Menu class="ghost">
    view label() { "Examples" <Icon name={icons.chevron_down}/> }
    for example in Example.all {
      <menus.RadioItem
        checked={session.example == example}
        on.click={session.show_example(example)}
      >
        "{example.title} ({example.format})"
      </menus.RadioItem>
    }
    if session.own_logs is some(logs) {
      <hr/>
      <menus.RadioItem checked={session.example is none} on.click={session.show_own_logs()}>
        "Your logs ({logs.failing.name})"
      </menus.RadioItem>
      <menus.MenuItem on.click={ask_to_forget()}>"Forget your logs"</menus.MenuItem>
    }
  </menus.Menu>
}
