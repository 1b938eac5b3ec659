// The page's frame. The rules are in reading/ and comparing/, and the rest of the views in views/.
import icons { Icon }
import widgets/menus
import widgets/tabs
import widgets/toasts
import widgets/tooltips
import ./examples { Example }
import ./session
import ./triage
import ./views/export_dialog { ExportDialog }
import ./views/identifiers_tab { IdentifiersTab }
import ./views/log_line { SourceDialog }
import ./views/open_dialog { OpenDialog }
import ./views/races_tab { RacesTab }
import ./views/resources_tab { ResourcesTab }
import ./views/summary { Summary }
import ./views/threads_tab { ThreadsTab }

view Page() {
  var is_opening = false
  var is_exporting = false

  <div class="app">
    <header class="top">
      <h1><Logo/>"The Run That Failed"</h1>
      <ExampleMenu/>
      <button
        disabled={session.is_stale or triage.exported.is_empty()}
        on.click={@is_exporting = true}
      >
        <Icon name={icons.download}/>"Export short list ({triage.exported.size})"
      </button>
      <button class="primary" on.click={@is_opening = true}>
        <Icon name={icons.folder_open}/>"Open your logs"
      </button>
    </header>
    <main aria-busy={session.is_stale and not session.has_failed}>
      if session.has_failed {
        <p class="waiting" role="alert">
          "Something went wrong, and these logs couldn't be compared."
        </p>
      } else if session.is_opening {
        <p class="waiting" role="status"><span class="spinner"></span>"Comparing the logs…"</p>
      } else {
        <Summary/>
        <Sections key={session.current.fingerprint}/>
      }
    </main>
    if @is_opening { <OpenDialog on.close={@is_opening = false}/> }
    if @is_exporting { <ExportDialog on.close={@is_exporting = false}/> }
    <SourceDialog/>
    <toasts.ToastList/>
    <tooltips.Tooltips delay={80ms} popup_class="tip"/>
  </div>
}

table Section | title: Str {
  races       | "Races"
  threads     | "Threads"
  identifiers | "Identifiers"
  resources   | "Resources"
}

view Sections() {
  var section = Section.races

  <tabs.Tabs
    id="sections"
    class="sections"
    aria-label="Sections"
    items={Section.all}
    selected={@section}
    on.select={@section = value}
  >
    view label(item) { {item.title} }
  </tabs.Tabs>
  <tabs.Panel id="sections" class="panel">
    match @section {
      :races => <RacesTab/>
      :threads => <ThreadsTab/>
      :identifiers => <IdentifiersTab/>
      :resources => <ResourcesTab/>
    }
  </tabs.Panel>
}

view Logo() {
  <svg class="logo" viewBox="0 0 24 24" aria-hidden="true">
    <path class="passing" d="M5 4C5 13 19 11 19 20"/>
    <path class="failing" d="M19 4C19 13 5 11 5 20"/>
  </svg>
}

view ExampleMenu() {
  <menus.Menu class="ghost">
    view label() { "Examples" <Icon name={icons.chevron_down}/> }
    for example in Example.all {
      <menus.RadioItem
        checked={session.example == example}
        on.click={session.show_example(example)}
      >
        "{example.title} ({example.format})"
      </menus.RadioItem>
    }
    if session.own_logs is some(logs) {
      <hr/>
      <menus.RadioItem checked={session.example is none} on.click={session.show_own_logs()}>
        "Your logs ({logs.failing.name})"
      </menus.RadioItem>
    }
  </menus.Menu>
}
