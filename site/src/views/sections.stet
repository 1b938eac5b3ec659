// The page's four sections, one of which is on show.
import widgets/tabs
import ../session
import ./identifiers_tab { IdentifiersTab }
import ./races_tab { RacesTab }
import ./resources_tab { ResourcesTab }
import ./threads_tab { ThreadsTab }

pub table Section | title: Str {
  races           | "Races"
  threads         | "Threads"
  identifiers     | "Identifiers"
  resources       | "Resources"
}

pub var section = Section.races

task start_with_races {
  restart on session.on_show

  @section = :races
}

pub view Sections() {
  <tabs.Tabs
    id="sections"
    class="sections"
    aria-label="Sections"
    items={Section.all}
    selected={@section}
    on.select={@section = value}
  >
    view label(item) { {item.title} }
  </tabs.Tabs>
  if session.is_stale {
    <p class="updating" role="status"><span class="spinner"></span>"Comparing again…"</p>
  }
  <tabs.Panel id="sections" class="panel">
    match @section {
      :races => <RacesTab/>
      :threads => <ThreadsTab/>
      :identifiers => <IdentifiersTab/>
      :resources => <ResourcesTab/>
    }
  </tabs.Panel>
}
