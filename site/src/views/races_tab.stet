// The list of findings, beside the one that's selected.
import extra/panes { Pane, Panes }
import ../session
import ../triage
import ../window
import ./finding_detail { FindingDetail }
import ./finding_list { FindingList }
import ./timelines { Timelines }

const list_width = 340

const layout = [
  Pane { label: "Findings", size: list_width, least: 300, most: 560 },
  Pane { label: "Selected finding", least: 320 },
]

var pane_sizes = List<Int>()

// The timelines are laid out for about the room that they have, and then scaled to fit it exactly.
live timelines_width = if window.is_narrow {
  max(window.width - 24, 280)
} else {
  window.width - (@pane_sizes.first() else list_width) - 42
}

pub view RacesTab() {
  if window.is_narrow {
    <FindingList/>
    <Selected/>
  } else {
    <Panes panes={layout} sizes={edit @pane_sizes}>
      view pane(index) {
        if index == 0 { <FindingList/> } else { <Selected/> }
      }
    </Panes>
  }
}

view Selected() {
  if triage.selected is some(finding) {
    <FindingDetail key={finding.id} finding={finding} width={@timelines_width}/>
  } else {
    <article class="nothing">
      <hgroup>
        if triage.shows_dismissed {
          <h3>"Nothing is dismissed"</h3>
          <p>"What you dismiss as noise waits here, in case you change your mind."</p>
        } else if not triage.dismissed.is_empty() {
          <h3>"You've dismissed every finding"</h3>
          <p>"Any of them can be restored from the Dismissed list."</p>
        } else {
          <h3>"No races found"</h3>
          <p>
            "No two threads touched a known resource in opposite orders. If one is missing from the Resources tab, you can add it there."
          </p>
        }
      </hgroup>
      <Timelines key={session.current.fingerprint} focus={none} width={@timelines_width}/>
    </article>
  }
}
