// The list of findings, beside the one that's selected.
import extra/panes { Pane, Panes }
import ../session
import ../window
import ./finding_detail { FindingDetail }
import ./finding_list { FindingList }

const list_width = 340

const layout = [
  Pane { label: "Findings", size: list_width, least: 300, most: 560 },
  Pane { label: "Selected finding", least: 320 },
]

var pane_sizes = List<Int>()

// The timelines are laid out for about the room that they have, and then scaled to fit it exactly.
live timelines_width = if window.is_narrow {
  max(window.width - 24, 280)
} else {
  window.width - (@pane_sizes.first() else list_width) - 42
}

pub view RacesTab() {
  if window.is_narrow {
    <FindingList/>
    <Selected/>
  } else {
    <Panes panes={layout} sizes={edit @pane_sizes}>
      view pane(index) {
        if index == 0 { <FindingList/> } else { <Selected/> }
      }
    </Panes>
  }
}

view Selected() {
  if session.selected is some(finding) {
    <FindingDetail key={finding.id} finding={finding} width={@timelines_width}/>
  }
}
