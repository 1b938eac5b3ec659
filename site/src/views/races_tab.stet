// The list of findings, beside the one that's selected.
import extra/panes { Pane, Panes }
import ../session
import ../window
import ./finding_detail { FindingDetail }
import ./finding_list { FindingList }

const layout = [
  Pane { label: "Findings", size: 340, least: 300, most: 560 },
  Pane { label: "Selected finding", least: 320 },
]

pub view RacesTab() {
  if window.is_narrow {
    <FindingList/>
    <Selected/>
  } else {
    <Panes panes={layout}>
      view pane(index) {
        if index == 0 { <FindingList/> } else { <Selected/> }
      }
    </Panes>
  }
}

view Selected() {
  if session.selected is some(finding) { <FindingDetail key={finding.id} finding={finding}/> }
}
