// The ranked list of findings.
import icons { Icon }
import ../comparing/clues { likelihood }
import ../comparing/findings { Finding }
import ../session
import ../showing/wording
import ../triage

pub view FindingList() {
  live findings = session.current.comparison.findings

  <section class="findings" aria-label="Findings">
    <div class="segmented">
      <button aria-pressed={not triage.shows_dismissed} on.click={triage.show_dismissed(false)}>
        "Ranked ({(@findings.size - triage.dismissed.size).with_commas()})"
      </button>
      <button aria-pressed={triage.shows_dismissed} on.click={triage.show_dismissed(true)}>
        "Dismissed ({triage.dismissed.size.with_commas()})"
      </button>
    </div>
    <ol id="findings">
      for at in triage.listed row_height 84 {
        if @findings.get(at) is some(finding) { <FindingRow rank={at + 1} finding={finding}/> }
      }
    </ol>
  </section>
}

view FindingRow(rank: Int, finding: Finding) {
  <li class="finding">
    <button
      class="plain"
      aria-label="Finding {rank}, {finding.resource.passing}"
      aria-current={triage.selected?.id == finding.id}
      on.click={triage.select(finding.id)}
    >
      <span class="rank">"{rank}"</span>
      <span class="name">{finding.resource.passing}</span>
      <span class="what">
        {wording.headline(finding.best().crossing)}
        if finding.places.size > 1 { ", in {finding.places.size.with_commas()} places" }
      </span>
      <span class="standing">
        <Score score={finding.score()}/>
        if finding.places.any(place => place.crossing.is_reworded()) {
          <span class="badge warning">"Reworded"</span>
        }
        if triage.judgments.verdict(finding.id) == :suspect {
          <span class="badge danger"><Icon name={icons.flag}/>"Suspected"</span>
        }
      </span>
    </button>
  </li>
}

pub view Score(score: Int) {
  <span class="score score-{likelihood(score).name}" style.--share="{score}%">
    "{likelihood(score).label} · {score}"
  </span>
}
