// The ranked list of findings.
import ../comparing/clues { likelihood }
import ../comparing/findings { Finding }
import ../session
import ../showing/wording

pub view FindingList() {
  <section class="findings" aria-label="Findings">
    <ol id="findings">
      for rank, finding in session.current.comparison.findings row_height 84 {
        <FindingRow rank={rank + 1} finding={finding}/>
      }
    </ol>
  </section>
}

view FindingRow(rank: Int, finding: Finding) {
  <li class="finding">
    <button
      class="plain"
      aria-label="Finding {rank}, {finding.resource.passing}"
      aria-current={session.selected?.id == finding.id}
      on.click={session.select(finding.id)}
    >
      <span class="rank">"{rank}"</span>
      <span class="name">{finding.resource.passing}</span>
      <span class="what">
        {wording.headline(finding.best().crossing)}
        if finding.places.size > 1 { ", in {finding.places.size.with_commas()} places" }
      </span>
      <Score score={finding.score()}/>
    </button>
  </li>
}

pub view Score(score: Int) {
  <span class="score score-{likelihood(score).name}" style.--share="{score}%">
    "{likelihood(score).label} · {score}"
  </span>
}
