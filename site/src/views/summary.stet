// Says which logs are open, and how much of their difference was only noise.
import ../session
import ../showing/cautions { cautions }
import ../showing/wording

pub view Summary() {
  live study = session.current
  live funnel = @study.funnel

  <section class="summary" aria-label="Summary">
    <hgroup>
      if session.example is some(example) {
        <h2>{example.title} <span class="badge">"Example"</span></h2>
        <p>"{example.story} What happened in another order that time?"</p>
      } else {
        <h2>"{@study.passing_name} and {@study.failing_name}"</h2>
        <p>
          "{@study.comparison.alignment.passing.events.size.with_noun("line", "lines")} that passed, "
          "and {@study.comparison.alignment.failing.events.size.with_commas()} that failed."
        </p>
      }
    </hgroup>
    <dl class="funnel">
      <Stage count={@funnel.as_written} of={@funnel.lines} label="lines differ as written"/>
      <Stage count={@funnel.times_masked} of={@funnel.lines} label="with times masked"/>
      <Stage count={@funnel.paired} of={@funnel.lines} label="with identifiers paired"/>
      <Stage count={@funnel.untangled} of={@funnel.lines} label="with threads untangled"/>
    </dl>
    if not @study.settings.bounds.is_empty() {
      <p class="excerpts">
        <span>{wording.excerpts_compared(@study.comparison.alignment)}</span>
        for (field, text) in wording.given_texts(@study.settings.bounds) key field {
          <span>"{field} " <code>{text}</code></span>
        }
      </p>
    }
    for caution in cautions(@study) { <p class="alert warning">{caution}</p> }
  </section>
}

view Stage(count: Int, of: Int, label: Str) {
  <div class="stage" style.--share="{100 * count / max(of, 1)}%">
    <dt>{label}</dt>
    <dd>{count.with_commas()}</dd>
  </div>
}
