// Says which logs are open, and how much of their difference was only noise.
import ../session

pub view Summary() {
  live study = session.current
  live funnel = @study.funnel

  <section class="summary" aria-label="Summary">
    <hgroup>
      <h2>{session.example.title}</h2>
      <p>"{session.example.story} This is an example."</p>
    </hgroup>
    <dl class="funnel">
      <Stage count={@funnel.as_written} of={@funnel.lines} label="lines differ as written"/>
      <Stage count={@funnel.times_masked} of={@funnel.lines} label="with times masked"/>
      <Stage count={@funnel.paired} of={@funnel.lines} label="with identifiers paired"/>
      <Stage count={@funnel.untangled} of={@funnel.lines} label="with threads untangled"/>
    </dl>
  </section>
}

view Stage(count: Int, of: Int, label: Str) {
  <div class="stage" style.--share="{100 * count / max(of, 1)}%">
    <dt>{label}</dt>
    <dd>{count.with_commas()}</dd>
  </div>
}
