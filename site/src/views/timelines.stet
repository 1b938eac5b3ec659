// Draws the facing timelines.
import ../comparing/alignment { Run }
import ../comparing/citations { Party }
import ../session
import ../showing/scene { Dot, Focus, Gap, Mark, Scene, Strand, Track, columns_in, leading_run }
import ./log_line { LineNumber, open_source }

pub view Timelines(focus: Focus?, width: Int) {
  var panned_to: Int? = none
  live scene = Scene(session.current, focus, @panned_to, width)

  <figure class="timelines">
    <svg
      viewBox="0 0 {@scene.width} {@scene.height}"
      role="img"
      aria-label="Timelines of both runs"
    >
      for run in Run.all { <Backdrop scene={@scene} run={run}/> }
      for i, track in @scene.tracks key i { <TrackLine scene={@scene} track={track}/> }
      for i, gap in @scene.gaps key i { <GapMark scene={@scene} gap={gap}/> }
      for i, strand in @scene.strands key i { <StrandLine scene={@scene} strand={strand}/> }
    </svg>
    <figcaption>
      <Legend has_focus={focus is not none}/>
      <Panner panned_to={edit @panned_to} focus={focus} columns={columns_in(width)}/>
    </figcaption>
  </figure>
}

view Backdrop(scene: Scene, run: Run) {
  top = if run == :passing { 0 } else { scene.height - scene.run_height }

  <g class="backdrop {run.name}">
    <rect y={top} width={scene.width} height={scene.run_height} rx="8"/>
    <text x="12" y={if run == :passing { 19 } else { scene.height - 11 }}>
      "{run.title} run"
    </text>
    if run == :passing {
      <text class="direction" x={scene.width - 12} y="19">"later lines →"</text>
    }
  </g>
}

view TrackLine(scene: Scene, track: Track) {
  // Threads' names tend to differ at the end, so a long one loses its start.
  room = (scene.left - 16) / 7
  name = if track.name.size > room { "…{track.name.last_bytes(room - 1)}" } else { track.name }

  <g class="track thread-{track.color}">
    <text x="12" y={track.y + 4} data-tip={track.name}>{name}</text>
    <line x1={scene.left} x2={scene.width - 12} y1={track.y} y2={track.y}/>
  </g>
}

view GapMark(scene: Scene, gap: Gap) {
  top = if gap.run == :passing { 0 } else { scene.height - scene.run_height }

  <g class="gap">
    <rect x={gap.x - 4} y={top} width="8" height={scene.run_height}/>
    <text x={gap.x + 10} y={if gap.run == :passing { 18 } else { scene.height - 11 }}>
      "{gap.skipped.with_noun("line", "lines")} left out"
    </text>
  </g>
}

view StrandLine(scene: Scene, strand: Strand) {
  <g
    class="strand thread-{strand.color}"
    class.crossed={strand.party is not none}
    class.dashed={strand.is_reworded}
  >
    if strand.dots is [from, to] { <path class="link" d={scene.path(from, to)}/> }
    for dot in strand.dots key dot.run { <EventDot dot={dot} party={strand.party}/> }
  </g>
}

view EventDot(dot: Dot, party: Party?) {
  alignment = session.current.comparison.alignment
  event = alignment.log(dot.run).events.get(dot.at) else return
  number = alignment.log(dot.run).number_of(dot.at)

  <g
    class="dot dot-{dot.run.name} mark-{dot.mark.name}"
    transform="translate({dot.x} {dot.y})"
    role="presentation"
    data-line={number}
    data-tip="{number}: {event.text.first_chars(240)}"
    on.click={open_source(dot.run, number)}
  >
    <rect class="reach" x="-8" y="-10" width="16" height="20"/>
    if party is some(named) {
      <circle class="badge-disc" r="10"/>
      <text y="4">{named.letter}</text>
    } else {
      <Symbol mark={dot.mark}/>
    }
  </g>
}

view Symbol(mark: Mark) {
  match mark {
    :plain => <circle class="solid" r="3.5"/>
    :unmatched => <circle class="hollow" r="4"/>
    :reworded => <path class="hollow" d="M0 -5.5L5.5 4H-5.5Z"/>
    :on_resource => <path class="solid" d="M0 -7L7 0L0 7L-7 0Z"/>
    :error => <path class="cross" d="M-5 -5L5 5M5 -5L-5 5"/>
  }
}

view Legend(has_focus: Bool) {
  <ul class="legend">
    <Key mark={:plain} label="in both runs"/>
    if has_focus { <Key mark={:on_resource} label="on this resource"/> }
    <Key mark={:reworded} label="reworded, joined by dashes"/>
    <Key mark={:unmatched} label="in one run only"/>
    if session.current.comparison.first_error is some(at) {
      <Key mark={:error} label="first new error, at line">
        <LineNumber
          run={:failing}
          number={session.current.comparison.alignment.failing.number_of(at)}
        />
      </Key>
    }
  </ul>
}

view Key(mark: Mark, label: Str, children: view()) {
  <li>
    <svg class="thread-0" viewBox="-8 -8 16 16" aria-hidden="true"><Symbol mark={mark}/></svg>
    {label}
    children()
  </li>
}

// Moves along logs that are too long to fit.
view Panner(edit panned_to: Int?, focus: Focus?, columns: Int) {
  alignment = session.current.comparison.alignment
  leader = leading_run(alignment)
  size = alignment.log(leader).events.size

  if size <= columns { return }

  position = @panned_to else focus?.crossing.second.step.at(leader) else 0

  <div class="panner">
    <input
      type="range"
      aria-label="Position in the logs"
      min="1"
      max={size}
      value={position + 1}
      on.input={@panned_to = (value - 1).clamp(0, size - 1)}
    />
    if focus is not none {
      <button class="small ghost" disabled={@panned_to is none} on.click={@panned_to = none}>
        "Back to the race"
      </button>
    }
  </div>
}
