// One finding in full: what swapped, the lines that show it, and why it ranks where it does.
import icons { Icon }
import ../comparing/alignment { Run }
import ../comparing/citations { Citation, cite }
import ../comparing/crossings { Crossing }
import ../comparing/findings { Finding, Place }
import ../session
import ../showing/lanes { color_of }
import ../showing/scene { Focus }
import ../showing/wording
import ./finding_list { Score }
import ./log_line { LineNumber, LineText, ThreadName }
import ./splits { RewordedNotice }
import ./timelines { Timelines }
import ./verdicts { Note, VerdictButtons }

pub view FindingDetail(finding: Finding, width: Int) {
  var place_index = 0

  // A split may take some of the places away.
  task start_over {
    restart on finding.places.size

    @place_index = 0
  }

  place = finding.places.get(@place_index) else finding.best()

  <article class="detail">
    <header>
      <hgroup>
        <h3>"{wording.headline(place.crossing)} on " <code>{finding.resource.passing}</code></h3>
        <p>
          <Score score={place.score()}/>
          if finding.resource.failing != finding.resource.passing {
            <span>"In the failing run it's " <code>{finding.resource.failing}</code></span>
          }
        </p>
      </hgroup>
      if finding.places.size > 1 {
        <PlaceStepper index={edit @place_index} count={finding.places.size}/>
      }
      <VerdictButtons id={finding.id}/>
    </header>
    <Timelines
      key={@place_index}
      focus={Focus { resource: finding.resource, crossing: place.crossing }}
      width={width}
    />
    <div class="sides">
      for run in Run.all { <Side run={run} crossing={place.crossing}/> }
    </div>
    for visit in [place.crossing.first, place.crossing.second] key visit.step.passing {
      if visit.is_reworded { <RewordedNotice step={visit.step}/> }
    }
    <div class="sides">
      <Clues place={place}/>
      <Note id={finding.id}/>
    </div>
  </article>
}

view PlaceStepper(edit index: Int, count: Int) {
  <div class="stepper">
    <button
      class="icon ghost"
      aria-label="Previous place"
      on.click={@index = (@index - 1).floor_mod(count)}
    >
      <Icon name={icons.chevron_left}/>
    </button>
    <span>"Place {@index + 1} of {count.with_commas()}"</span>
    <button class="icon ghost" aria-label="Next place" on.click={@index = (@index + 1) % count}>
      <Icon name={icons.chevron_right}/>
    </button>
  </div>
}

view Side(run: Run, crossing: Crossing) {
  (earlier, later) = cite(session.current.comparison.alignment, crossing, run)

  <section class="side {run.name}" aria-label="{run.title} run's lines">
    <p class="order">
      <strong>"{run.title}: "</strong>
      <ThreadName run={run} thread={earlier.thread}/>
      " {earlier.access.verb} it, then "
      <ThreadName run={run} thread={later.thread}/>
      " {later.access.verb} it."
    </p>
    <Quote run={run} citation={earlier}/>
    <Quote run={run} citation={later}/>
  </section>
}

view Quote(run: Run, citation: Citation) {
  <div class="quote">
    <span class="party thread-{color_of(session.current.lanes.index(run, citation.thread))}">
      {citation.party.letter}
    </span>
    <LineNumber run={run} number={citation.number}/>
    <LineText text={citation.text} run={run} number={citation.number}/>
  </div>
}

view Clues(place: Place) {
  <section class="clues">
    <h4>"Why it ranks here"</h4>
    <ul>
      for clue in place.clues {
        <li>
          <span class="points" class.against={clue.points <= 0}>
            if clue.points > 0 { "+{clue.points}" } else { "{clue.points}" }
          </span>
          {clue.sentence}
        </li>
      }
    </ul>
  </section>
}
