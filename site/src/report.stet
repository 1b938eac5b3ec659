// Writes the short list as Markdown, to paste into a bug report.
import ./comparing/alignment { Run }
import ./comparing/citations { cite }
import ./comparing/clues { likelihood }
import ./comparing/crossings { Crossing }
import ./comparing/findings { Finding, Place }
import ./review { Review, short_list }
import ./showing/cautions { cautions }
import ./showing/wording
import ./study { Study }

const most_other_places = 5

pub fn report(study: Study, review: Review) -> Text {
  findings = study.comparison.findings[..]
  chosen = short_list(findings, review)
  var paragraphs: List<Text> = [
    "# Suspected races",
    "{chosen.size} of {findings.size.with_noun("finding", "findings")}, from comparing the passing "
      + "log `{study.passing_name}` with the failing log `{study.failing_name}`.",
  ]
  paragraphs.append(cautions(study))
  for at in chosen {
    paragraphs.append(entry(study, at + 1, findings[at], review.note(findings[at].id)))
  }

  paragraphs.join("\n\n") + "\n"
}

fn entry(study: Study, rank: Int, finding: Finding, note: Str) -> List<Text> {
  place = finding.best()
  reasons = place.clues.map(clue => clue.sentence).join(" ")
  var paragraphs: List<Text> = [
    "## {rank}. {wording.headline(place.crossing)} on `{finding.resource.passing}`",
    "**{likelihood(place.score()).label} ({place.score()}).** {reasons}",
  ]
  if not note.is_blank() {
    paragraphs.push(note.trim().lines().map(line => "> {line}").join("\n"))
  }

  for run in Run.all { paragraphs.push(side(study, place.crossing, run)) }
  if finding.places.size > 1 { paragraphs.push(other_places(study, finding.places[1..])) }
  paragraphs
}

// The lines are indented and not fenced, so that nothing in a log can end the block.
fn side(study: Study, crossing: Crossing, run: Run) -> Text {
  (earlier, later) = cite(study.comparison.alignment, crossing, run)
  order =
    "`{earlier.thread}` {earlier.access.verb} it, then `{later.thread}` {later.access.verb} it"
  quotes = [earlier, later].map(line => "    {study.name(run)}:{line.number}: {line.text}")
  "{run.title}: {order}.\n\n{quotes.join("\n")}"
}

fn other_places(study: Study, places: [Place]) -> Text {
  var text = "They also swap in {places.size.with_noun("other place", "other places")}:\n"
  for place in places[..min(places.size, most_other_places)] {
    numbers = Run.all.map(run => {
      (earlier, later) = cite(study.comparison.alignment, place.crossing, run)
      "{run.name} lines {earlier.number} and {later.number}"
    })

    text.add("\n- {numbers.join(", ")}")
  }

  if places.size > most_other_places { text.add("\n- and {places.size - most_other_places} more") }
  text
}
