// Writes the short list as Markdown, to paste into a bug report.
import ./comparing/alignment { Run, Step }
import ./comparing/citations { cite }
import ./comparing/clues { likelihood }
import ./comparing/crossings { Crossing }
import ./comparing/findings { Finding, Place, is_sound }
import ./judging/judgments { Judgments, short_list }
import ./showing/cautions { cautions }
import ./showing/wording
import ./study { Study }

part proofs/report

const most_other_places = 5

pub fn report(study: Study, judgments: Judgments) -> Text {
  claim every at in short_list(study.comparison.findings, judgments) {
    every pointer in pointers(study, study.comparison.findings[at]) {
      result.bytes.contains(pointer)
    }
  }

  findings = study.comparison.findings[..]
  chosen = short_list(findings, judgments)
  var paragraphs: List<Text> = [
    "# Suspected races",
    "{chosen.size} of {findings.size.with_noun("finding", "findings")}, from comparing the passing "
      + "log `{study.passing_name}` with the failing log `{study.failing_name}`.",
  ]
  paragraphs.append(on_excerpts(study))
  paragraphs.append(cautions(study))
  for done, at in chosen {
    invariant every earlier in chosen[..done] {
      every pointer in pointers(study, findings[earlier]) { is_in_one(paragraphs, pointer) }
    }

    paragraphs.append(entry(study, at + 1, findings[at], judgments.note(findings[at].id)))
  }

  prove every at in chosen {
    every pointer in pointers(study, findings[at]) {
      (paragraphs.join("\n\n") + "\n").bytes.contains(pointer)
    }
  } by {
    joining_keeps(paragraphs, pointer)
  }

  paragraphs.join("\n\n") + "\n"
}

// The whole lines with which the report points to the logs. A finding's best place is quoted from
// both, and the next five are given by their lines' numbers.
pub spec fn pointers(study: Study, finding: Finding) -> [[u8]] {
  best = finding.places[0].crossing
  [quoted(study, best, :passing), quoted(study, best, :failing)]
    + finding.places[1..min(finding.places.size, 6)].map(place => numbered(study, place.crossing))
}

spec fn quoted(study: Study, crossing: Crossing, run: Run) -> [u8] {
  alignment = study.comparison.alignment
  (a, b) = (lines_of(study, crossing.first.step), lines_of(study, crossing.second.step))
  (name, lines, earlier, later) = match run {
    :passing => (study.passing_name, alignment.passing.text.lines(), a.0, b.0)
    :failing => (study.failing_name, alignment.failing.text.lines(), b.1, a.1)
  }

  (first, second) = (lines[earlier].replace("\r", "\r    "), lines[later].replace("\r", "\r    "))
  "\n    {name}:{earlier + 1}: {first}\n    {name}:{later + 1}: {second}\n".bytes
}

spec fn numbered(study: Study, crossing: Crossing) -> [u8] {
  (a, b) = (lines_of(study, crossing.first.step), lines_of(study, crossing.second.step))
  passing = "passing lines {a.0 + 1} and {b.0 + 1}"
  "\n- {passing}, failing lines {b.1 + 1} and {a.1 + 1}\n".bytes
}

// The indexes of a step's passing and failing lines in the whole logs.
spec fn lines_of(study: Study, step: Step) -> (Int, Int) {
  alignment = study.comparison.alignment
  (alignment.passing.skipped + step.passing, alignment.failing.skipped + step.failing)
}

// The texts are indented, as a log's lines are, so that Markdown leaves them as they were typed.
fn on_excerpts(study: Study) -> List<Text> {
  if study.settings.bounds.is_empty() { return [] }
  texts = wording.given_texts(study.settings.bounds).map(((field, text)) => "    {field}: {text}")
  [wording.excerpts_compared(study.comparison.alignment), texts.join("\n")]
}

fn entry(study: Study, rank: Int, finding: Finding, note: Str) -> List<Text> {
  proved require is_sound(study.comparison.alignment, finding)
  claim every pointer in pointers(study, finding) { is_in_one(result, pointer) }

  place = finding.best()
  reasons = place.clues.map(clue => clue.sentence).join(" ")
  var paragraphs: List<Text> = [
    "## {rank}. {wording.headline(place.crossing)} on `{finding.resource.passing}`",
    "**{likelihood(place.score()).label} ({place.score()}).** {reasons}",
  ]
  if not note.is_blank() {
    paragraphs.push(note.trim().lines().map(line => "> {line}").join("\n"))
  }

  for run in Run.all { paragraphs.push(side(study, place.crossing, run)) }
  if finding.places.size > 1 { paragraphs.push(other_places(study, finding.places[1..])) }
  paragraphs
}

// The lines are indented and not fenced, so that nothing in a log can end the block. Markdown
// starts a new line at a carriage return, such as a progress bar leaves, so what follows is
// indented too.
fn side(study: Study, crossing: Crossing, run: Run) -> Text {
  claim "{result}\n".bytes.contains(quoted(study, crossing, run))

  (earlier, later) = cite(study.comparison.alignment, crossing, run)
  order =
    "`{earlier.thread}` {earlier.access.verb} it, then `{later.thread}` {later.access.verb} it"
  quotes = [earlier, later].map(line => {
    "    {study.name(run)}:{line.number}: {line.text.replace("\r", "\r    ")}"
  })

  "{run.title}: {order}.\n\n{quotes.join("\n")}"
}

fn other_places(study: Study, places: [Place]) -> Text {
  claim every place in places[..min(places.size, 5)] {
    "{result}\n".bytes.contains(numbered(study, place.crossing))
  }

  reworded = places.count(place => place.crossing.is_reworded())
  share = if reworded == 0 { "" } else { " ({reworded.with_commas()} with a reworded line)" }
  var text = "They also swap in {places.size.with_noun("other place", "other places")}{share}:\n"
  for done, place in places[..min(places.size, most_other_places)] {
    invariant every it in places[..done] { "{text}\n".bytes.contains(numbered(study, it.crossing)) }

    numbers = Run.all.map(run => {
      (earlier, later) = cite(study.comparison.alignment, place.crossing, run)
      "{run.name} lines {earlier.number} and {later.number}"
    })

    text.add("\n- {numbers.join(", ")}")
  }

  if places.size > most_other_places { text.add("\n- and {places.size - most_other_places} more") }
  text
}
