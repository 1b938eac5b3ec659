// What the person has decided about the findings, and the short list that follows from that.
import json { Json }
import ./comparing/comparison { Settings }
import ./comparing/findings { Finding, spelled_alike }

pub type Verdict = undecided | suspect | dismissed

// Verdicts and notes are kept by the finding's id.
pub data Review {
  verdicts: Map<Text, Verdict> = Map(),
  notes: Map<Text, Text> = Map(),
  settings: Settings = Settings {},
}

pub Verdict is Json
pub Review is Json

pub fn Review.verdict(self, id: Str) -> Verdict { @verdicts.get(id) else :undecided }
pub fn Review.note(self, id: Str) -> Text { @notes.get(id) else "" }

// Ids that were saved before there were excerpts may have number signs. What's been decided since
// comes first.
pub fn Review.with_current_ids(self) -> Review {
  var review = self
  for id, verdict in @verdicts {
    _ = review.verdicts.get_or_insert(spelled_alike(id), verdict)
  }

  for id, note in @notes { _ = review.notes.get_or_insert(spelled_alike(id), note) }
  review
}

pub const most_unmarked = 10

// The findings to export, as indexes in order of rank. They're those that the person has marked as
// suspects or, until there are any, the top few that she hasn't dismissed.
pub fn short_list(findings: [Finding], review: Review) -> List<Int> {
  claim every at in result {
    0 <= at < findings.size and review.verdict(findings[at].id) != :dismissed
  }

  claim every at, finding in findings {
    if review.verdict(finding.id) == :suspect { result.has(at) }
  }

  claim every at in 1..result.size { result[at - 1] < result[at] }

  // Nothing else joins the suspects. Without any, a finding is left out only for ten above it.
  claim if findings.any(finding => review.verdict(finding.id) == :suspect) {
    every at in result { review.verdict(findings[at].id) == :suspect }
  } else {
    result.size <= 10 and every at, finding in findings {
      review.verdict(finding.id) == :dismissed
        or result.has(at)
        or (result.size == 10 and result[9] < at)
    }
  }

  suspects = with_verdict(findings, review, :suspect)
  if not suspects.is_empty() { return suspects }
  var undecided = with_verdict(findings, review, :undecided)
  undecided.truncate(most_unmarked)
  undecided
}

pub fn with_verdict(findings: [Finding], review: Review, verdict: Verdict) -> List<Int> {
  claim every at in result {
    0 <= at < findings.size and review.verdict(findings[at].id) == verdict
  }

  claim every at, finding in findings {
    if review.verdict(finding.id) == verdict { result.has(at) }
  }

  claim every j in 0..result.size {
    every i in 0..j { result[i] < result[j] }
  }

  var found = List<Int>()
  for at, finding in findings {
    if review.verdict(finding.id) == verdict { found.push(at) }
  }

  found
}

pub fn remaining(findings: [Finding], review: Review) -> List<Int> {
  claim every at, finding in findings {
    result.has(at) == (review.verdict(finding.id) != :dismissed)
  }

  List
    .filled_by(findings.size, at => at)
    .filter(at => review.verdict(findings[at].id) != :dismissed)
}
