// The verdicts and notes that one comparison's findings have now, and the lists that follow from
// those. `Review.as_of` works them out from what's saved.
import ../comparing/findings { Finding }
import ./decisions { Verdict }

// Both are by each finding's id.
pub data Judgments { verdicts: Map<Text, Verdict> = Map(), notes: Map<Text, Text> = Map() }

pub fn Judgments.verdict(self, id: Str) -> Verdict { @verdicts.get(id) else :undecided }
pub fn Judgments.note(self, id: Str) -> Text { @notes.get(id) else "" }

pub const most_unmarked = 10

// The findings to export, as indexes in order of rank. They're those that the person has marked as
// suspects or, until there are any, the top few that she hasn't dismissed.
pub fn short_list(findings: [Finding], judgments: Judgments) -> List<Int> {
  claim every at in result {
    0 <= at < findings.size and judgments.verdict(findings[at].id) != :dismissed
  }

  claim every at, finding in findings {
    if judgments.verdict(finding.id) == :suspect { result.has(at) }
  }

  claim every at in 1..result.size { result[at - 1] < result[at] }

  // Nothing else joins the suspects. Without any, a finding is left out only for ten above it.
  claim if findings.any(finding => judgments.verdict(finding.id) == :suspect) {
    every at in result { judgments.verdict(findings[at].id) == :suspect }
  } else {
    result.size <= 10 and every at, finding in findings {
      judgments.verdict(finding.id) == :dismissed
        or result.has(at)
        or (result.size == 10 and result[9] < at)
    }
  }

  suspects = with_verdict(findings, judgments, :suspect)
  if not suspects.is_empty() { return suspects }
  var undecided = with_verdict(findings, judgments, :undecided)
  undecided.truncate(most_unmarked)
  undecided
}

pub fn with_verdict(findings: [Finding], judgments: Judgments, verdict: Verdict) -> List<Int> {
  claim every at in result {
    0 <= at < findings.size and judgments.verdict(findings[at].id) == verdict
  }

  claim every at, finding in findings {
    if judgments.verdict(finding.id) == verdict { result.has(at) }
  }

  claim every j in 0..result.size {
    every i in 0..j { result[i] < result[j] }
  }

  var found = List<Int>()
  for at, finding in findings {
    if judgments.verdict(finding.id) == verdict { found.push(at) }
  }

  found
}

pub fn remaining(findings: [Finding], judgments: Judgments) -> List<Int> {
  claim every at, finding in findings {
    result.has(at) == (judgments.verdict(finding.id) != :dismissed)
  }

  List
    .filled_by(findings.size, at => at)
    .filter(at => judgments.verdict(findings[at].id) != :dismissed)
}
