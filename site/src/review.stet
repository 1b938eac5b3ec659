// What the person has decided about the findings, and the short list that follows from that.
import json { Json }
import ./comparing/comparison { Comparison, Settings }
import ./comparing/findings { Finding }
import ./comparing/signature { Signature }
import ./decisions { Decision, in_force, with_change, with_current_lines }

pub type Verdict = undecided | suspect | dismissed

// What's saved is `decisions`, and `as_of` gives `verdicts` and `notes` by each finding's id.
// Earlier versions of the page saved just those two.
pub data Review {
  verdicts: Map<Text, Verdict> = Map(),
  notes: Map<Text, Text> = Map(),
  settings: Settings = Settings {},
  decisions: List<Decision> = [],
}

pub Verdict is Json
pub Review is Json

pub fn Review.verdict(self, id: Str) -> Verdict { @verdicts.get(id) else :undecided }
pub fn Review.note(self, id: Str) -> Text { @notes.get(id) else "" }

// The verdicts and notes of this comparison's findings.
pub fn Review.as_of(self, comparison: Comparison) -> Review {
  decided = in_force(@all_decisions(), comparison)
  Review {
    verdicts: Map.of(decided, it => (it.id, it.verdict)),
    notes: Map.of(decided, it => (it.id, it.note)),
    settings: @settings,
    decisions: [],
  }
}

pub fn Review.decide(
  edit self,
  comparison: Comparison,
  ids: [Text],
  make_change: fn(edit Decision),
) {
  @keep(with_change(@all_decisions(), comparison, Set.of(ids), make_change))
}

// This is for just before the settings change, with the comparison that they'll replace.
pub fn Review.keep_lines(edit self, comparison: Comparison) {
  @keep(with_current_lines(@all_decisions(), comparison))
}

fn Review.keep(edit self, take decisions: List<Decision>) {
  (@verdicts, @notes, @decisions) = (Map(), Map(), decisions)
}

// Ids that were saved before there were excerpts may have number signs. What's been decided since
// comes first.
fn Review.all_decisions(self) -> List<Decision> {
  var by_id = Map<Text, Decision>()
  ids = Set.of(@verdicts.keys() + @notes.keys()).keys()
  for saved in ids.sorted_by(id => id == respelled(id)) {
    id = respelled(saved)
    resource = Signature.from_id(id)?.resource.passing else id
    edit decision = by_id.get_or_insert(id, Decision { id, resource })
    decision.verdict = @verdicts.get(saved) else decision.verdict
    decision.note = @notes.get(saved) else decision.note
  }

  by_id.values() + @decisions
}

fn respelled(id: Str) -> Text { Signature.from_id(id)?.id() else id }

pub const most_unmarked = 10

// The findings to export, as indexes in order of rank. They're those that the person has marked as
// suspects or, until there are any, the top few that she hasn't dismissed.
pub fn short_list(findings: [Finding], review: Review) -> List<Int> {
  claim every at in result {
    0 <= at < findings.size and review.verdict(findings[at].id) != :dismissed
  }

  claim every at, finding in findings {
    if review.verdict(finding.id) == :suspect { result.has(at) }
  }

  claim every at in 1..result.size { result[at - 1] < result[at] }

  // Nothing else joins the suspects. Without any, a finding is left out only for ten above it.
  claim if findings.any(finding => review.verdict(finding.id) == :suspect) {
    every at in result { review.verdict(findings[at].id) == :suspect }
  } else {
    result.size <= 10 and every at, finding in findings {
      review.verdict(finding.id) == :dismissed
        or result.has(at)
        or (result.size == 10 and result[9] < at)
    }
  }

  suspects = with_verdict(findings, review, :suspect)
  if not suspects.is_empty() { return suspects }
  var undecided = with_verdict(findings, review, :undecided)
  undecided.truncate(most_unmarked)
  undecided
}

pub fn with_verdict(findings: [Finding], review: Review, verdict: Verdict) -> List<Int> {
  claim every at in result {
    0 <= at < findings.size and review.verdict(findings[at].id) == verdict
  }

  claim every at, finding in findings {
    if review.verdict(finding.id) == verdict { result.has(at) }
  }

  claim every j in 0..result.size {
    every i in 0..j { result[i] < result[j] }
  }

  var found = List<Int>()
  for at, finding in findings {
    if review.verdict(finding.id) == verdict { found.push(at) }
  }

  found
}

pub fn remaining(findings: [Finding], review: Review) -> List<Int> {
  claim every at, finding in findings {
    result.has(at) == (review.verdict(finding.id) != :dismissed)
  }

  List
    .filled_by(findings.size, at => at)
    .filter(at => review.verdict(findings[at].id) != :dismissed)
}
