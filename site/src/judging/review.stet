// What's saved for one pair of logs: the person's settings, and what she has decided of any of
// their findings, however they were compared at the time.
import json { Json }
import ../comparing/comparison { Comparison, Settings }
import ../comparing/signature { Signature }
import ./bearing { in_force }
import ./deciding { with_change, with_current_lines }
import ./decisions { Decision, Verdict }
import ./judgments { Judgments }

// Before there were `decisions`, the page saved `old_verdicts` and `old_notes`, by each finding's
// id. Those become decisions at the next change.
pub data Review {
  old_verdicts: Map<Text, Verdict> = Map(),
  old_notes: Map<Text, Text> = Map(),
  settings: Settings = Settings {},
  decisions: List<Decision> = [],
}

pub Review is Json { old_verdicts as "verdicts", old_notes as "notes" }

pub fn Review.as_of(self, comparison: Comparison) -> Judgments {
  decided = in_force(@all_decisions(), comparison)
  Judgments {
    verdicts: Map.of(decided, it => (it.id, it.verdict)),
    notes: Map.of(decided, it => (it.id, it.note)),
  }
}

pub fn Review.decide(
  edit self,
  comparison: Comparison,
  ids: [Text],
  make_change: fn(edit Decision),
) {
  @keep(with_change(@all_decisions(), comparison, Set.of(ids), make_change))
}

// This is for just before the settings change, with the comparison that they'll replace.
pub fn Review.keep_lines(edit self, comparison: Comparison) {
  @keep(with_current_lines(@all_decisions(), comparison))
}

fn Review.keep(edit self, take decisions: List<Decision>) {
  (@old_verdicts, @old_notes, @decisions) = (Map(), Map(), decisions)
}

// Ids that were saved before there were excerpts may have number signs. What's been decided since
// comes first.
fn Review.all_decisions(self) -> List<Decision> {
  var by_id = Map<Text, Decision>()
  ids = Set.of(@old_verdicts.keys() + @old_notes.keys()).keys()
  for saved in ids.sorted_by(id => id == respelled(id)) {
    id = respelled(saved)
    resource = Signature.from_id(id)?.resource.passing else id
    edit decision = by_id.get_or_insert(id, Decision { id, resource })
    decision.verdict = @old_verdicts.get(saved) else decision.verdict
    decision.note = @old_notes.get(saved) else decision.note
  }

  by_id.values() + @decisions
}

fn respelled(id: Str) -> Text { Signature.from_id(id)?.id() else id }
