// A verdict and a note, as they're saved so as to stay with their finding however the logs are
// compared. Neither its id nor its lines will do alone, since both change with the settings.
import json { Json }

pub type Verdict = undecided | suspect | dismissed
pub Verdict is Json

// `id` and `resource` are those that the finding had. Each of `swaps` is two of its lines, by their
// numbers in the whole passing log.
pub data Decision {
  id: Text,
  resource: Text,
  swaps: List<(Int, Int)> = [],
  verdict: Verdict = :undecided,
  note: Text = "",
}

pub Decision is Json

// When a finding has become two and the one that kept its id is judged again, the new decision
// speaks for those statements. The old one stays for the other finding's lines alone, and has this
// in place of an id so that no statements match it.
pub const no_id = ""
