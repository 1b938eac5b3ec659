// Going through the findings: which are listed, which is selected, and what's been decided.
import widgets/toasts
import ./comparing/crossings { Resource }
import ./comparing/findings { Finding }
import ./judging/decisions { Verdict }
import ./judging/judgments { Judgments, remaining, short_list, with_verdict }
import ./judging/review { Review }
import ./saved_reviews
import ./session
import ./study { Study }

pub live judgments: Judgments = (saved_reviews.all.get(session.current.fingerprint)
  else Review {}).as_of(session.current.comparison)

pub var shows_dismissed = false
var chosen_id: Text? = none

// These are indexes into the findings.
pub live dismissed = with_verdict(session.current.comparison.findings, @judgments, :dismissed)
pub live suspects = with_verdict(session.current.comparison.findings, @judgments, :suspect)
pub live exported = short_list(session.current.comparison.findings, @judgments)

pub live listed: List<Int> = if @shows_dismissed {
  @dismissed
} else {
  remaining(session.current.comparison.findings, @judgments)
}

live selected_at: Int? = @listed.first_where(at => id_at(at) == @chosen_id) else @listed.first()

pub live selected: Finding? = @selected_at.map(at => session.current.comparison.findings[at])

fn id_at(at: Int) -> Text { session.current.comparison.findings[at].id }

task start_over {
  restart on session.on_show

  (@shows_dismissed, @chosen_id) = (false, none)
}

pub fn select(id: Str) { @chosen_id = id }

// Moves down the list, or up it if `by` is negative, and stops at its ends.
pub fn move_selection(by: Int) {
  position = @listed.find(@selected_at else return) else return
  at = @listed.get(position + by) else return
  @chosen_id = id_at(at)
  Window.reveal_row("findings", "{at}")
}

pub fn show_dismissed(is_shown: Bool) { @shows_dismissed = is_shown }

pub fn toggle_suspect(id: Str) {
  set_verdict(
    session.current,
    [id],
    if @judgments.verdict(id) == :suspect { :undecided } else { :suspect },
  )
}

pub fn restore(id: Str) {
  select_neighbor()
  set_verdict(session.current, [id], :undecided)
}

pub fn dismiss(id: Str) {
  select_neighbor()
  dismiss_with_undo([id], @judgments.verdict(id))
}

pub fn dismiss_all(ids: List<Text>) { dismiss_with_undo(ids, :undecided) }

pub fn undecided_on(resource: Resource) -> List<Text> {
  session.current.comparison.findings.filter_map(finding => {
    is_wanted = finding.resource == resource and @judgments.verdict(finding.id) == :undecided
    if is_wanted { finding.id } else { none }
  })
}

// Each toast replaces the one before, so that a run of dismissals doesn't bury the page.
action dismiss_with_undo(ids: List<Text>, before: Verdict) {
  restart if running

  study = copy session.current
  set_verdict(study, ids, :dismissed)
  notice = "{ids.size.with_noun("finding", "findings")} dismissed"
  is_undone = await toasts.show_with_button(notice, "Undo", duration: 6s)

  // The logs may have been forgotten meanwhile, and an id quotes from them.
  if is_undone and saved_reviews.all.has(study.fingerprint) {
    set_verdict(study, ids, before)
    (@shows_dismissed, @chosen_id) = (false, ids.first())
  }
}

// The selected finding is about to leave the list, so the one that takes its place is selected.
fn select_neighbor() {
  position = @listed.find(@selected_at else return) else return
  neighbor = @listed.get(position + 1) else @listed.get(position - 1)
  @chosen_id = neighbor.map(at => id_at(at))
}

fn set_verdict(study: Study, ids: [Text], verdict: Verdict) {
  saved_reviews.change(study.fingerprint, review => {
    review.decide(study.comparison, ids, it => it.verdict = verdict)
  })
}

pub fn set_note(id: Str, note: Str) {
  study = copy session.current
  saved_reviews.change(study.fingerprint, review => {
    review.decide(study.comparison, [id], it => it.note = note)
  })
}
