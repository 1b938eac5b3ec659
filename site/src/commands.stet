// What the top bar's buttons and the keyboard can ask for.
import widgets/shortcuts { Command }
import ./comparing/alignment { Run }
import ./session
import ./showing/cautions { lone_thread }
import ./triage
import ./views/sections

pub type Request = next | previous | suspect | dismiss | open | export | help
pub type Dialog = closed | open | export | help

pub var dialog = Dialog.closed

pub const all: List<Command<Request>> = [
  Command { id: :next, label: "Next finding", keys: "j" },
  Command { id: :previous, label: "Previous finding", keys: "k" },
  Command { id: :suspect, label: "Mark or unmark a suspect", keys: "s" },
  Command { id: :dismiss, label: "Dismiss, or restore", keys: "d" },
  Command { id: :open, label: "Open your logs", keys: "o" },
  Command { id: :export, label: "Export the short list", keys: "e" },
  Command { id: :help, label: "How it works", keys: "?" },
]

// A log with one thread has no findings, but its warning is worth exporting.
live has_lone_thread =
  Run.all.any(run => lone_thread(session.current.comparison.alignment.log(run)) is not none)

pub live can_export = not session.is_stale and (not triage.exported.is_empty() or @has_lone_thread)

live shows_finding = sections.section == :races
  and not (session.is_opening or session.has_failed)
  and triage.selected is not none

// A key never judges a finding that isn't on the screen.
pub live available = all.filter(command => match command.id {
  :next | :previous | :dismiss => @shows_finding
  :suspect => @shows_finding and not triage.shows_dismissed
  :export => @can_export
  :open | :help => true
})

pub fn run(request: Request) {
  id = triage.selected?.id
  match request {
    :next => triage.move_selection(1)
    :previous => triage.move_selection(-1)
    :suspect => triage.toggle_suspect(id else return)
    :dismiss if triage.shows_dismissed => triage.restore(id else return)
    :dismiss => triage.dismiss(id else return)
    :open => @dialog = :open
    :export => @dialog = :export
    :help => @dialog = :help
  }
}

pub fn close_dialog() { @dialog = :closed }
