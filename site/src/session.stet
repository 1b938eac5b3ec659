// Which logs the page is showing, and which finding in them.
import ./comparing/findings { Finding }
import ./examples { Example }
import ./study { Logs, Study }

pub var example = Example.seats
pub var current = Frozen.of(Study(Logs.of(:seats)))

var chosen_id: Text? = none

pub live selected: Finding? = @current.comparison.findings.first_where(it => it.id == @chosen_id)
  else @current.comparison.findings.first()

pub fn select(id: Str) { @chosen_id = id }

pub fn show_example(wanted: Example) {
  @example = wanted
  @current = Frozen.of(Study(Logs.of(wanted)))
  @chosen_id = none
}
