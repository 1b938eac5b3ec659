// Which logs the page is showing.
import ./examples { Example }
import ./study { Logs, Study }

pub var example = Example.seats
pub var current = Frozen.of(Study(Logs.of(:seats)))

pub fn show_example(wanted: Example) {
  @example = wanted
  @current = Frozen.of(Study(Logs.of(wanted)))
}
