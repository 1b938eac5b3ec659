// Which logs the page is showing. They're compared in a worker, so that long ones don't freeze it.
import tasks
import worker
import ./comparing/comparison { Settings }
import ./examples { Example }
import ./reviews
import ./study { Logs, Study }

const shown_key = "shown"

pub var example = last_example()

// `current` lags behind `wanted` until the worker has finished.
var wanted = Frozen.of(Logs.of(last_example()))
pub var current = Frozen.of(Study(Logs.of(last_example())))
pub var has_failed = false

live fingerprint = @wanted.fingerprint()
pub live settings: Settings = reviews.all.get(@fingerprint)?.settings else Settings {}

pub live is_opening = @current.fingerprint != @fingerprint
pub live is_stale = @is_opening or @current.settings != @settings

fn last_example() -> Example {
  Example.from_name(Storage.get(:local, shown_key) else "") else :seats
}

task compare_logs {
  restart on @wanted, @settings

  @has_failed = false
  (logs, chosen) = (@wanted, @settings)
  if not @is_stale { return }
  study = await tasks.isolated(() => await worker.run(() => Study(logs, chosen))) catch _ { none }
  if study is some(finished) { @current = Frozen.of(finished) } else { @has_failed = true }
}

pub fn show_example(chosen: Example) {
  (@example, @wanted) = (chosen, Frozen.of(Logs.of(chosen)))
  remember_shown(chosen.name)
}

// If this can't be saved, the next visit only starts on another pair of logs.
fn remember_shown(name: Str) { _ = Storage.set(:local, shown_key, name) }
