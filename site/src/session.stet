// Which logs the page is showing. They're compared in a worker, so that long ones don't freeze it.
import json
import tasks
import worker
import widgets/toasts
import ./comparing/comparison { Settings }
import ./examples { Example }
import ./reading/bounds { Bounds }
import ./saved_reviews
import ./study { Logs, Study }

// The keys for the person's own logs, and for the name of what was last on show.
const own_logs_key = "own-logs"
const shown_key = "shown"
const own_name = "own"

// This is none while the person's own logs are on show.
pub var example: Example? = last_example()
pub var own_logs: Frozen<Logs>? = none

// `current` lags behind `wanted` until the worker has finished.
var wanted = Frozen.of(Logs.of(last_example() else :seats))
pub var current = Frozen.of(Study(Logs.of(last_example() else :seats)))
pub var has_failed = false
var retries = 0

live fingerprint = @wanted.fingerprint()
pub live settings: Settings = saved_reviews.all.get(@fingerprint)?.settings else Settings {}

// Other excerpts of the same logs are opened afresh, as other logs are.
pub live on_show = (@current.fingerprint, @current.settings.bounds)

pub live is_opening =
  @on_show != (@fingerprint, @settings.bounds) or (@example is none and @own_logs is none)

pub live is_stale = @is_opening or @current.settings != @settings

fn last_example() -> Example? {
  name = Storage.get(:local, shown_key) else ""
  if name == own_name { none } else { Example.from_name(name) else :seats }
}

task restore_own_logs {
  saved = await read_own_logs()
  if @own_logs is not none { return }
  @own_logs = saved.map(logs => Frozen.of(logs))
  if @example is not none { return }
  if @own_logs is not none { show_own_logs() } else { show_example(:seats) }
}

fn read_own_logs() -> Logs? {
  :found(file) = await Storage.get_file(own_logs_key) else return none
  json.try_decode<Logs>(try await Files.read_text(file))
}

task compare_logs {
  restart on @wanted, @settings, @retries

  @has_failed = false
  (logs, chosen) = (@wanted, @settings)
  if @current.is_of(logs, chosen) { return }
  study = await tasks.isolated(() => await worker.run(() => Study(logs, chosen))) catch _ { none }
  if study is some(finished) { @current = Frozen.of(finished) } else { @has_failed = true }
}

// Asking again for logs that couldn't be compared has another try at them.
fn want(logs: Frozen<Logs>) {
  @wanted = logs
  if @has_failed { @retries += 1 }
}

pub fn show_example(chosen: Example) {
  want(Frozen.of(Logs.of(chosen)))
  @example = chosen
  remember_shown(chosen.name)
}

pub fn show_own_logs() {
  want(@own_logs else return)
  @example = none
  remember_shown(own_name)
}

pub action open(logs: Logs, thread_field: Text, bounds: Bounds) {
  overlap if running

  @own_logs = Frozen.of(logs)
  show_own_logs()
  change_settings(it => (it.format.thread_field, it.bounds) = (thread_field, bounds))
  file = Files.from_bytes("logs.json", "application/json", json.encode(logs))
  if not await Storage.set_file(own_logs_key, file) {
    toasts.show("This browser couldn't keep the logs, so a reload will lose them.", kind: :warning)
  }
}

// Reviews quote from their logs, so those of all but the examples go too.
pub action forget_own_logs() {
  skip if running

  if not await Storage.set_file(own_logs_key, none) {
    return toasts.show("This browser wouldn't remove the logs.", kind: :error)
  }

  @own_logs = none
  if @example is none { show_example(:seats) }
  saved_reviews.keep_only(Example.all.map(it => Logs.of(it).fingerprint()))
}

// If this can't be saved, the next visit only starts on another pair of logs.
fn remember_shown(name: Str) { _ = Storage.set(:local, shown_key, name) }

pub fn change_settings(make_change: pure fn(edit Settings)) {
  (key, study) = (copy @fingerprint, copy @current)
  saved_reviews.change(key, review => {
    if study.fingerprint == key { review.keep_lines(study.comparison) }
    make_change(edit review.settings)
  })
}
