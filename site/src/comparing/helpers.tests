import ../reading/helpers { with_breaks }
import ../reading/line { Format }
import ../reading/log { Log }
import ./alignment { Alignment }
import ./citations { cite }
import ./clues { Clue }
import ./comparison { Comparison, Settings, compare }
import ./matching { Pin, align }

pub fn aligned(passing: Str, failing: Str, pins: [Pin] = []) -> Alignment {
  align(Log(with_breaks(passing)), Log(with_breaks(failing)), pins)
}

pub fn compared(passing: Str, failing: Str, settings: Settings = Settings {}) -> Comparison {
  compare(with_breaks(passing), with_breaks(failing), settings)
}

// Each finding's resource and clues, in order of rank.
pub fn ranking(passing: Str, failing: Str) -> List<(Text, List<Clue>)> {
  compared(passing, failing).findings.map(it => (it.resource.passing, it.best().clues))
}

// The resources that have findings when thread a writes one line, b the other, and the two swap.
pub fn races(first: Str, second: Str, watched: List<Text> = []) -> List<Text> {
  (a, b) = ("[a] {first}\n", "[b] {second}\n")
  compare(a + b, b + a, Settings { format: Format { watched } }).findings
    .map(finding => finding.resource.passing)
}

// One of three things, as a generated test picks it.
pub type Which = Int where 0 <= it <= 2

// One line of a made-up test. `delay` holds it back in the failing run.
pub data Act { thread: Which, file: Which, is_write: Bool, delay: u8 }

// The indexes of the acts in the failing run's order, which keeps each thread's own order.
pub fn failing_order(acts: [Act]) -> List<Int> {
  var clocks = [0; 3], times = List<Int>()
  for at, act in acts {
    clocks[act.thread] = max(clocks[act.thread], at + Int(act.delay) % 16)
    times.push(clocks[act.thread])
  }

  List.filled_by(acts.size, at => at).sorted_by(at => times[at])
}

// The two runs have different times, threads' names and folders.
pub fn passing_log(acts: [Act]) -> Text {
  acts.map(act => "09:00:00 [p-{act.thread}] {describe(act, "run-17")}\n").join("")
}

pub fn failing_log(acts: [Act]) -> Text {
  failing_order(acts)
    .map(at => "17:45:10 [f-{2 - acts[at].thread}] {describe(acts[at], "run-52")}\n")
    .join("")
}

// A log's text, and the lines that it was made from.
pub data Written { text: Text = "", lines: List<Text> = [] }

pub type Clutter = nothing | blank | trace | windows_ending | progress | markup

// Gives each line its own time, so that no two are alike, and adds what could shift or change it.
pub fn cluttered(log: Str, clutter: [Clutter]) -> Written {
  var written = Written {}
  for at, plain in log.lines() {
    line = "{plain[..8]}.{at.zero_pad(3)}{plain[8..]}"
    kind = if clutter.is_empty() { Clutter.nothing } else { clutter[at % clutter.size] }
    lines: List<Text> = match kind {
      :nothing | :windows_ending => [line]
      :blank => ["", line]
      :trace => [line, "\tat Till.open"]
      :progress => ["{line},  50%\r# 100% "]
      :markup => ["{line}, <b>é</b> &amp; ```"]
    }

    for it in lines {
      written.text.add(it + if kind == :windows_ending { "\r\n" } else { "\n" })
    }

    written.lines.append(lines)
  }

  written
}

fn describe(act: Act, folder: Str) -> Text {
  verb = if act.is_write { "wrote" } else { "read" }
  "{["alpha", "beta", "gamma"][act.thread]} {verb} /{folder}/{["a", "b", "c"][act.file]}"
}

pub type Layout = plain | logfmt | json

pub fn laid_out(layout: Layout, thread: Int, logger: Str, text: Str) -> Text {
  match layout {
    :plain => "09:00:00 [t-{thread}] INFO {logger} - {text}"
    :logfmt => "thread=t-{thread} msg=\"{text}\" level=info logger={logger}"
    :json =>
      "\{\"thread\":\"t-{thread}\",\"msg\":\"{text}\",\"level\":\"info\",\"logger\":\"{logger}\"}"
  }
}

// Each line's own logger tells its thread from the others, whatever its number has become.
pub const loggers = ["Ant", "Bat", "Cow", "Dog", "Elk", "Fox", "Gnu", "Hen"]

// Each finding's resource, by its name in both logs.
pub fn paired_resources(passing: Str, failing: Str) -> List<Text> {
  compared(passing, failing).findings.map(it => "{it.resource.passing} is {it.resource.failing}")
}

// The threads and the findings, when the two lines swap after the main thread has started.
pub fn threads_and_places(first: Str, second: Str) -> (List<Text>, List<(Text, List<Int>)>) {
  found = compared("[main] starting|{first}|{second}", "[main] starting|{second}|{first}")
  places = found.findings.map(finding => {
    (passing, failing) = (
      cite(found.alignment, finding.best().crossing, :passing),
      cite(found.alignment, finding.best().crossing, :failing),
    )
    (finding.resource.passing, [passing.0, passing.1, failing.0, failing.1].map(it => it.number))
  })

  (found.alignment.passing.threads().keys(), places)
}
