// Two logs, and everything that the page works out about them.
import crc
import json { Json }
import ./comparing/alignment { Run }
import ./comparing/comparison { Comparison, Settings, compare, has_swaps }
import ./comparing/funnel { Funnel }
import ./comparing/split { keeps_apart }
import ./examples { Example }
import ./reading/log { is_excerpt_of }
import ./showing/lanes { Lanes }

pub data Source { name: Text, text: Text }
pub data Logs { passing: Source, failing: Source }

pub Logs is Json

pub fn Logs.of(example: Example) -> Logs {
  (passing, failing) = example.logs()
  Logs {
    passing: Source { name: "{example.name}-passing.log", text: passing },
    failing: Source { name: "{example.name}-failing.log", text: failing },
  }
}

// Tells one pair of logs from another, whatever their files are called.
pub fn Logs.fingerprint(self) -> Text {
  [@passing, @failing].map(it => "{it.text.size}-{crc.crc32(0, it.text).hex(8)}").join(" ")
}

pub data Study {
  fingerprint: Text,
  passing_name: Text,
  failing_name: Text,
  settings: Settings,
  comparison: Comparison,
  funnel: Funnel,
  lanes: Lanes,
}

pub fn Study.new(logs: Logs, settings: Settings = Settings {}) -> Study {
  claim result.passing_name == logs.passing.name and result.failing_name == logs.failing.name
  claim is_excerpt_of(result.comparison.alignment.passing, logs.passing.text, settings.bounds)
  claim is_excerpt_of(result.comparison.alignment.failing, logs.failing.text, settings.bounds)
  claim every split in settings.splits { keeps_apart(result.comparison.alignment, split) }
  claim every resource in result.comparison.crowded {
    has_swaps(result.comparison.alignment, resource, 50_000)
  }

  comparison = compare(logs.passing.text, logs.failing.text, settings)
  Study {
    fingerprint: logs.fingerprint(),
    passing_name: logs.passing.name,
    failing_name: logs.failing.name,
    settings,
    funnel: Funnel.of(comparison.alignment),
    lanes: Lanes(comparison.alignment),
    comparison,
  }
}

pub fn Study.name(self, run: Run) -> Str {
  if run == :passing { @passing_name } else { @failing_name }
}

pub fn Study.lane_of(self, run: Run, at: Int) -> Int {
  @lanes.index(run, @comparison.alignment.event(run, at).thread)
}

pub fn Study.is_of(self, logs: Logs, settings: Settings) -> Bool {
  (@passing_name, @failing_name) == (logs.passing.name, logs.failing.name)
    and @fingerprint == logs.fingerprint()
    and @settings == settings
}
