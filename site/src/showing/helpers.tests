import ../study { Logs, Source, Study }

// Lines are separated by "|", to keep each log short.
pub fn studied(passing: Str, failing: Str) -> Study {
  Study(Logs {
    passing: Source { name: "p", text: passing.replace("|", "\n") },
    failing: Source { name: "f", text: failing.replace("|", "\n") },
  })
}
