import ../reading/helpers { with_breaks }
import ../study { Logs, Source, Study }

pub fn studied(passing: Str, failing: Str) -> Study {
  Study(Logs {
    passing: Source { name: "p", text: with_breaks(passing) },
    failing: Source { name: "f", text: with_breaks(failing) },
  })
}
