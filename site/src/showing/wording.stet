// Puts a crossing or the excerpts into words, for both the page and the report.
import ../comparing/alignment { Alignment, Run }
import ../comparing/crossings { Crossing }
import ../reading/bounds { Bounds }
import ../reading/words/verbs { Access }

pub fn headline(crossing: Crossing) -> Text {
  (first, second) = (crossing.first.access, crossing.second.access)
  if first == :lock and second == :lock { return "A lock changed hands in another order" }
  "A {noun(second)} overtook {if first == second { "another" } else { "a" }} {noun(first)}"
}

table noun(access: Access) -> Str {
  :write   => "write"
  :read    => "read"
  :lock    => "lock"
  :unknown => "use"
}

pub fn excerpts_compared(alignment: Alignment) -> Text {
  ranges = Run.all.map(run => {
    log = alignment.log(run)
    (first, last) = (log.number_of(0), log.number_of(log.events.size - 1))
    lines = if first == last { "line {first}" } else { "lines {first} to {last}" }
    "{lines} of the {run.name} log"
  })

  "Excerpts were compared: {ranges.join(", and ")}."
}

// The texts that the person gave, each after the name of its field.
pub fn given_texts(bounds: Bounds) -> List<(Text, Text)> {
  fields: List<(Text, Text)> = [("Start at", bounds.start), ("Stop at", bounds.stop)]
  fields.filter(((_, text)) => not text.is_empty())
}
