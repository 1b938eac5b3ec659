// Puts a crossing into words, for both the page and the report.
import ../comparing/crossings { Crossing }
import ../reading/resources { Access }

pub fn headline(crossing: Crossing) -> Text {
  (first, second) = (crossing.first.access, crossing.second.access)
  if first == :lock and second == :lock { return "A lock changed hands in another order" }
  "A {noun(second)} overtook {if first == second { "another" } else { "a" }} {noun(first)}"
}

table noun(access: Access) -> Str {
  :write   => "write"
  :read    => "read"
  :lock    => "lock"
  :unknown => "use"
}
