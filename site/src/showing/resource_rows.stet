// Lists the resources that were found in lines of both logs.
import fields
import ../comparing/comparison { Comparison }
import ../comparing/crossings { Resource, visits_by_resource }

// `threads` and `touches` count only the lines that have a counterpart.
pub data ResourceRow { passing: Text, failing: Text, threads: Int, touches: Int, findings: Int }
pub ResourceRow is fields.Fields

pub fn ResourceRow.resource(self) -> Resource { Resource { passing: @passing, failing: @failing } }

pub fn resource_rows(comparison: Comparison) -> List<ResourceRow> {
  var findings = Map<Resource, Int>()
  for finding in comparison.findings { findings.increment(finding.resource) }
  visits_by_resource(comparison.alignment).map((resource, visits) => ResourceRow {
    passing: resource.passing,
    failing: resource.failing,
    threads: Set.of(visits.map(visit => visit.thread)).size,
    touches: visits.size,
    findings: findings.get(resource) else 0,
  })
}
