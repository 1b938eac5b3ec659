import ../comparing/comparison { compare }

fn twelve_findings() -> List<Finding> {
  passing = List.filled_by(12, n => "[a] write /f{n}\n[b] read /f{n}\n").join("")
  failing = List.filled_by(12, n => "[b] read /f{n}\n[a] write /f{n}\n").join("")
  compare(passing, failing).findings
}

test "the short list is the top ten that aren't dismissed, until there are suspects" {
  findings = twelve_findings()
  var judgments = Judgments {}
  judgments.verdicts[findings[1].id] = :dismissed
  expect short_list(findings, judgments) == [0, 2, 3, 4, 5, 6, 7, 8, 9, 10]
  judgments.verdicts[findings[11].id] = :suspect
  judgments.verdicts[findings[4].id] = :suspect
  expect short_list(findings, judgments) == [4, 11]
}

test "a verdict on a finding that has gone counts for nothing" {
  var judgments = Judgments {}
  judgments.verdicts["gone"] = :suspect
  expect short_list(twelve_findings(), judgments).size == 10
}
