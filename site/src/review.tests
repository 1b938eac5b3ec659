import ./comparing/comparison { compare }
import ./comparing/split { Split }

fn twelve_findings() -> List<Finding> {
  passing = List.filled_by(12, n => "[a] write /f{n}\n[b] read /f{n}\n").join("")
  failing = List.filled_by(12, n => "[b] read /f{n}\n[a] write /f{n}\n").join("")
  compare(passing, failing).findings
}

test "the short list is the top ten that aren't dismissed, until there are suspects" {
  findings = twelve_findings()
  var review = Review {}
  review.verdicts[findings[1].id] = :dismissed
  expect short_list(findings, review) == [0, 2, 3, 4, 5, 6, 7, 8, 9, 10]
  review.verdicts[findings[11].id] = :suspect
  review.verdicts[findings[4].id] = :suspect
  expect short_list(findings, review) == [4, 11]
}

test "a verdict on a finding that has gone counts for nothing" {
  var review = Review {}
  review.verdicts["gone"] = :suspect
  expect short_list(twelve_findings(), review).size == 10
}

test "a review that was saved before there were splits still loads" {
  review = json.decode<Review>(
    `{"verdicts":{"x":"suspect"},"notes":{"x":"Lock it."},"settings":{"format":{"thread_field":"","watched":["n"]},"pins":[{"passing":"a","failing":"b"}]}}`
  )

  expect (review.verdict("x"), review.note("x")) == (Verdict.suspect, "Lock it.")
  expect review.settings.pins.size == 1 and review.settings.splits.is_empty()
}

test "a review that was saved before there were excerpts still loads, and is of the whole logs" {
  review = json.decode<Review>(
    `{"verdicts":{},"notes":{},"settings":{"format":{"thread_field":"[2]","watched":[]},"pins":[],"splits":[{"passing":4,"failing":7}]}}`
  )

  expect review.settings.splits == [Split { passing: 4, failing: 7 }]
  expect review.settings.format.thread_field == "[2]" and review.settings.bounds.is_empty()
}

test "a verdict and a note that were saved under a number sign still count, until they're changed" {
  (write, read) = ("[a] wrote order #17\n", "[b] read order #17\n")
  id = compare(write + read, read + write).findings[0].id
  saved_id =
    "order #17\norder #17\n[ <thread> ] read order # <id> \n[ <thread> ] wrote order # <id> "
  var review = Review {}
  (review.verdicts[saved_id], review.notes[saved_id]) = (:dismissed, "Fine.")
  expect review.with_current_ids().verdict(id) == :dismissed
  review.verdicts[id] = :undecided
  expect review.with_current_ids().verdict(id) == :undecided
  expect review.with_current_ids().note(id) == "Fine."
}
