import ./comparing/comparison { Settings }
import ./comparing/helpers { Act, Clutter, cluttered, failing_log, passing_log }
import ./reading/bounds { Bounds }
import ./showing/helpers as showing { studied }
import ./study { Logs, Source }

test "a report has each suspect's rank, reasons, note and exact lines" {
  study = Study(Logs {
    passing: Source {
      name: "good.log",
      text: "[a] write x\n[b] read x\n\n[a] write x\n[b] read x",
    },
    failing: Source { name: "bad.log", text: "[b] read x\n[a] write x\n[b] read x\n[a] write x" },
  })

  var judgments = Judgments {}
  judgments.notes[study.comparison.findings[0].id] = "Lock it.\nSoon."
  expect report(study, judgments) == """
    # Suspected races

    1 of 1 finding, from comparing the passing log `good.log` with the failing log `bad.log`.

    ## 1. A read overtook a write on `x`

    **Possible (40).** One thread writes it while the other reads it.

    > Lock it.
    > Soon.

    Passing: `a` writes it, then `b` reads it.

        good.log:1: [a] write x
        good.log:2: [b] read x

    Failing: `b` reads it, then `a` writes it.

        bad.log:1: [b] read x
        bad.log:2: [a] write x

    They also swap in 1 other place:

    - passing lines 4 and 5, failing lines 3 and 4

    """
}

test "a long list of other places is cut short, and says so" {
  study = Study(Logs {
    passing: Source { name: "p", text: "[a] write x\n[b] read x\n".repeat(8) },
    failing: Source { name: "f", text: "[b] read x\n[a] write x\n".repeat(8) },
  })

  text = report(study, Judgments {})
  expect text.count("- passing lines") == 5 and text.ends_with("\n- and 2 more\n")
}

test "a carriage return inside a quoted line doesn't let the rest out of its block" {
  (a, b) = ("[a] write x, 50%\r# done\n", "[b] read x\n")
  study = Study(Logs {
    passing: Source { name: "p", text: a + b },
    failing: Source { name: "f", text: b + a },
  })

  expect report(study, Judgments {})
    .contains("\n\n    p:1: [a] write x, 50%\r    # done\n    p:2: [b] read x\n\n")
}

test "a report passes on the comparison's cautions" {
  study = Study(Logs {
    passing: Source { name: "p", text: "[a] one" },
    failing: Source { name: "f", text: "[a] two" },
  })

  expect report(study, Judgments {}).contains("Less than a quarter of the lines could be aligned.")
}

// The claim says that these lines are in the report. This also checks that each is under its own
// finding's heading, and that there are no others.
test "each finding's quotes and line numbers are those of the original logs" (
  acts: List<Act>,
  rounds: u8,
  clutter: List<Clutter>,
) {
  count = Int(rounds) % 8 + 1
  passing = cluttered(passing_log(acts.first_items(12)).repeat(count), clutter)
  failing = cluttered(failing_log(acts.first_items(12)).repeat(count), clutter.reversed())
  study = Study(Logs {
    passing: Source { name: "good.log", text: passing.text },
    failing: Source { name: "bad.log", text: failing.text },
  })

  findings = study.comparison.findings.first_items(10)
  entries = report(study, Judgments {}).split_text("\n## ").list()[1..]
  expect entries.size == findings.size
  for at, finding in findings {
    (a, b) = (finding.best().crossing.first.step, finding.best().crossing.second.step)
    var expected = [a.passing, b.passing].map(it => "    good.log:{it + 1}: {passing.lines[it]}")
    expected += [b.failing, a.failing].map(it => "    bad.log:{it + 1}: {failing.lines[it]}")
    for place in finding.places.first_items(6)[1..] {
      (c, d) = (place.crossing.first.step, place.crossing.second.step)
      expected.push(
        "- passing lines {c.passing + 1} and {d.passing + 1}, "
          + "failing lines {d.failing + 1} and {c.failing + 1}"
      )
    }

    if finding.places.size > 6 { expected.push("- and {finding.places.size - 6} more") }
    expect entries[at].starts_with("{at + 1}. ")
    found = entries[at].lines().filter(it => it.starts_with("    ") or it.starts_with("- "))
    expect found.join("\n") == expected.join("\n").replace("\r", "\r    ")
  }
}

test "a report says that a line was reworded, and quotes each log's own wording" {
  text = report(
    studied(
      "[a] wrote /d/x.json|[b] read /d/x.json",
      "[b] ERROR could not read /d/x.json: no such file|[a] wrote /d/x.json",
    ),
    Judgments {},
  )

  expect text.contains("## 1. A read overtook a write on `/d/x.json`\n\n**Likely (90).**")
  expect text.contains("A line was reworded in the failing run")
  expect text.lines().filter(line => line.starts_with("    ")) == [
    "    p:1: [a] wrote /d/x.json",
    "    p:2: [b] read /d/x.json",
    "    f:1: [b] ERROR could not read /d/x.json: no such file",
    "    f:2: [a] wrote /d/x.json",
  ]
}

test "a report says how many of a finding's other places have a reworded line" {
  study = studied(
    "[a] write x|[b] read x|[b] one|[a] write x|[b] read x|[b] two|[a] write x|[b] read x",
    "[b] can't read x|[a] write x|[b] one|[b] read x|[a] write x|[b] two|[b] can't read x|[a] write x",
  )

  expect report(study, Judgments {}).contains("in 2 other places (1 with a reworded line):")
}

test "a report on excerpts gives the texts as typed, and the whole files' line numbers" {
  (write, read) = ("[a] write x\n", "[b] read x\n")
  study = Study(
    Logs {
      passing: Source { name: "p", text: "\n`go` *now*\n{write}{read}{write}{read}<end>\n{write}" },
      failing: Source { name: "f", text: "\n\n{read}`go` *now*\n{read}{write}{read}{write}" },
    },
    Settings { bounds: Bounds { start: "`go` *now*", stop: "<end>" } },
  )

  expect report(study, Judgments {}) == """
    # Suspected races

    1 of 1 finding, from comparing the passing log `p` with the failing log `f`.

    Excerpts were compared: lines 2 to 7 of the passing log, and lines 4 to 8 of the failing log.

        Start at: `go` *now*
        Stop at: <end>

    ## 1. A read overtook a write on `x`

    **Possible (40).** One thread writes it while the other reads it.

    Passing: `a` writes it, then `b` reads it.

        p:3: [a] write x
        p:4: [b] read x

    Failing: `b` reads it, then `a` writes it.

        f:5: [b] read x
        f:6: [a] write x

    They also swap in 1 other place:

    - passing lines 5 and 6, failing lines 7 and 8

    """
}

test "a line that doesn't say what it does to a resource is said to touch it" {
  (write, use) = ("[a] wrote /d/x.json", "[b] mailed /d/x.json")
  text = report(studied("{write}|{use}", "{use}|{write}"), Judgments {})
  expect text.split_text("\n\n").list()[1..5] == [
    "1 of 1 finding, from comparing the passing log `p` with the failing log `f`.",
    "## 1. A use overtook a write on `/d/x.json`",
    "**Probably noise (20).** The lines don't both say whether they read or write it.",
    "Passing: `a` writes it, then `b` touches it.",
  ]
}
