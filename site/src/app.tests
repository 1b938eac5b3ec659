import test_tabs { css, open_tab }
import ./helpers { choose_example, exported, paste_logs, wait_for_comparison }

with test_tabs

test "the page opens on an example, with its findings ranked" {
  tab = open_tab("/")
  expect tab.texts(css(".finding .name")) == [
    "seats:show-42", "metrics.checkouts", "/tmp/junit-5f3a9c/audit.log", "lock audit",
    "/etc/boxoffice/prices.yaml",
  ]
  expect tab.texts(css(".finding .what")) == [
    "A read overtook a write", "A write overtook another write", "A write overtook another write",
    "A lock changed hands in another order", "A read overtook another read",
  ]
  expect tab.texts(css(".finding .score"))
    == ["Likely · 100", "Likely · 60", "Possible · 40", "Probably noise · 15", "Probably noise · 0"]
}

test "the example in README.md gives the finding and the export that it shows" {
  passing = """
    09:15:01 [main] starting
    09:15:02 [saver-1] wrote /tmp/run-41/cart.json
    09:15:03 [mailer-1] read /tmp/run-41/cart.json items=2
    """
  failing = """
    16:40:11 [main] starting
    16:40:12 [mailer-7] read /tmp/run-98/cart.json items=0
    16:40:13 [saver-7] wrote /tmp/run-98/cart.json
    """
  tab = open_tab("/")
  paste_logs(tab, passing, failing)
  expect tab.texts(css(".detail h3")) == ["A read overtook a write on /tmp/run-41/cart.json"]
  expect tab.texts(css(".finding .score")) == ["Likely · 60"]
  expect tab.texts(css(".points")) == ["+40", "+20"]
  tab.click("Suspect")
  expect exported(tab) == """
    # Suspected races

    1 of 1 finding, from comparing the passing log `passing.log` with the failing log `failing.log`.

    ## 1. A read overtook a write on `/tmp/run-41/cart.json`

    **Likely (60).** One thread writes it while the other reads it. One of these lines reports a different number in the failing run.

    Passing: `saver-1` writes it, then `mailer-1` reads it.

        passing.log:2: 09:15:02 [saver-1] wrote /tmp/run-41/cart.json
        passing.log:3: 09:15:03 [mailer-1] read /tmp/run-41/cart.json items=2

    Failing: `mailer-7` reads it, then `saver-7` writes it.

        failing.log:2: 16:40:12 [mailer-7] read /tmp/run-98/cart.json items=0
        failing.log:3: 16:40:13 [saver-7] wrote /tmp/run-98/cart.json

    """
}

test "another example can be chosen, and is still there after a reload" {
  tab = open_tab("/")
  choose_example(tab, :cache)
  expect tab.texts(css(".finding .name")) == ["price:sku-7731", "queue analytics", "table staff"]
  tab.reload()
  expect tab.has_text(css(".summary"), "The price that came back")
    and tab.count(css(".finding")) == 3
}

test "a comparison that's overtaken by another choice never takes its place" {
  (last, first_finding) =
    each((Example.upload, "/tmp/thumbs2841907/b70d3a15.png"), (Example.seats, "seats:show-42"))
  tab = open_tab("/")
  for example in [Example.cache, last] {
    expect tab.is_visible("Comparing the logs…") == (example == last)
    tab.click("Examples")
    tab.click("{example.title} ({example.format})")
  }

  wait_for_comparison(tab)
  test_tabs.wait(1s)
  expect tab.has_text(css(".summary"), last.title)
    and tab.texts(css(".finding .name"))[0] == first_finding
}

// Of the 17, there are 3 lines only in the passing log, 8 only in the failing one, and 3 in each
// whose numbers changed.
test "the summary counts the lines that are left at each stage" {
  tab = open_tab("/")
  expect tab.texts(css(".stage dd")) == ["85", "75", "45", "17"]
  expect (tab.attribute(css(".stage:last-child"), "style") else "").contains("20%")
}

test "every section fits a phone" {
  tab = open_tab("/")
  tab.resize(360, 740)
  for section in ["Threads", "Identifiers", "Resources", "Races"] {
    tab.click(section)
    expect not tab.overflows_horizontally(css("html"))
  }
}

test "clicking and typing at random breaks nothing" {
  set_time_limit(180s)
  open_tab("/").run_random_steps(120)
}
