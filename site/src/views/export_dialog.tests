import test_tabs { BrowserTab, css, open_tab }

with test_tabs

fn downloaded_headings(tab: BrowserTab) -> List<Text> {
  tab.click("Download")
  file = tab.downloads().last() else panic("nothing was downloaded")
  expect file.name == "suspected-races.md"
  file.text().lines().filter(line => line.starts_with("## ")).map(line => line[3..])
}

test "what's dismissed is left out of the export" {
  tab = open_tab("/")
  tab.click("Finding 2, metrics.checkouts")
  for _ in 0..3 { tab.click(css(".verdicts button", text: "Dismiss")) }
  tab.click("Export short list (2)")
  expect downloaded_headings(tab) == [
    "1. A read overtook a write on `seats:show-42`",
    "5. A read overtook another read on `/etc/boxoffice/prices.yaml`",
  ]
}

test "once there are suspects, the export has only those" {
  tab = open_tab("/")
  tab.click("Finding 4, lock audit")
  tab.click("Suspect")
  tab.click("Export short list (1)")
  expect tab.is_visible("This has the 1 suspect that you marked.")
  expect downloaded_headings(tab) == ["4. A lock changed hands in another order on `lock audit`"]
}

test "there's nothing to export when everything is dismissed" {
  tab = open_tab("/")
  for _ in 0..5 { tab.click(css(".verdicts button", text: "Dismiss")) }
  expect tab.is_disabled("Export short list (0)")
}
