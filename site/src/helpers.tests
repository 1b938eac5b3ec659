import test_tabs { BrowserTab, becomes_true, css }
import ./examples { Example }

pub fn wait_for_comparison(tab: BrowserTab) {
  expect becomes_true(10s, () => tab.count(css("main[aria-busy=true]")) == 0)
}

pub fn choose_example(tab: BrowserTab, example: Example) {
  tab.click("Examples")
  tab.click("{example.title} ({example.format})")
  wait_for_comparison(tab)
}

// Lines are separated by "|", to keep each log short.
pub fn paste_logs(tab: BrowserTab, passing: Str, failing: Str) {
  tab.click("Open your logs")
  tab.type("Passing log", passing.replace("|", "\n"))
  tab.type("Failing log", failing.replace("|", "\n"))
  tab.click("Compare")
  wait_for_comparison(tab)
}

pub fn exported(tab: BrowserTab) -> Text {
  tab.press("e")
  tab.click("Download")
  tab.click("Close")
  file = tab.downloads().last() else panic("nothing was downloaded")
  file.text()
}

// For logs that would take too long to type.
pub fn drop_logs(tab: BrowserTab, passing: Str, failing: Str) {
  tab.add_file("pass.log", "text/plain", passing.bytes)
  tab.add_file("fail.log", "text/plain", failing.bytes)
  tab.click("Open your logs")
  tab.drop_files(css(".slot.passing"), ["pass.log", "fail.log"])
  expect becomes_true(5s, () => not tab.is_disabled("Compare"))
  tab.click("Compare")
  wait_for_comparison(tab)
}
