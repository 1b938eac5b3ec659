import test_tabs { BrowserTab, becomes_true, css }
import ./examples { Example }

pub fn wait_for_comparison(tab: BrowserTab) {
  expect becomes_true(10s, () => tab.count(css("main[aria-busy=true]")) == 0)
}

pub fn choose_example(tab: BrowserTab, example: Example) {
  tab.click("Examples")
  tab.click("{example.title} ({example.format})")
  wait_for_comparison(tab)
}

// Lines are separated by "|", to keep each log short.
pub fn paste_logs(tab: BrowserTab, passing: Str, failing: Str) {
  tab.click("Open your logs")
  tab.type("Passing log", passing.replace("|", "\n"))
  tab.type("Failing log", failing.replace("|", "\n"))
  tab.click("Compare")
  wait_for_comparison(tab)
}
