import test_tabs { BrowserTab, becomes_true, css }
import ./examples { Example }

pub fn wait_for_comparison(tab: BrowserTab) {
  expect becomes_true(10s, () => tab.count(css("main[aria-busy=true]")) == 0)
}

pub fn choose_example(tab: BrowserTab, example: Example) {
  tab.click("Examples")
  tab.click("{example.title} ({example.format})")
  wait_for_comparison(tab)
}
