import test_tabs { BrowserTab, becomes_true, css }
import ./examples { Example }
import ./reading/helpers { with_breaks }

pub fn wait_for_comparison(tab: BrowserTab) {
  expect becomes_true(10s, () => tab.count(css("main[aria-busy=true]")) == 0)
}

pub fn choose_example(tab: BrowserTab, example: Example) {
  tab.click("Examples")
  tab.click("{example.title} ({example.format})")
  wait_for_comparison(tab)
}

// Opens the dialog, and leaves it open with the two logs in it.
pub fn type_logs(tab: BrowserTab, passing: Str, failing: Str) {
  tab.click("Open your logs")
  tab.type("Passing log", with_breaks(passing))
  tab.type("Failing log", with_breaks(failing))
}

pub fn press_compare(tab: BrowserTab) {
  tab.click("Compare")
  wait_for_comparison(tab)
}

pub fn paste_logs(tab: BrowserTab, passing: Str, failing: Str) {
  type_logs(tab, passing, failing)
  press_compare(tab)
}

pub fn exported(tab: BrowserTab) -> Text {
  tab.press("e")
  tab.click("Download")
  tab.click("Close")
  file = tab.downloads().last() else panic("nothing was downloaded")
  file.text()
}

// These two are for logs that would take too long to type. The first leaves the dialog open.
pub fn offer_files(tab: BrowserTab, passing: Str, failing: Str) {
  tab.add_file("pass.log", "text/plain", passing.bytes)
  tab.add_file("fail.log", "text/plain", failing.bytes)
  tab.click("Open your logs")
  tab.drop_files(css(".slot.passing"), ["pass.log", "fail.log"])
  expect becomes_true(5s, () => not tab.is_disabled("Compare"))
}

pub fn drop_logs(tab: BrowserTab, passing: Str, failing: Str) {
  offer_files(tab, passing, failing)
  press_compare(tab)
}

pub fn selected_rank(tab: BrowserTab) -> List<Text> { tab.texts(css("[aria-current=true] .rank")) }
