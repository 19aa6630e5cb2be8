// Things that an examiner does, for the page tests.
import test_tabs { BrowserTab, css }

pub fn go_to(tab: BrowserTab, line: Int, letter: Int, count: Int = 1) {
  tab.type("Line", "{line}")
  tab.type("Letter", "{letter}")
  tab.type("How many", "{count}")
}

pub fn click_letter(tab: BrowserTab, at: Int) { tab.click(css(".sheet [data-at='{at}']")) }

pub fn count_letters(tab: BrowserTab, selector: Str) -> Int {
  tab.count(css(".sheet .letter{selector}"))
}

pub fn text_of(tab: BrowserTab, selector: Str) -> Text { tab.texts(css(selector)).join(" | ") }
