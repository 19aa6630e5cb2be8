import test_tabs { css, open_tab }
import ./views/steps { answer, click_letter, mark_done, start }

with test_tabs

test "the example says what the page is for, and an examiner's own inspection doesn't" {
  tab = open_tab("/")
  expect tab.is_visible(css(".welcome"))
  start(tab, "Kitchen", text: "אב")
  expect not tab.is_visible(css(".welcome"))
  expect tab.is_visible("This form never says that a parchment may be used. Only a rabbi can.")
}

test "every part fits a phone" {
  set_time_limit(120s)
  tab = open_tab("/")
  tab.resize(360, 740)
  click_letter(tab, 468)
  tab.click("Report")
  answer(tab, 3, "Touch up: add ink", words: "Square".repeat(20))
  mark_done(tab, 5)
  for shown in Part.all {
    tab.click(shown.label)
    expect not tab.overflows_horizontally(css("html"))
  }
}

test "clicking and typing at random never shows a name as to be erased" {
  set_time_limit(400s)
  tab = open_tab("/")
  for _ in 0..12 {
    tab.run_random_steps(10)
    expect tab.count(css(".name[data-work=rewrite], .name[data-work=scrape]")) == 0
  }
}
