import test_tabs { css, open_tab }
import ./views/examiner {
  answer, click_letter, mark_done, open_protected_mezuzah, outcomes, record_fault, rule, start,
  totals,
}

with test_tabs

test "the example says what the page is for, and an examiner's own inspection doesn't" {
  tab = open_tab("/")
  expect tab.is_visible(css(".welcome"))
  start(tab, "Kitchen", text: "אב")
  expect not tab.is_visible(css(".welcome"))
  expect tab.is_visible("This form never says that a parchment may be used. Only a rabbi can.")
}

test "the inspection in README.md runs as shown" {
  set_time_limit(120s)
  tab = open_protected_mezuzah()
  rule(tab, "Misshapen letter", "Rewrite, in order")
  record_fault(tab, 15, 4, "Misshapen letter")
  record_fault(tab, 21, 25, "Misshapen letter")
  expect outcomes(tab) == "Held | Rewriting" and totals(tab) == "0 | 15 | 230 | 245 of 713"

  tab.click("Report")
  expect tab.texts(css(".questions p")) == [
    "Fault 1 (misshapen letter, line 15, letter 4). Rewriting in order would reach 245 letters and 2 protected names, the first at line 15, letters 25–28. Is there a remedy that erases no name, and if not, what should be done with the parchment?",
    "In light of this report, and of any work that’s done, may the parchment be used?",
  ]
  expect tab.texts(css(".steps p")) == [
    "Fault 2: Erase from line 21, letter 25 to the end, which is 15 letters, and write that again in order. Letter 25 is the kaf in “כימי”.",
  ]
}

test "every part fits a phone" {
  set_time_limit(120s)
  tab = open_tab("/")
  tab.resize(360, 740)
  click_letter(tab, 468)
  tab.click("Report")
  answer(tab, 3, "Touch up: add ink", words: "Square".repeat(20))
  mark_done(tab, 5)
  for shown in Part.all {
    tab.click(shown.label)
    expect not tab.overflows_horizontally(css("html"))
  }
}

test "clicking and typing at random never shows a name as to be erased" {
  set_time_limit(400s)
  tab = open_tab("/")
  for _ in 0..12 {
    tab.run_random_steps(10)
    expect tab.count(css(".name[data-work=rewrite], .name[data-work=scrape]")) == 0
  }
}
