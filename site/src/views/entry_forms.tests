import test_tabs { BrowserTab, css, open_tab }
import ./steps { answer, fill_answer, open_fault, questions, record_fault, start, text_of, totals }

with test_tabs

fn open_report() -> BrowserTab {
  tab = open_tab("/")
  tab.click("Report")
  tab
}

fn answer_all(tab: BrowserTab) {
  for decision in ["Leave as it is", "Touch up: add ink", "Touch up: add ink"] {
    answer(tab, 1, decision)
  }
}

test "answers close their questions, and a fault's details say whose governs it" {
  set_time_limit(120s)
  tab = open_report()
  answer_all(tab)
  expect totals(tab) == "3 | 15 | 0 | 18 of 713" and questions(tab) == "In ligh"
  expect tab.is_visible("Answered by Rabbi Levi on 2027-01-08: “Leave as it is”")

  tab.click("Rulings")
  expect text_of(tab, ".rulings small") == "1 fault | 1 fault | 1 fault"
  expect tab.count(css(".is-needed")) == 0
  tab.type("Ruling on Misshapen letter", "Leave as it is")
  expect totals(tab) == "5 | 0 | 0 | 5 of 713"

  tab.click("Faults")
  open_fault(tab, 4)
  expect text_of(tab, ".governing")
    == "The answer by Rabbi Levi on 2027-01-08 governs this fault, ahead of any ruling: “Touch up: add ink”."
  open_fault(tab, 5)
  expect text_of(tab, ".governing") == ""
}

test "an answer needs a name, a date and a decision" {
  set_time_limit(120s)
  tab = open_report()
  fill_answer(tab, 1, "Leave as it is")
  expect not tab.is_disabled("Enter answer")
  (field, typed) = each(("Rabbi", " \u{a0}"), ("On", ""), ("Decision", "Choose what he decided…"))
  tab.type(field, typed)
  expect tab.is_disabled("Enter answer")
  tab.press_in("Rabbi", "enter")
  tab.click("Cancel")
  expect questions(tab) == "Fault 2 | Fault 3 | Fault 4 | In ligh" and tab.is_disabled("Undo")
}

test "a question about words takes no answer" {
  tab = open_tab("/")
  start(tab, "Kitchen", text: "אב יהוה")
  record_fault(tab, 1, 1, "Hole or tear")
  tab.click("Report")
  expect questions(tab) == "Fault 1 | Words t | In ligh"
  expect tab.is_visible("Answer question 1") and not tab.is_visible("Answer question 2")
}

test "an answer can't be entered once another tab has changed its fault" {
  set_time_limit(120s)
  (first, second) = (open_report(), open_tab("/"))
  fill_answer(first, 2, "Touch up: add ink")
  open_fault(second, 3)
  second.type("Fault", "Other fault")
  expect first.is_disabled("Enter answer") and first.has_text(css("dialog"), "no longer open")

  second.click("Undo")
  first.click("Enter answer")
  expect totals(second) == "2 | 15 | 232 | 249 of 713"
}
