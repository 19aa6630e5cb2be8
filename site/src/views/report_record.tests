// The report's record of answers and repairs, as the page shows it.
import test_tabs { BrowserTab }
import ./examiner {
  answer, answer_all, go_to, mark_done, move_fault, open_protected_mezuzah, open_report, questions,
  record_fault, record_lines, rule, save_and_reopen, totals,
}

with test_tabs

// The questions that the record quotes.
fn quoted(tab: BrowserTab) -> List<Text> {
  record_lines(tab)
    .filter_map(line => "{(try line.cut_text("Asked: “").1).cut_text("” Decision").0}")
}

test "the record quotes the questions on a held scraping and on a fault with no ruling" {
  set_time_limit(120s)
  tab = open_report()
  answer(tab, 1, "Leave as it is")
  answer(tab, 1, "Touch up: add ink")
  expect quoted(tab) == [
    "Touching letters. Scraping would take ink from a protected name. Is there a remedy that erases no name, and if not, what should be done with the parchment?",
    "Hole or tear. It has no ruling. Should it be left, touched up or rewritten?",
  ]
  expect totals(tab) == "2 | 15 | 230 | 247 of 713"
}

test "the record quotes whichever question on a name's missing letter was answered" {
  set_time_limit(120s)
  tab = open_protected_mezuzah()
  rule(tab, "Missing letter", "Touch up: add ink")
  record_fault(tab, 1, 10, "Missing letter")
  tab.click("Report")
  answer(tab, 1, "Touch up: add ink")
  expect quoted(tab) == [
    "Missing letter. It is on a protected name. The ruling on its kind is to add ink. Does that hold for a name too?",
  ]

  tab.click("Undo")
  answer(tab, 2, "Touch up: add ink")
  expect quoted(tab) == [
    "Missing letter. The ruling on its kind is to add ink. May the letter be added when those after it are already written?",
  ]
  expect questions(tab) == "In ligh"
}

test "the record quotes the question on a neighboring name as it was asked, whatever was decided" {
  set_time_limit(120s)
  (ruling, verb) = each(("Touch up: scrape ink", "scraped"), ("Rewrite, in order", "erased"))
  tab = open_protected_mezuzah()
  record_fault(tab, 21, 12, "Stray ink")
  tab.type("Ruling on this fault", ruling)
  tab.click("Report")
  answer(tab, 1, "Rewrite, in order")
  expect quoted(tab) == [
    "Stray ink. It is right next to a protected name. Can it be {verb} without taking any ink from the name?",
  ]
  expect totals(tab) == "0 | 28 | 0 | 28 of 713" and tab.is_visible("Mark done for fault 1")
}

fn expect_squared_off(tab: BrowserTab) {
  tab.click("Report")
  [entry] = record_lines(tab) else panic("there's one entry")
  expect entry.starts_with("Fault 4 (misshapen letter, line 15, letter 9): answered by Rabbi Levi")
  expect entry.ends_with("Decision: “Touch up: add ink”. His words: “Square off the corner”")
  expect totals(tab) == "2 | 15 | 2 | 19 of 713"
}

test "an answer outlasts a corrected line break, a reload and a file, but isn't in a new inspection" {
  set_time_limit(120s)
  tab = open_report()
  expect not tab.is_visible("Answers and repairs")
  answer(tab, 3, "Touch up: add ink", words: "Square off the corner")
  expect tab.is_visible("Answers and repairs")
  tab.click("Faults")
  go_to(tab, 14, 33)
  tab.click("Word down")
  expect_squared_off(tab)
  tab.reload()
  expect_squared_off(tab)

  save_and_reopen(tab)
  expect_squared_off(tab)
  tab.click("Copy as text")
  expect (tab.copied() else "").ends_with("ANSWERS AND REPAIRS\n- {record_lines(tab)[0]}")

  tab.click("New inspection")
  if each(true, false) {
    tab.click("Keep the open inspection’s text, names and rulings")
  }

  tab.click("Start")
  tab.click("Report")
  expect not tab.is_visible("Answers and repairs")
}

test "an answer keeps the letters that it was about, which follow a corrected line break" {
  set_time_limit(120s)
  tab = open_report()
  answer(tab, 1, "Set the parchment aside")
  [entered] = record_lines(tab) else panic("there's one entry")
  expect entered.starts_with("Fault 2 (touching letters, line 8, letters 27–28): answered")
  tab.click("Faults")
  move_fault(tab, 2, 9, 1)
  tab.click("Report")
  moved = "{entered} Fault 2 is now at line 9, letters 1–2."
  expect record_lines(tab) == [moved]

  tab.click("Faults")
  go_to(tab, 7, 26)
  tab.click("Word down")
  tab.click("Report")
  expect record_lines(tab) == [moved.replace("27–28", "31–32")]
}

test "a repair keeps the kinds and the letters that the scribe worked on, in a file too" {
  set_time_limit(120s)
  tab = open_report()
  mark_done(tab, 5)
  tab.click("Faults")
  move_fault(tab, 5, 22, 6)
  move_fault(tab, 6, 22, 1)
  tab.type("Fault", "Cracked ink")
  said = "Fault 5 (misshapen letter, line 21, letter 25): repaired by Ezra on 2027-01-09. Remedy: “Rewrite, in order”. This also repaired: Fault 6 (faded ink, line 22, letters 3–4). Fault 5 is now at line 22, letter 6. Fault 6 is now at line 22, letters 1–2, and recorded as cracked ink."
  tab.click("Report")
  expect record_lines(tab) == [said]
  tab.reload()
  tab.click("Report")
  expect record_lines(tab) == [said]

  save_and_reopen(tab)
  tab.click("Report")
  expect record_lines(tab) == [said]
}

test "an entry is withdrawn only once that's confirmed, and Undo covers the record" {
  set_time_limit(120s)
  tab = open_report()
  answer_all(tab)
  all = record_lines(tab)
  tab.click("Withdraw entry 2")
  tab.click("Cancel")
  expect all.size == 3 and record_lines(tab) == all
  tab.click("Withdraw entry 2")
  tab.click("Withdraw it")
  expect record_lines(tab) == [all[0], all[2]] and questions(tab) == "Fault 3 | In ligh"
  tab.click("Undo")
  expect record_lines(tab) == all
  tab.click("Undo")
  expect record_lines(tab) == all[..2]
  tab.click("Redo")
  expect record_lines(tab) == all
}

test "two tabs that withdraw the same entry don't take the next one too" {
  set_time_limit(120s)
  (first, second) = (open_report(), open_report())
  answer_all(first)
  for tab in [first, second] { tab.click("Withdraw entry 1") }
  for tab in [first, second] { tab.click("Withdraw it") }
  expect second.is_visible("The inspection has changed since you were asked, so nothing was done.")
  expect record_lines(first).size == 2
}
