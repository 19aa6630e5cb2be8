import test_tabs { css, open_tab, role }
import ./examiner {
  answer, answer_all, count_letters, example_totals, fill_answer, fill_repair, mark_done,
  move_fault, open_fault, open_report, outcomes, questions, record_fault, record_lines, start,
  text_of, totals,
}

with test_tabs

test "answers close their questions, and a fault's details say whose governs it" {
  set_time_limit(120s)
  tab = open_report()
  answer_all(tab)
  expect totals(tab) == "3 | 15 | 0 | 18 of 713" and questions(tab) == "In ligh"
  expect tab.is_visible("Answered by Rabbi Levi on 2027-01-08: “Leave as it is”")

  tab.click("Rulings")
  expect text_of(tab, ".rulings small") == "1 fault | 1 fault | 1 fault"
  expect tab.count(css(".is-needed")) == 0
  tab.type("Ruling on Misshapen letter", "Leave as it is")
  expect totals(tab) == "5 | 0 | 0 | 5 of 713"

  tab.click("Faults")
  open_fault(tab, 4)
  expect text_of(tab, ".governing")
    == "The answer by Rabbi Levi on 2027-01-08 governs this fault, ahead of any ruling: “Touch up: add ink”."
  open_fault(tab, 5)
  expect text_of(tab, ".governing") == ""
}

test "an answer needs a name, a date and a decision" {
  set_time_limit(120s)
  tab = open_report()
  fill_answer(tab, 1, "Leave as it is")
  expect not tab.is_disabled("Enter answer")
  (field, typed) =
    each(("[autofocus]", " \u{a0}"), ("[type=date]", ""), ("select", "Choose what he decided…"))
  tab.type(css("dialog {field}"), typed)
  expect tab.is_disabled("Enter answer")
  tab.press_in("Rabbi", "enter")
  tab.click("Cancel")
  expect questions(tab) == "Fault 2 | Fault 3 | Fault 4 | In ligh" and tab.is_disabled("Undo")
}

test "Escape asks before it throws away the rabbi's words" {
  tab = open_report()
  fill_answer(tab, 1, "Leave as it is")
  tab.type("His words", "They barely touch")
  tab.press("escape")
  tab.click("Keep editing")
  expect tab.value("His words") == "They barely touch"
}

test "a question about words takes no answer" {
  tab = open_tab("/")
  start(tab, "Kitchen", text: "אב יהוה")
  record_fault(tab, 1, 1, "Hole or tear")
  tab.click("Report")
  expect questions(tab) == "Fault 1 | Words t | In ligh"
  expect tab.is_visible("Answer question 1") and not tab.is_visible("Answer question 2")
}

test "an answer can't be entered once another tab has changed its fault" {
  set_time_limit(120s)
  (first, second) = (open_report(), open_tab("/"))
  fill_answer(first, 2, "Touch up: add ink")
  open_fault(second, 3)
  second.type("Fault", "Other fault")
  expect first.is_disabled("Enter answer") and first.has_text(css("dialog"), "no longer open")

  second.click("Undo")
  first.click("Enter answer")
  expect totals(second) == "2 | 15 | 232 | 249 of 713"
}

test "a parchment that's set aside has no question or work on any tab, and one total" {
  set_time_limit(120s)
  tab = open_report()
  answer(tab, 3, "Set the parchment aside")
  expect text_of(tab, ".paper > :first-child")
    == "This parchment was set aside by Rabbi Levi on 2027-01-08."
  expect tab.count(css(".questions, .steps li, .caution")) == 0
  expect text_of(tab, ".disclaimer").ends_with("Only a rabbi can.")
  expect text_of(tab, "td .reach:not(rect)")
    == "1 letter | 2 letters | Not known | 245 letters | 15 letters | 2 letters"
  for part in ["Report", "Names", "Rulings", "Faults"] {
    tab.click(part)
    expect totals(tab) == "248 of 713" and tab.is_visible(css(".set-aside"))
    expect tab.count(css("[data-work=add_ink], [data-work=scrape], [data-work=rewrite]")) == 0
    expect tab.count(css(".reach.add_ink, .reach.rewrite")) == 0
  }

  open_fault(tab, 4)
  tab.click("Remove fault")
  expect totals(tab) == "18 of 713"
  record_fault(tab, 1, 1, "Faded ink")
  expect totals(tab) == "19 of 713" and count_letters(tab, "[data-work=held]") == 19
  expect outcomes(tab) == "Set aside | Set aside | Set aside | No ruling | Set aside | Set aside"
  tab.click("Undo")

  tab.click("Report")
  expect record_lines(tab)[0].starts_with("Fault 4, which was removed")
  tab.click("Withdraw entry 1")
  tab.click("Withdraw it")
  expect totals(tab) == "1 | 15 | 2 | 18 of 713" and questions(tab) == "Fault 2 | Fault 3 | In ligh"
}

test "fitness can only be answered by setting aside, which the list of inspections marks" {
  set_time_limit(120s)
  tab = open_report()
  answer(tab, 3, "Set the parchment aside")
  for title in ["Kitchen", "Study"] { start(tab, title, text: "אב") }
  tab.click("Report")
  fill_answer(tab, 1, "Set the parchment aside")
  expect text_of(tab, "dialog option") == "Choose what he decided… | Set the parchment aside"
  tab.click("Enter answer")
  tab.click("Inspections")
  expect tab.texts(role(:menuitemradio)) == ["Kitchen", "Study Set aside", "The example Set aside"]
}

test "a step that's marked done is gone, and its faults are listed as repaired" {
  set_time_limit(120s)
  tab = open_report()
  expect tab.count(css(".steps button")) == 2 and tab.is_visible(css(".caution"))
  fill_repair(tab, 5)
  expect tab.has_text(css("dialog"), "This also repairs fault 6.")
  for (field, good) in [("[autofocus]", "Ezra"), ("[type=date]", "2027-01-09")] {
    tab.type(css("dialog {field}"), "")
    expect tab.is_disabled("Enter repair")
    tab.type(css("dialog {field}"), good)
  }

  tab.click("Enter repair")
  expect totals(tab) == "1 | 0 | 247 | 248 of 713" and not tab.is_visible(css(".caution"))
  expect text_of(tab, "td .reach:not(rect)").ends_with("245 letters | None | None")
  expect record_lines(tab) == [
    "Fault 5 (misshapen letter, line 21, letter 25): repaired by Ezra on 2027-01-09. Remedy: “Rewrite, in order”. This also repaired: Fault 6 (faded ink, line 22, letters 3–4).",
  ]

  tab.click("Faults")
  record_fault(tab, 22, 3, "Faded ink")
  expect outcomes(tab) == "Touch-up | Held | No ruling | Held | Repaired | Repaired | Touch-up"
  expect totals(tab) == "2 | 0 | 246 | 248 of 713"
}

test "a step waits for its fault's question to be answered" {
  set_time_limit(120s)
  tab = open_tab("/")
  start(tab, "Front door")
  record_fault(tab, 21, 12, "Hole or tear")
  tab.click("Report")
  answer(tab, 1, "Rewrite, in order")
  expect tab.is_visible("Answer its question first") and tab.count(css(".steps button")) == 0
  answer(tab, 1, "Rewrite, in order")
  mark_done(tab, 1)
  expect text_of(tab, ".conclusion").ends_with("There may be others.")
  expect questions(tab) == "Words t | In ligh"
}

test "a repair can't take in a fault that another tab records while it's being entered" {
  set_time_limit(120s)
  (first, second) = (open_report(), open_tab("/"))
  fill_repair(first, 5)
  record_fault(second, 22, 1, "Faded ink")
  expect first.is_disabled("Enter repair") and first.has_text(css("dialog"), "can no longer")
}

test "an entry is refused once another tab moves its fault, even by undoing a move first" {
  set_time_limit(120s)
  (first, second) = (open_report(), open_tab("/"))
  (number, confirm) = each((3, "Enter answer"), (1, "Enter repair"))
  move_fault(second, number, 3, 14)
  if number == 3 { fill_answer(first, 1, "Touch up: add ink") } else { fill_repair(first, 1) }
  expect not first.is_disabled(confirm)
  if each(true, false) { second.click("Undo") }
  move_fault(second, number, 3, 15)
  expect first.is_disabled(confirm) and first.has_text(css("dialog"), "no longer")
}

test "a fault is asked about again if changing its kind goes against a rabbi's remedy" {
  set_time_limit(120s)
  tab = open_report()
  answer(tab, 2, "Rewrite, in order")
  tab.click("Faults")
  open_fault(tab, 3)
  tab.type("Fault", "Cracked ink")
  tab.click("Report")
  expect totals(tab) == "2 | 15 | 232 | 249 of 713"
  expect tab.texts(css(".steps p"))[1].starts_with("Fault 3: Add ink at line 11, letter 5.")
  expect questions(tab) == "Fault 2 | Fault 4 | Fault 3 | In ligh"
  expect tab.texts(css(".questions p"))[2]
    == "Fault 3 (cracked ink, line 11, letter 5) was answered by Rabbi Levi on 2027-01-08: “Rewrite, in order”. That answer has lapsed. Ruled for its kind: “Touch up: add ink”. Which remedy applies now?"
  expect not tab.is_visible("Mark done for fault 3")

  answer(tab, 3, "Touch up: add ink")
  tab.reload()
  tab.click("Report")
  expect questions(tab) == "Fault 2 | Fault 4 | In ligh" and tab.is_visible("Mark done for fault 3")
}

test "a fault is asked about again if protecting its word lapses a rabbi's remedy" {
  set_time_limit(120s)
  tab = open_report()
  answer(tab, 2, "Leave as it is")
  tab.click("Faults")
  open_fault(tab, 3)
  tab.type("Ruling on this fault", "Touch up: add ink")
  expect totals(tab) == example_totals
  tab.click("Names")
  tab.click("Protect בשדך")
  expect totals(tab) == "2 | 15 | 232 | 249 of 713"

  tab.click("Report")
  expect tab.texts(css(".questions p")).filter(it => it.starts_with("Fault 3")) == [
    "Fault 3 (hole or tear, line 11, letter 5) was answered by Rabbi Levi on 2027-01-08: “Leave as it is”. That answer has lapsed. Ruled for this fault: “Touch up: add ink”. Which remedy applies now?",
  ]
  expect tab.texts(css(".steps p"))[1]
    == "Fault 3: Add ink at line 11, letter 5. This is on a protected name, so take no ink away. Letter 5 is the shin in a word that this report doesn’t spell out."
  expect not tab.is_visible("Mark done for fault 3")
  expect record_lines(tab)[0]
    .ends_with("This answer has lapsed, since the protection on or beside the fault has changed.")
}

test "a hole with no ruling isn't repaired by another fault's rewriting, and keeps its question" {
  set_time_limit(120s)
  tab = open_tab("/")
  record_fault(tab, 22, 1, "Hole or tear")
  tab.click("Report")
  fill_repair(tab, 5)
  expect text_of(tab, "dialog .muted").ends_with("This also repairs fault 6.")
  tab.click("Enter repair")
  expect record_lines(tab)[0]
    .ends_with("This also repaired: Fault 6 (faded ink, line 22, letters 3–4).")
  expect questions(tab) == "Fault 2 | Fault 3 | Fault 4 | Fault 7 | In ligh"
  expect totals(tab) == "1 | 0 | 247 | 248 of 713"

  tab.click("Faults")
  expect outcomes(tab).ends_with("Repaired | No ruling | Repaired")
  expect count_letters(tab, ".faulty[data-at='707']") == 1
  expect count_letters(tab, ".repaired[data-at='707']") == 0
    and count_letters(tab, ".repaired") == 3
}
