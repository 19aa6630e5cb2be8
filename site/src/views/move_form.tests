import test_tabs { BrowserTab, css, open_tab }
import ./examiner {
  answer, example_totals, fill_move, go_to, mark_done, move_fault, open_fault, outcomes, questions,
  record_fault, save_and_reopen, text_of, totals,
}

with test_tabs

fn place_of(tab: BrowserTab, number: Int) -> Text { text_of(tab, "[data-fault='{number}'] small") }

fn fields(tab: BrowserTab) -> List<Text> { ["Line", "Letter", "How many"].map(it => tab.value(it)) }

test "a moved fault keeps its number, kind and note, and its details stay open" {
  set_time_limit(120s)
  tab = open_tab("/")
  move_fault(tab, 1, 3, 14)
  expect text_of(tab, "#inspector .fault-title > *") == "1 | Cracked ink | Touch-up"
  expect tab.value("Note") == "A hairline crack along the roof, on the fold."
  expect fields(tab) == ["3", "14", "1"] and totals(tab) == example_totals
  record_fault(tab, 1, 1, "Hole or tear")
  expect text_of(tab, "#inspector .fault-number") == "7"
  tab.click("Report")
  expect tab.texts(css(".steps p"))[0]
    == "Fault 1: Add ink at line 3, letter 14. Letter 14 is the alef in “אנכי”."
}

test "a moved fault's step, questions and totals follow it" {
  set_time_limit(120s)
  tab = open_tab("/")
  move_fault(tab, 5, 21, 12)
  expect totals(tab) == "1 | 28 | 219 | 248 of 713"
  tab.click("Report")
  expect tab.texts(css(".steps p"))[1]
    .contains("line 21, letter 12 to the end, which is 28 letters")
  expect tab.texts(css(".questions p"))[3].starts_with(
    "Fault 5 (misshapen letter, line 21, letter 12) is right next to a protected name."
  )

  tab.click("Faults")
  move_fault(tab, 5, 21, 11)
  expect outcomes(tab).ends_with("Held | Held | Touch-up")
  expect totals(tab) == "3 | 0 | 245 | 248 of 713"
  tab.click("Report")
  expect tab.texts(css(".steps p"))[1]
    == "Fault 6: Add ink at line 22, letters 3–4. Letter 3 is the he in “הארץ”."
}

fn expect_scraping_proposed(tab: BrowserTab) {
  expect place_of(tab, 2) == "Line 9, letters 1–2" and totals(tab) == "3 | 15 | 230 | 248 of 713"
  tab.click("Report")
  expect tab.texts(css(".steps p"))[1]
    == "Fault 2: Scrape at line 9, letters 1–2. Letter 1 is the bet in “בכל”."
  expect questions(tab) == "Fault 3 | Fault 4 | In ligh"
  tab.click("Faults")
}

test "a move is one step of Undo, and outlasts a reload and a file" {
  set_time_limit(120s)
  tab = open_tab("/")
  move_fault(tab, 2, 9, 1)
  expect_scraping_proposed(tab)
  tab.click("Undo")
  expect place_of(tab, 2) == "Line 8, letters 27–28" and tab.is_disabled("Undo")
  expect text_of(tab, "#inspector .outcome") == "Held" and fields(tab) == ["8", "27", "2"]
  tab.click("Redo")
  tab.reload()
  expect_scraping_proposed(tab)

  save_and_reopen(tab)
  expect_scraping_proposed(tab)
}

test "a fault keeps its own ruling as it runs into the next line, and stays on its new letters" {
  set_time_limit(120s)
  tab = open_tab("/")
  open_fault(tab, 3)
  tab.type("Ruling on this fault", "Touch up: add ink")
  move_fault(tab, 3, 11, 31, count: 2)
  expect tab.value("Ruling on this fault") == "add_ink"
  expect place_of(tab, 3) == "Line 11, letter 31 to line 12, letter 1"
  expect totals(tab) == "3 | 15 | 232 | 250 of 713"
  go_to(tab, 11, 31)
  tab.click("Word down")
  expect place_of(tab, 3) == "Line 12, letters 3–4"
}

test "faults that start on the same letter are listed by number" {
  set_time_limit(120s)
  tab = open_tab("/")
  move_fault(tab, 1, 22, 3)
  expect text_of(tab, ".fault-list .fault-number") == "2 | 3 | 4 | 5 | 1 | 6"
  expect text_of(tab, "#inspector .outcome") == "Covered by 5"
  expect totals(tab) == "0 | 15 | 232 | 247 of 713"
  expect text_of(tab, ".sheet .pin") == "2 | 3 | 4 | 5 | 1,6"
  tab.click("Report")
  expect text_of(tab, "td:first-child") == "2 | 3 | 4 | 5 | 1 | 6"
}

test "a place that isn't there can't be confirmed, and the present one adds nothing to undo" {
  set_time_limit(120s)
  tab = open_tab("/")
  open_fault(tab, 1)
  tab.click("Move")
  for (line, letter, count, message) in [
    ("23", "13", "1", "The text has 22 lines."),
    ("22", "7", "1", "Line 22 has 6 letters."),
    ("22", "6", "2", "From there, the count can be from 1 to 1."),
    ("", "6", "1", ""),
    ("22", " ", "1", ""),
  ] {
    tab.type("Line", line)
    tab.type("Letter", letter)
    tab.type("How many", count)
    expect text_of(tab, "dialog .alert") == message and tab.is_disabled("Move fault")
    tab.press_in("Line", "enter")
  }

  tab.click("Cancel")
  tab.click("Move")
  expect fields(tab) == ["3", "13", "1"]
  tab.click("Move fault")
  expect not tab.is_visible(css("dialog")) and tab.is_disabled("Undo")
}

test "the new word is shown close up, and Cancel and Escape change nothing" {
  set_time_limit(120s)
  tab = open_tab("/")
  open_fault(tab, 2)
  before = tab.screen()
  fill_move(tab, 1, 5)
  expect text_of(tab, "dialog figcaption > *") == "Line 1, letters 5–6 | shin, resh"
  expect tab.count(css("dialog .letter")) == 5 and tab.count(css("dialog .selected")) == 2
  expect tab.attribute(css("dialog :not(.selected) + .selected"), "data-at") == "4"
  if each(true, false) { tab.click("Cancel") } else { tab.press("escape") }
  expect tab.screen() == before and tab.is_disabled("Undo")
}

test "the arrow keys go on from where the open fault now is" {
  set_time_limit(120s)
  tab = open_tab("/")
  move_fault(tab, 1, 5, 2)
  is_undone = each(true, false)
  if is_undone { tab.click("Undo") }
  tab.press_in(css(".sheet"), "left")
  expect fields(tab) == if is_undone { ["3", "14", "1"] } else { ["5", "3", "1"] }
}

test "the form warns that an answer will lapse, and the report then asks again" {
  set_time_limit(120s)
  tab = open_tab("/")
  tab.click("Report")
  answer(tab, 2, "Touch up: add ink")
  tab.click("Faults")
  open_fault(tab, 3)
  fill_move(tab, 11, 5)
  expect text_of(tab, "dialog .alert") == ""
  tab.type("Letter", "6")
  expect text_of(tab, "dialog .alert")
    == "The answer by Rabbi Levi will lapse, since it was about other letters."
  tab.click("Move fault")
  expect text_of(tab, ".governing") == "" and totals(tab) == example_totals

  tab.reload()
  tab.click("Report")
  expect questions(tab) == "Fault 2 | Fault 3 | Fault 4 | In ligh"
  expect text_of(tab, ".record p").ends_with("has lapsed, since the fault has been moved.")
}

test "the form won't move a repaired fault outside its repair" {
  set_time_limit(120s)
  tab = open_tab("/")
  tab.click("Report")
  mark_done(tab, 5)
  tab.click("Faults")
  open_fault(tab, 6)
  fill_move(tab, 21, 24)
  expect tab.is_disabled("Move fault") and tab.has_text(css("dialog"), "first withdraw the repair")
  tab.type("Letter", "26")
  tab.click("Move fault")
  expect place_of(tab, 6) == "Line 21, letters 26–27"
  expect text_of(tab, "#inspector .outcome") == "Repaired"
}

test "the form follows another tab's changes, and a move undoes none of them" {
  set_time_limit(120s)
  (first, second) = (open_tab("/"), open_tab("/"))
  open_fault(first, 1)
  first.click("Move")
  move_fault(second, 1, 4, 2)
  expect fields(first) == ["4", "2", "1"]
  first.type("Letter", "3")
  second.type("Note", "Deeper than it looks")
  first.click("Move fault")
  expect place_of(second, 1) == "Line 4, letter 3" and first.value("Note") == "Deeper than it looks"

  first.click("Move")
  second.click("Remove fault")
  expect not first.is_visible("Move fault")
}

test "a moved fault is asked about again, if its ruling isn't the remedy that has lapsed" {
  set_time_limit(120s)
  tab = open_tab("/")
  tab.click("Report")
  is_stricter = each(true, false)
  answer(tab, 2, if is_stricter { "Rewrite, in order" } else { "Touch up: add ink" })
  tab.click("Faults")
  open_fault(tab, 3)
  tab.type("Ruling on this fault", "Touch up: add ink")
  move_fault(tab, 3, 11, 5, count: 2)
  tab.click("Report")
  expect totals(tab) == "3 | 15 | 232 | 250 of 713"
  expect questions(tab)
    == "Fault 2 | Fault 4 | {if is_stricter { "Fault 3 | " } else { "" }}In ligh"
  if not is_stricter { return }

  tab.click("Undo")
  expect questions(tab) == "Fault 2 | Fault 3 | Fault 4 | In ligh"
  expect tab.texts(css(".questions p"))[1].contains("Rewriting in order would reach 371 letters")
}
