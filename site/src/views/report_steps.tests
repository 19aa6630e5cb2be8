// How the page's steps help a scribe to find their letters.
import test_tabs { css }
import ./examiner {
  mark_done, move_fault, open_fault, open_protected_mezuzah, open_report, record_fault, text_of,
  totals,
}

with test_tabs

test "a step names its letter and its word, and warns of a missing word before it" {
  set_time_limit(120s)
  tab = open_protected_mezuzah()
  record_fault(tab, 21, 1, "Missing letter", count: 3)
  record_fault(tab, 21, 5, "Stray ink")
  tab.type("Ruling on this fault", "Touch up: scrape ink")
  tab.click("Report")
  step = "Fault 2: Scrape at line 21, letter 5. Letter 5 is the shin in “נשבע”."
  expect text_of(tab, ".steps p")
    == "{step} The count differs on the parchment, since this line has a missing or extra letter before it: fault 1."
  expect tab.is_visible("Places count the text as it should read, without spaces.")
  expect totals(tab) == "1 | 0 | 0 | 1 of 713"

  tab.click("Faults")
  move_fault(tab, 1, 21, 12)
  tab.click("Report")
  expect text_of(tab, ".steps p") == step
}

test "a step scrapes only the extra letter, and names a letter of a name without spelling it" {
  set_time_limit(120s)
  tab = open_protected_mezuzah()
  record_fault(tab, 21, 2, "Extra letter", count: 2)
  tab.type("Ruling on this fault", "Touch up: scrape ink")
  record_fault(tab, 21, 12, "Misshapen letter")
  tab.type("Ruling on this fault", "Rewrite, in order")
  tab.click("Report")
  rewriting = "Fault 2: Erase from line 21, letter 12 to the end, which is 28 letters, and write that again in order. Letter 12 is the lamed in “לאבתיכם”."
  expect tab.texts(css(".steps p")) == [
    "Fault 1: Scrape only the extra letter at line 21, letters 2–3, and leave the letters that belong at that place. Letter 2 is the shin in “אשר”.",
    "{rewriting} The count differs on the parchment, since this line has a missing or extra letter before it: fault 1.",
  ]
  expect totals(tab) == "2 | 28 | 0 | 30 of 713"
  mark_done(tab, 1)
  expect text_of(tab, ".steps p") == rewriting

  tab.click("Faults")
  record_fault(tab, 13, 19, "Cracked ink")
  tab.type("Ruling on this fault", "Touch up: add ink")
  tab.click("Report")
  tab.click("Copy as text")
  on_screen = text_of(tab, "body")
  tab.set_printing(true)
  for said in [on_screen, text_of(tab, "body"), tab.copied() else ""] {
    expect said.contains("Letter 19 is the yod in a word that this report doesn’t spell out.")
    expect said.contains("Places count the text as it should read") and not said.contains("יהוה")
  }
}

test "a step warns of a missing letter before it only while that isn't repaired" {
  set_time_limit(120s)
  tab = open_report()
  mark_done(tab, 1)
  tab.click("Faults")
  open_fault(tab, 1)
  tab.type("Fault", "Missing letter")
  record_fault(tab, 3, 37, "Faded ink", count: 2)
  tab.click("Report")
  step = "Fault 7: Add ink at line 3, letter 37 to line 4, letter 1. Letter 37 is the final mem in “ושננתם”."
  expect tab.texts(css(".steps p"))[0] == step and totals(tab) == "2 | 15 | 232 | 249 of 713"

  tab.click("Withdraw entry 1")
  tab.click("Withdraw it")
  expect tab.texts(css(".steps p"))[0]
    == "{step} The count differs on the parchment, since this line has a missing or extra letter before it: fault 1."
  expect totals(tab) == "2 | 15 | 232 | 249 of 713"
}
