import test_tabs { BrowserTab, css, open_tab }
import ../rules/mezuzah
import ../views/examiner {
  choose, click_letter, count_letters, example_totals, open_fault, record_fault, start, text_of,
  totals,
}

with test_tabs

test "work is still there after a reload" {
  tab = open_tab("/")
  record_fault(tab, 4, 1, "Cracked ink", count: 3)
  tab.type("Note", "On the fold")
  tab.reload()
  open_fault(tab, 7)
  expect totals(tab) == "4 | 15 | 232 | 251 of 713" and tab.value("Note") == "On the fold"
}

test "Undo takes back a run of typing at once, and then the fault" {
  tab = open_tab("/")
  expect tab.is_disabled("Undo")
  record_fault(tab, 4, 1, "Cracked ink")
  tab.type("Note", "On the fold")
  tab.click("Undo")
  expect tab.value("Note") == ""
  tab.click("Undo")
  expect totals(tab) == example_totals and tab.is_disabled("Undo")
  tab.click("Redo")
  expect totals(tab) == "2 | 15 | 232 | 249 of 713"
}

test "an undone fault's number isn't given to another" {
  tab = open_tab("/")
  record_fault(tab, 4, 1, "Cracked ink")
  tab.click("Undo")
  record_fault(tab, 5, 1, "Hole or tear")
  expect text_of(tab, ".fault-list .fault-number") == "1 | 8 | 2 | 3 | 4 | 5 | 6"
}

test "keys undo a removal and clear the selection" {
  tab = open_tab("/")
  open_fault(tab, 4)
  tab.click("Remove fault")
  tab.press_in(css(".sheet"), "ctrl+z")
  expect totals(tab) == example_totals and count_letters(tab, ".selected") == 1
  tab.press("escape")
  expect count_letters(tab, ".selected") == 0
}

test "Undo asks before it unmarks a name, and a no leaves the history as it was" {
  tab = open_tab("/")
  tab.click("Names")
  click_letter(tab, 707)
  tab.click("Protect על")
  tab.press_in(css(".sheet"), "ctrl+z")
  expect tab.is_visible("The form may then propose erasing line 22, letters 1–2.")
  tab.click("Cancel")
  expect count_letters(tab, ".name") == 47 and tab.is_disabled("Redo")
  tab.click("Undo")
  tab.click("Stop protecting")
  expect count_letters(tab, ".name") == 45 and tab.is_disabled("Undo")
  tab.click("Redo")
  expect count_letters(tab, ".name") == 47
}

test "Undo warns of erasing only if a word would be left unprotected" {
  tab = open_tab("/")
  start(tab, "Front door")
  tab.click("Names")
  tab.click("Protect the 12 undecided")
  tab.click("Undo")
  expect not text_of(tab, "dialog").contains("eras")
  expect text_of(tab, "dialog").contains("stay protected until you decide")
  tab.click("Unmark")
  expect tab.is_visible("Protect the 12 undecided")

  click_letter(tab, 0)
  tab.click("Protect שמע")
  tab.click("Undo")
  expect tab.is_visible("The form may then propose erasing line 1, letters 1–3.")
}

test "Undo warns of just the part of a word that's outside an undecided one" {
  tab = open_tab("/")
  start(tab, "Kitchen", text: "אב שדי גד")
  tab.click("Edit text")
  tab.type("Text", "אבשדיגד")
  tab.click("Save text")
  tab.click("Names")
  click_letter(tab, 0)
  tab.click("Protect אבשדיגד")
  tab.click("Undo")
  expect tab.is_visible("Stop protecting this word?")
  expect tab.is_visible(
    "The form may then propose erasing line 1, letters 1–2; line 1, letters 6–7."
  )
}

test "Redo asks again before it unmarks a name" {
  tab = open_tab("/")
  tab.click("Names")
  tab.click(css("[data-word='681'] .ordinary"))
  tab.click("Stop protecting")
  tab.click("Undo")
  tab.click("Redo")
  (answer, letters) = each(("Cancel", 45), ("Stop protecting", 41))
  tab.click(answer)
  expect count_letters(tab, ".name") == letters
}

test "a yes doesn't cover a name that another tab protects while the question is up" {
  (first, second) = (open_tab("/"), open_tab("/"))
  first.click("Edit text")
  first.type("Text", "אב")
  first.click("Save and remove marks")
  second.click("Names")
  click_letter(second, 707)
  second.click("Protect על")
  first.click("Stop protecting")
  expect first.is_visible("The inspection has changed since you were asked, so nothing was done.")
  expect text_of(second, ".panel h2") == "11 protected names"
}

test "two tabs share an inspection, and neither can undo the other's work" {
  (first, second) = (open_tab("/"), open_tab("/"))
  record_fault(first, 4, 1, "Cracked ink")
  record_fault(second, 5, 1, "Faded ink")
  expect text_of(first, ".fault-list .fault-number") == "1 | 7 | 8 | 2 | 3 | 4 | 5 | 6"
  expect first.is_disabled("Undo") and not second.is_disabled("Undo")
}

test "a name isn't unprotected if another tab changes the text while the question is up" {
  (first, second) = (open_tab("/"), open_tab("/"))
  first.click("Names")
  first.click(css("[data-word='681'] .ordinary"))
  second.click("Edit text")
  second.type("Text", "אב {mezuzah.text}")
  second.click("Save text")
  first.click("Stop protecting")
  expect text_of(first, ".panel h2") == "10 protected names"
}

test "a removed fault can be brought back after another tab has saved another inspection" {
  (first, second) = (open_tab("/"), open_tab("/"))
  open_fault(first, 4)
  first.click("Remove fault")
  start(second, "Kitchen", text: "אב")
  expect not first.is_disabled("Undo")
  first.click("Undo")
  expect totals(first) == example_totals
}

test "a reload keeps to this tab's inspection, though another tab has opened another" {
  first = open_tab("/")
  start(first, "Kitchen", text: "אב")
  second = open_tab("/")
  start(first, "Study", text: "אב")
  second.reload()
  expect text_of(second, ".open-title") == "Kitchen"
}

type Chore = record | rename | delete | start_another | reload

fn do_chore(tab: BrowserTab, chore: Chore) {
  match chore {
    :record => record_fault(tab, 1, 1, "Faded ink")
    :rename => {
      tab.click("Report")
      tab.type("Parchment", "Porch")
    }
    :delete => {
      choose(tab, "Delete this inspection…")
      tab.click("Delete")
    }
    :start_another => start(tab, "Hall", text: "אב")
    :reload => tab.reload()
  }
}

test "nothing that another tab does to another inspection shows in this one" {
  set_time_limit(120s)
  other = open_tab("/")
  start(other, "Kitchen", text: "גד")
  tab = open_tab("/")
  record_fault(tab, 1, 2, "Cracked ink")
  screen = tab.screen()

  start(other, "Study", text: "אב")
  do_chore(other, each(Chore.all))
  expect tab.screen() == screen
  tab.reload()
  expect text_of(tab, ".open-title, .fault-list small") == "Kitchen | Line 1, letter 2"
}

test "Undo can't put an inspection that another tab has deleted in the example's place" {
  tab = open_tab("/")
  start(tab, "Kitchen", text: "אב")
  record_fault(tab, 1, 2, "Cracked ink")
  do_chore(open_tab("/"), :delete)
  expect totals(tab) == example_totals and tab.is_disabled("Undo")
}
