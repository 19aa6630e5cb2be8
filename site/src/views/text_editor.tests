import json
import test_tabs { BrowserTab, css, open_tab }
import ../rules/helpers { inspect }
import ../rules/mezuzah
import ./examiner {
  count_letters, go_to, open_fault, outcomes, record_fault, start, text_of, totals,
}

with test_tabs

fn retype(tab: BrowserTab, text: Str) {
  tab.click("Edit text")
  tab.type("Text", text)
}

test "moving a word changes a fault's line and count, but not its letter or its reach" {
  tab = open_tab("/")
  expect tab.is_disabled("Word up") and tab.is_disabled("Word down")
  open_fault(tab, 4)

  // Line 14 has 33 letters.
  tab.click("Word up")
  expect text_of(tab, ".loupe figcaption > *") == "Line 14, letter 37 | dalet"
  expect totals(tab) == "1 | 15 | 232 | 248 of 713"
  tab.click("Word down")
  expect text_of(tab, "[data-fault='4'] small") == "Line 15, letter 4"
}

test "typed fields follow their letter to its new line" {
  tab = open_tab("/")
  go_to(tab, 1, 32)
  expect tab.is_disabled("Word up")
  tab.click("Word down")
  expect (tab.value("Line"), tab.value("Letter")) == ("2", "2")
}

test "retyping the line breaks says where the faults will be, and loses nothing" {
  tab = open_tab("/")
  retype(tab, mezuzah.text.replace("להם כימי", "להם\nכימי"))
  expect text_of(tab, ".text-summary strong") == "713 letters in 23 lines."
  expect tab.texts(css(".effects li")) == [
    "Fault 5 keeps its letters, which will be at line 22, letter 1.",
    "Fault 6 keeps its letters, which will be at line 23, letters 3–4.",
  ]
  tab.click("Save text")
  expect text_of(tab, "[data-fault='5'] small") == "Line 22, letter 1"
  expect totals(tab) == "1 | 15 | 232 | 248 of 713" and count_letters(tab, ".name") == 45
}

test "changing words warns of the marks that would go, and Cancel keeps them" {
  set_time_limit(120s)
  tab = open_tab("/")
  edited = mezuzah.text.replace("ואבדתם", "ואברתם").replace("אלהינו", "אלהנו")
  retype(tab, edited)
  expect tab.texts(css(".effects li")) == [
    "Fault 4 will be removed, since its words have changed.",
    "1 protected name will be unmarked, since the words have changed. Review the names afterward.",
  ]
  tab.click("Cancel")
  expect totals(tab) == "1 | 15 | 232 | 248 of 713"

  go_to(tab, 2, 1)
  retype(tab, edited)
  tab.click("Save and remove marks")
  tab.click("Stop protecting")
  expect totals(tab) == "1 | 15 | 2 | 18 of 712" and count_letters(tab, ".selected") == 0
}

test "misspelling an undecided word needs the examiner's agreement, and a no keeps what was typed" {
  tab = open_tab("/")
  start(tab, "Kitchen", text: "אשר אלהינו")
  retype(tab, "אשר אלהנו")
  expect text_of(tab, ".effects li").starts_with("1 protected name will be unmarked")
  tab.click("Save and remove marks")
  expect tab.is_visible("The form may then propose erasing line 1, letters 4–9.")
  tab.press("escape")
  expect tab.value("Text") == "אשר אלהנו"
  tab.click("Cancel")
  expect count_letters(tab, ".undecided") == 6
}

test "the editor says so when a fault could be on either copy of a word" {
  tab = open_tab("/")
  start(tab, "Kitchen", text: "לבבך ובכל מאדך")
  record_fault(tab, 1, 5, "Faded ink")
  retype(tab, "לבבך ובכל נפשך ובכל מאדך")
  expect text_of(tab, ".effects li")
    == "Fault 1 will be removed, since it isn’t certain where its words have gone."
}

test "a text with no letters, or too many, can't be saved" {
  tab = open_tab("/")
  retype(tab, "12 ׃")
  expect tab.is_disabled("Save text")
    and tab.is_visible("Type or paste the text. It needs at least one letter.")
  tab.paste("Text", "א".repeat(5001))
  expect tab.is_disabled("Save text")
    and tab.is_visible("That’s too long. The form takes up to 5,000 letters.")
}

test "a much shorter text can replace the one in which letters are selected" {
  tab = open_tab("/")
  open_fault(tab, 6)
  retype(tab, "The Lord is one")
  tab.click("Save and remove marks")
  tab.click("Stop protecting")
  expect totals(tab) == "0 | 0 | 0 | 0 of 12" and tab.attribute(css(".sheet"), "dir") == "ltr"
  expect count_letters(tab, ".undecided") == 4
}

const stale_warning =
  "The text has been changed in another tab since you opened this. Saving will replace that change."

test "the editor warns before it overwrites a text that another tab has corrected" {
  (first, second) = (open_tab("/"), open_tab("/"))
  first.click("Edit text")
  retype(second, mezuzah.text.replace("לטטפת", "לטוטפת"))
  second.click("Save text")
  expect first.is_visible(stale_warning)
}

type Elsewhere = fault | line_break | wording | undone_line_break

test "saving the editor's text either keeps all that another tab did, or it was warned of" {
  (first, second) = (open_tab("/"), open_tab("/"))
  first.store_file("inspections/example", json.encode(inspect("אב גד")).bytes)
  first.click("Edit text")
  go_to(second, 1, 3)
  change = each(Elsewhere.all)
  match change {
    :fault => record_fault(second, 1, 3, "Faded ink")
    :line_break | :undone_line_break => second.click("Word down")
    :wording => {
      retype(second, "אב גד הו")
      second.click("Save text")
    }
  }

  if change == :undone_line_break { second.click("Undo") }

  (work, was_warned) = (second.stored_file("inspections/example"), first.is_visible(stale_warning))
  first.click("Save text")
  expect was_warned == (second.stored_file("inspections/example") != work)
}

fn refusal_at(line: Int) -> Text {
  "Line {line} has an abbreviated name. Type the name in full, or a four-letter stand-in such as יקוק."
}

test "New refuses an abbreviated name" {
  tab = open_tab("/")
  tab.click("New inspection")
  tab.type("Text", "שירו לה{each("׳", "'", "’")} שיר חדש")
  expect tab.is_disabled("Start") and tab.is_visible(refusal_at(1))
  tab.press_in("Parchment", "enter")
  expect text_of(tab, ".open-title") == "Example mezuzah"
}

test "Edit text refuses an abbreviated name, and leaves the inspection as it was" {
  tab = open_tab("/")
  start(tab, "Kitchen", text: "שמע ישראל")
  retype(tab, "שמע ישראל\nאת ה׳ אלהיך")
  expect tab.is_disabled("Save text") and tab.is_visible(refusal_at(2))
  tab.click("Cancel")
  expect totals(tab) == "0 | 0 | 0 | 0 of 8" and tab.is_disabled("Undo")
}

test "the same letters with no geresh are an everyday word" {
  tab = open_tab("/")
  start(tab, "Kitchen", text: "אמר לה שלום")
  expect totals(tab) == "0 | 0 | 0 | 0 of 9" and count_letters(tab, ".undecided") == 0
}

test "a four-letter stand-in holds a rewriting" {
  tab = open_tab("/")
  start(tab, "Kitchen", text: "שירו ליקוק שיר חדש")
  record_fault(tab, 1, 2, "Misshapen letter")
  tab.type("Ruling on this fault", "Rewrite, in order")
  expect outcomes(tab) == "Held" and totals(tab) == "0 | 0 | 14 | 14 of 15"
}

test "an inspection that was saved with an abbreviated name still opens" {
  tab = open_tab("/")
  saved = `{"heading":{},"passage":"TEXT"}`.replace("TEXT", "שירו לה{each("", "׳")} שיר חדש")
  tab.store_file("inspections/example", saved.bytes)
  expect totals(tab) == "0 | 0 | 0 | 0 of 12"
}

test "Escape asks before it throws away a word that was added" {
  tab = open_tab("/")
  start(tab, "Kitchen", text: "שמע")
  retype(tab, "שמע ישראל")
  tab.press("escape")
  expect tab.is_visible("Discard your changes to the text?")
  tab.click("Keep editing")
  expect tab.value("Text") == "שמע ישראל"

  tab.click("Cancel")
  tab.click("Edit text")
  tab.press("escape")
  expect tab.count(css("dialog")) == 0
}

fn open_editor(button: Str) -> BrowserTab {
  tab = open_tab("/")
  tab.store_file("inspections/example", json.encode(inspect("אב גד")).bytes)
  tab.click(button)
  tab
}

test "either editor asks on Escape just when its text has changed, even to one it can't save" {
  set_time_limit(120s)
  tab = open_editor(each("New inspection", "Edit text"))
  (first, saved) = (tab.value("Text"), tab.stored_file("inspections/example"))
  typed = each(first, "{first} הו", "{first} 12", "{first} ה׳", "")
  tab.paste("Text", "א")
  tab.type("Text", typed)
  tab.press("escape")
  if typed != first {
    tab.click("Keep editing")
    expect tab.value("Text") == typed
    tab.press("escape")
    tab.click("Discard")
  }

  expect tab.count(css("dialog")) == 0 and tab.stored_file("inspections/example") == saved
}

// When Escape is pressed again and again, Chromium sends it to both dialogs. Measuring the page
// makes this test run there.
test "no run of Escapes loses a changed text, and Cancel closes at once" {
  set_time_limit(120s)
  tab = open_editor(each("New inspection", "Edit text"))
  tab.type("Text", "הו")
  for _ in 0..4 {
    tab.press("escape")
    expect tab.bounding_box("Keep editing").width > 0.0
    tab.press("escape")
    expect tab.count(css("dialog")) == 1 and tab.value("Text") == "הו"
  }

  tab.click("Cancel")
  expect tab.count(css("dialog")) == 0
}
