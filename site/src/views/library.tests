import test_tabs { css, open_tab, role }
import ./examiner {
  answer, choose, count_letters, example_totals, open_fault, open_report, outcomes, questions,
  record_fault, record_lines, start, text_of, totals,
}

with test_tabs

test "a new mezuzah has no rulings, and its names are guarded before they're marked" {
  tab = open_tab("/")
  start(tab, "Front door")
  expect totals(tab) == "0 | 0 | 0 | 0 of 713"
  expect text_of(tab, ".undecided-notice").starts_with("12 words are spelled like a divine name")
  record_fault(tab, 21, 1, "Misshapen letter")
  expect outcomes(tab) == "No ruling"
  tab.type("Ruling on this fault", "Rewrite, in order")
  expect outcomes(tab) == "Held" and totals(tab) == "0 | 0 | 39 | 39 of 713"

  tab.click("Review the names")
  tab.click("Protect the 12 undecided")
  expect text_of(tab, ".panel h2") == "12 protected names" and count_letters(tab, ".undecided") == 0
}

test "a new inspection is dated, and the example isn't" {
  tab = open_tab("/")
  tab.click("Report")
  expect tab.value("Date") == ""
  tab.click("Faults")
  start(tab, "Kitchen", text: "אב")
  tab.click("Report")
  expect tab.value("Date") != ""
}

test "each inspection keeps its own faults, and Undo doesn't cross between them" {
  tab = open_tab("/")
  start(tab, "Kitchen", text: "אבג דה")
  record_fault(tab, 1, 2, "Faded ink")
  choose(tab, "The example")
  expect totals(tab) == "1 | 15 | 232 | 248 of 713" and tab.is_disabled("Undo")
  expect count_letters(tab, ".selected") == 0
  choose(tab, "Kitchen")
  tab.reload()
  expect text_of(tab, ".open-title") == "Kitchen" and outcomes(tab) == "No ruling"
}

test "the next parchment can keep the text, names and rulings, but not the example's" {
  keep = "Keep the open inspection’s text, names and rulings"
  tab = open_tab("/")
  tab.click("New inspection")
  expect not tab.is_visible(keep)
  tab.click("Cancel")

  start(tab, "Kitchen", text: "אב יהוה")
  record_fault(tab, 1, 1, "Faded ink")
  tab.click("Names")
  tab.click("Protect the 1 undecided")
  tab.click("Rulings")
  tab.type("Ruling on Faded ink", "Touch up: add ink")
  tab.click("New inspection")
  tab.click(keep)
  tab.click("Start")

  expect text_of(tab, ".open-title") == "Untitled parchment" and outcomes(tab) == ""
  expect count_letters(tab, ".name:not(.undecided)") == 4
  record_fault(tab, 1, 2, "Faded ink")
  expect outcomes(tab) == "Touch-up"
}

test "an inspection is deleted only once that's confirmed" {
  tab = open_tab("/")
  start(tab, "Kitchen", text: "אב")
  choose(tab, "Delete this inspection…")
  tab.click("Cancel")
  expect text_of(tab, ".open-title") == "Kitchen"
  choose(tab, "Delete this inspection…")
  tab.click("Delete")
  tab.click("Inspections")
  expect tab.texts(role(:menuitemradio)) == ["The example"]
}

test "the example is reset only once that's confirmed, and that can't be undone" {
  set_time_limit(120s)
  tab = open_report()
  answer(tab, 1, "Set the parchment aside")
  choose(tab, "Reset the example…")
  tab.click("Cancel")
  expect tab.is_visible("This parchment was set aside by Rabbi Levi on 2027-01-08.")

  choose(tab, "Reset the example…")
  tab.click("Reset")
  expect totals(tab) == example_totals and record_lines(tab) == [] and tab.is_disabled("Undo")
  expect questions(tab) == "Fault 2 | Fault 3 | Fault 4 | In ligh"
}

test "a saved file opens as a new inspection, and a damaged one is refused" {
  tab = open_tab("/")
  choose(tab, "Save to a file")
  saved = tab.downloads()[0].text()
  tab.add_file("good.json", "application/json", saved.bytes)
  tab.add_file("bad.json", "application/json", saved.replace("\"end\":711", "\"end\":714").bytes)

  tab.click("New inspection")
  tab.type(css("input[type=file]"), "bad.json")
  expect tab.is_visible("That file isn’t an inspection that this form saved.")
  tab.type(css("input[type=file]"), "good.json")
  expect totals(tab) == "1 | 15 | 232 | 248 of 713"
  tab.click("Inspections")
  expect tab.texts(role(:menuitemradio)) == ["Example mezuzah", "The example"]
}

test "a fault is on the same letter after a reload, in a text that was normalized" {
  tab = open_tab("/")
  start(tab, "Kitchen", text: "4 שְׁמַ֖ע \u{10900}ﬁé \u{fb4f}־דג")
  record_fault(tab, 1, 10, "Faded ink")
  tab.reload()
  open_fault(tab, 1)
  expect text_of(tab, ".loupe figcaption > *") == "Line 1, letter 10 | dalet"
  expect count_letters(tab, ".undecided") == 2
}

test "a saved inspection that can't be read is reported" {
  tab = open_tab("/")
  tab.store_file("inspections/old", "nonsense".bytes)
  expect tab.is_visible("1 saved inspection couldn’t be read, and can’t be shown.")
}
