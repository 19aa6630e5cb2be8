import test_tabs { css, open_tab }
import ./examiner { click_letter, count_letters, outcomes, record_fault, start, text_of, totals }

with test_tabs

test "the names are listed with their places" {
  tab = open_tab("/")
  tab.click("Names")
  expect text_of(tab, ".panel h2") == "10 protected names"
  places = tab.texts(css(".names small"))
  expect places.size == 12
    and places[0] == "Line 1, letters 9–12"
    and places[11] == "Line 21, letters 8–11"
  expect tab.count(css(".ordinary[aria-pressed=true]")) == 2
}

test "protecting a word holds back the rewriting that would reach it" {
  tab = open_tab("/")
  tab.click("Names")
  click_letter(tab, 707)
  tab.click("Protect על")
  expect totals(tab) == "3 | 0 | 245 | 248 of 713"
  tab.click("Faults")
  expect outcomes(tab).ends_with("Held | Held | Touch-up")
}

test "a name loses its protection only once the examiner has confirmed it" {
  tab = open_tab("/")
  tab.click("Names")
  tab.click(css("[data-word='681'] .ordinary"))
  tab.click("Cancel")
  expect count_letters(tab, ".name") == 45
  tab.click(css("[data-word='681'] .ordinary"))
  tab.click("Stop protecting")
  expect count_letters(tab, ".name") == 41
  tab.click(css("[data-word='681'] .protect"))
  expect count_letters(tab, ".name") == 45
}

test "an undecided word that's broken across lines is held until it's decided, as one word" {
  tab = open_tab("/")
  start(tab, "Kitchen", text: "אשר נשבע אלהינו לאבתיכם")
  record_fault(tab, 1, 2, "Misshapen letter")
  tab.type("Ruling on this fault", "Rewrite, in order")
  tab.click("Edit text")
  tab.type("Text", "אשר נשבעאלה\nינו לאבתיכם")
  tab.click("Save text")
  tab.reload()
  expect outcomes(tab) == "Held" and count_letters(tab, ".undecided") == 6

  tab.click("Names")
  expect text_of(tab, ".names small") == "Line 1, letter 8 to line 2, letter 3 · undecided"
  (choice, expected) = each(("Protected", "0 | 0 | 19"), ("Ordinary", "0 | 19 | 0"))
  tab.click(choice)
  expect totals(tab) == "{expected} | 19 of 20" and count_letters(tab, ".undecided") == 0
  expect text_of(tab, ".names [aria-pressed=true]") == choice
}

test "a word under a wide blot can be clicked and protected" {
  tab = open_tab("/")
  start(tab, "Kitchen", text: "אבג דהו זחט")
  record_fault(tab, 1, 3, "Stray ink", count: 5)
  tab.click("Names")
  click_letter(tab, 4)
  tab.click(css(".panel button", showing: "Protect"))
  expect text_of(tab, ".names small") == "Line 1, letters 4–6"
}

test "יה is spotted after a prefix, and holds a rewriting" {
  tab = open_tab("/")
  start(tab, "Psalm", text: "סלו לרכב בערבות ביה שמו")
  record_fault(tab, 1, 1, "Misshapen letter")
  tab.type("Ruling on this fault", "Rewrite, in order")
  expect outcomes(tab) == "Held" and totals(tab) == "0 | 0 | 19 | 19 of 19"
  tab.click("Names")
  expect text_of(tab, ".names small") == "Line 1, letters 14–16 · undecided"
}
