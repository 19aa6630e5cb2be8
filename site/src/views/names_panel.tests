import test_tabs { css, open_tab }
import ./steps { click_letter, count_letters, outcomes, text_of, totals }

with test_tabs

test "the names are listed with their places" {
  tab = open_tab("/")
  tab.click("Names")
  expect text_of(tab, ".panel h2") == "10 protected names"
  places = tab.texts(css(".names small"))
  expect places.size == 12
    and places[0] == "Line 1, letters 9–12"
    and places[11] == "Line 21, letters 8–11"
  expect tab.count(css(".ordinary[aria-pressed=true]")) == 2
}

test "protecting a word holds back the rewriting that would reach it" {
  tab = open_tab("/")
  tab.click("Names")
  click_letter(tab, 707)
  tab.click("Protect על")
  expect totals(tab) == "3 | 0 | 245 | 248 of 713"
  tab.click("Faults")
  expect outcomes(tab).ends_with("Held | Held | Touch-up")
}

test "a name loses its protection only once the examiner has confirmed it" {
  tab = open_tab("/")
  tab.click("Names")
  tab.click(css("[data-word='681'] .ordinary"))
  tab.click("Cancel")
  expect count_letters(tab, ".name") == 45
  tab.click(css("[data-word='681'] .ordinary"))
  tab.click("Stop protecting")
  expect count_letters(tab, ".name") == 41
  tab.click(css("[data-word='681'] .protect"))
  expect count_letters(tab, ".name") == 45
}
