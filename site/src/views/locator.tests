import test_tabs { css, open_tab }
import ./examiner { click_letter, count_letters, go_to, record_fault, start, text_of }

with test_tabs

test "a clicked letter is named by its line and its count" {
  tab = open_tab("/")

  // The first line has 32 letters.
  click_letter(tab, 37)
  expect (tab.value("Line"), tab.value("Letter"), tab.value("How many")) == ("2", "6", "1")
  expect text_of(tab, ".loupe figcaption > *") == "Line 2, letter 6 | lamed"
  expect tab.count(css(".loupe .letter")) == 5
}

test "a typed place shows how far a rewriting from there would reach" {
  tab = open_tab("/")

  // Line 21 has 33 letters, of which 8 to 11 are the last name, and line 22 has six.
  go_to(tab, 21, 11)
  expect text_of(tab, ".outlook")
    == "Rewriting from here would reach 29 letters and 1 protected name."
  expect count_letters(tab, ".traced") == 29 and count_letters(tab, ".selected[data-at='684']") == 1
  go_to(tab, 21, 12)
  expect text_of(tab, ".outlook")
    == "Rewriting from here would reach 28 letters and no protected name."
}

test "a place that isn't there is explained, and leaves nothing selected" {
  tab = open_tab("/")
  for (field, text, message) in [
    ("Line", "23", "The text has 22 lines."),
    ("Letter", "7", "Line 22 has 6 letters."),
    ("Letter", "x", "Line 22 has 6 letters."),
    ("How many", "3", "From there, the count can be from 1 to 2."),
  ] {
    go_to(tab, 22, 5)
    expect count_letters(tab, ".selected") == 1
    tab.type(field, text)
    expect text_of(tab, ".alert.danger") == message and count_letters(tab, ".selected") == 0
  }
}

test "the arrows follow the Hebrew, and Shift extends the selection" {
  tab = open_tab("/")
  click_letter(tab, 30)
  for key in ["left", "shift+left"] { tab.press_in(css(".sheet"), key) }
  expect text_of(tab, ".loupe strong") == "Line 1, letter 32 to line 2, letter 1"
  for key in ["down", "down", "up"] { tab.press_in(css(".sheet"), key) }
  expect text_of(tab, ".loupe strong") == "Line 3, letter 1"
  click_letter(tab, 0)
  tab.press_in(css(".sheet"), "right")
  expect text_of(tab, ".loupe strong") == "Line 1, letter 1"
}

test "a click with Shift held extends the selection, backward too" {
  tab = open_tab("/")
  click_letter(tab, 5)
  tab.key_down("shift")
  click_letter(tab, 3)
  expect text_of(tab, ".loupe figcaption > *") == "Line 1, letters 4–6 | yod, shin, resh"
}

test "each tool for a word takes the one that was clicked, whatever fault lies over it" {
  set_time_limit(120s)
  (letter, count) = each((1, 8), (2, 2), (3, 4), (4, 1))
  tab = open_tab("/")
  start(tab, "Practice", text: "ab cd ef gh")
  record_fault(tab, 1, letter, "Stray ink", count: count)
  tab.click("Names")
  for at in 2..8 {
    word = ["ab", "cd", "ef", "gh"][at / 2]
    click_letter(tab, at)
    expect text_of(tab, ".panel .script-word") == word
    tab.click("Word down")
    expect tab.texts(css(".line:last-child text")).join("").starts_with(word)
    tab.click("Undo")
    tab.click("Faults")
    expect tab.texts(css(".loupe text")).join("") == word
    tab.click("Names")
  }
}
