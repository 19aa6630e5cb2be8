import test_tabs { css, open_tab }
import ./examiner {
  click_letter, count_letters, go_to, open_fault, outcomes, record_fault, start, text_of, totals,
}

with test_tabs

// Lines 15 to 22 have 34, 35, 38, 32, 34, 36, 33 and 6 letters, which is 248. So fault 4, on the
// fourth of those, reaches 245, and the last 15 are rewritten anyway for fault 5. Fault 2 holds two
// more.
test "the example's totals count each letter once, and match the sheet" {
  tab = open_tab("/")
  expect totals(tab) == "1 | 15 | 232 | 248 of 713"
  expect outcomes(tab) == "Touch-up | Held | No ruling | Held | Rewriting | Covered by 5"
  for (work, count) in [("add_ink", 1), ("scrape", 0), ("rewrite", 15), ("held", 232)] {
    expect count_letters(tab, "[data-work={work}]") == count
  }
}

test "a held fault says which name is in the way, and draws its reach" {
  tab = open_tab("/")
  open_fault(tab, 4)
  expect text_of(tab, ".explanation")
    == "Rewriting in order would reach 245 letters and 2 protected names, the first at line 15, letters 25–28. This isn’t proposed, and goes to a rabbi."
  expect count_letters(tab, ".traced") == 245 and count_letters(tab, ".traced.name") == 8

  bar = css("[data-fault='4'] .reach")
  expect tab.attribute(bar, "x") == "468" and tab.attribute(bar, "width") == "245"
  expect tab.count(css("[data-fault='4'] .mirrored .reached")) == 2
  expect tab.attribute(css("[data-fault='4'] .origin"), "d") == "M468 7h0.01"
}

test "a recorded fault follows the ruling on its kind, and takes its place in the list" {
  tab = open_tab("/")
  record_fault(tab, 21, 12, "Misshapen letter")
  expect text_of(tab, ".explanation")
    == "Rewriting runs from here to the end. It reaches 28 letters, and no protected name."
  expect text_of(tab, ".fault-list .fault-number") == "1 | 2 | 3 | 4 | 7 | 5 | 6"
  expect outcomes(tab).ends_with("Rewriting | Covered by 7 | Covered by 7")
  expect totals(tab) == "1 | 28 | 219 | 248 of 713"
}

test "a fault's own ruling is followed, but never so far as to erase a name" {
  tab = open_tab("/")
  open_fault(tab, 2)
  tab.type("Ruling on this fault", "Touch up: add ink")
  expect text_of(tab, ".explanation")
    == "This touch-up reaches a protected name, but only adds ink."
  expect totals(tab) == "3 | 15 | 230 | 248 of 713"
  for ruling in ["Rewrite, in order", "Touch up: scrape ink", "As for its kind"] {
    tab.type("Ruling on this fault", ruling)
    expect text_of(tab, "#inspector .outcome") == "Held"
    expect count_letters(tab, ".name[data-work=scrape]")
        + count_letters(tab, ".name[data-work=rewrite]")
      == 0
  }
}

test "a half-filled form outlasts a wrong place, and can't be sent meanwhile" {
  tab = open_tab("/")
  go_to(tab, 4, 1)
  expect tab.is_disabled("Record fault")
  tab.type("Fault", "Faded ink")
  tab.type("Note", "Brown")
  tab.type("Line", "44")
  expect not tab.is_visible("Record fault")
  tab.type("Line", "5")
  tab.click("Record fault")
  expect text_of(tab, "[data-fault='7'] .what > *") == "Faded ink | Line 5, letter 1"
  expect tab.value("Note") == "Brown"
}

test "a half-filled form outlasts a click that lands on a faulty letter" {
  tab = open_tab("/")
  click_letter(tab, 467)
  tab.type("Fault", "Faded ink")
  tab.type("Note", "Brown")
  click_letter(tab, 468)
  click_letter(tab, 469)
  expect (tab.value("Fault"), tab.value("Note")) == ("faded", "Brown")
}

test "a half-filled form lasts until it's recorded, or another inspection is opened" {
  tab = open_tab("/")
  go_to(tab, 4, 1)
  tab.type("Fault", "Faded ink")
  tab.type("Note", "Brown")
  for detour in [
    "Names", "Rulings", "Report", "Faults", css("[data-fault='4']"), "Remove fault", "Undo",
  ] {
    tab.click(detour)
  }

  go_to(tab, 1, 1)
  expect (tab.value("Fault"), tab.value("Note")) == ("faded", "Brown")

  if each(true, false) { tab.click("Record fault") } else { start(tab, "Kitchen", text: "אב") }
  go_to(tab, 1, 2)
  expect (tab.value("Fault"), tab.value("Note")) == ("", "")
}

test "a click on a faulty letter opens its fault, which can be removed or joined by another" {
  tab = open_tab("/")
  click_letter(tab, 468)
  expect text_of(tab, "#inspector h2") == "Misshapen letter"
  tab.click("Another fault here")
  tab.type("Fault", "Cracked ink")
  tab.click("Record fault")
  expect text_of(tab, ".sheet [data-at='468'] .pin") == "4,7"
  open_fault(tab, 4)
  tab.click("Remove fault")
  expect totals(tab) == "2 | 15 | 2 | 19 of 713"
}
