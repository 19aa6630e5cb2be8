import test_tabs { BrowserTab, css, open_tab }

import ./examiner { mark_done, record_fault, start, text_of }

with test_tabs

test "the example's sheet shows its letters, names and faults" {
  tab = open_tab("/")
  expect (tab.count(css(".sheet .line")), tab.count(css(".sheet .letter"))) == (22, 713)
  expect tab.texts(css(".sheet .pin")) == ["1", "2", "3", "4", "5", "6"]
  expect tab.count(css(".sheet .faulty")) == 8

  // Seven names have four letters, one has five, and two have six.
  expect tab.count(css(".sheet .name")) == 45
}

test "each line has its number and its own letters" {
  tab = open_tab("/")
  start(tab, "Practice", text: "ab c\nde")
  expect tab.texts(css(".line-number")) == ["1", "2"]
  expect tab.texts(css(".line:first-child text")) == ["a", "b", "c"]
  expect tab.texts(css(".line:last-child text")) == ["d", "e"]
}

// How many letters are red, and which of line 22's are muted, on the sheet and then on the map.
fn expect_colors(tab: BrowserTab, red: Int, muted_in_last_line: [Int]) {
  tab.click("Faults")
  expect tab.count(css(".sheet .faulty:not(.repaired)")) == red
  expect tab.count(css(".sheet .repaired")) == 1 + muted_in_last_line.size
  expect text_of(tab, ".sheet .repaired[data-at='698'] .pin") == "5"
  for letter in muted_in_last_line {
    expect tab.count(css(".sheet .repaired[data-at='{706 + letter}']")) == 1
  }

  tab.click("Report")
  expect tab.count(css(".blocks .faulty:not(.repaired)")) == red
  expect tab.count(css(".blocks .repaired")) == 1 + muted_in_last_line.size
  expect tab.count(css(".blocks > :nth-child(21) > .repaired:nth-child(25)")) == 1
  for letter in muted_in_last_line {
    expect tab.count(css(".blocks > :nth-child(22) > .repaired:nth-child({letter})")) == 1
  }
}

test "repaired faults are muted, except on a letter that has another fault" {
  set_time_limit(120s)
  tab = open_tab("/")
  expect tab.count(css(".repaired")) == 0
  tab.click("Report")
  mark_done(tab, 5)
  expect_colors(tab, 5, [3, 4])
  expect text_of(tab, ".line-map figcaption").ends_with("A gray dot is a repaired fault.")

  tab.click("Faults")
  expect text_of(tab, ".legend li").contains("Fault | Repaired")
  record_fault(tab, 22, 3, "Faded ink")
  expect_colors(tab, 6, [4])
}
