import test_tabs { css, open_tab }

import ./steps { start }

with test_tabs

test "the example's sheet shows its letters, names and faults" {
  tab = open_tab("/")
  expect (tab.count(css(".sheet .line")), tab.count(css(".sheet .letter"))) == (22, 713)
  expect tab.texts(css(".sheet .pin")) == ["1", "2", "3", "4", "5", "6"]
  expect tab.count(css(".sheet .faulty")) == 8

  // Seven names have four letters, one has five, and two have six.
  expect tab.count(css(".sheet .name")) == 45
}

test "each line has its number and its own letters" {
  tab = open_tab("/")
  start(tab, "Practice", text: "ab c\nde")
  expect tab.texts(css(".line-number")) == ["1", "2"]
  expect tab.texts(css(".line:first-child text")) == ["a", "b", "c"]
  expect tab.texts(css(".line:last-child text")) == ["d", "e"]
}
