// Things that an examiner does, for the page tests.
import test_tabs { BrowserTab, css, open_tab }

pub const example_totals = "1 | 15 | 232 | 248 of 713"

pub fn open_report() -> BrowserTab {
  tab = open_tab("/")
  tab.click("Report")
  tab
}

pub fn open_protected_mezuzah() -> BrowserTab {
  tab = open_tab("/")
  start(tab, "Front door")
  tab.click("Names")
  tab.click("Protect the 12 undecided")
  tab.click("Faults")
  tab
}

pub fn go_to(tab: BrowserTab, line: Int, letter: Int, count: Int = 1) {
  tab.type("Line", "{line}")
  tab.type("Letter", "{letter}")
  tab.type("How many", "{count}")
}

pub fn click_letter(tab: BrowserTab, at: Int) { tab.click(css(".sheet [data-at='{at}']")) }

pub fn count_letters(tab: BrowserTab, selector: Str) -> Int {
  tab.count(css(".sheet .letter{selector}"))
}

pub fn text_of(tab: BrowserTab, selector: Str) -> Text { tab.texts(css(selector)).join(" | ") }

pub fn record_fault(tab: BrowserTab, line: Int, letter: Int, kind: Str, count: Int = 1) {
  go_to(tab, line, letter, count)
  tab.type("Fault", kind)
  tab.click("Record fault")
}

// Rules on a kind of fault, and goes back to the faults.
pub fn rule(tab: BrowserTab, kind: Str, ruling: Str) {
  tab.click("Rulings")
  tab.type("Ruling on {kind}", ruling)
  tab.click("Faults")
}

pub fn open_fault(tab: BrowserTab, number: Int) { tab.click(css("[data-fault='{number}']")) }

// The letters to touch up, to rewrite, held, and affected in all.
pub fn totals(tab: BrowserTab) -> Text { text_of(tab, ".totals dd") }

pub fn outcomes(tab: BrowserTab) -> Text { text_of(tab, ".fault-list .outcome") }

// Starts an inspection of the standard mezuzah, or of another text.
pub fn start(tab: BrowserTab, title: Str, text: Str? = none) {
  tab.click("New inspection")
  tab.type("Parchment", title)
  if text is some(own) { tab.type("Text", own) }
  tab.click("Start")
}

// Picks an item from the menu of inspections.
pub fn choose(tab: BrowserTab, item: Str) {
  tab.click("Inspections")
  tab.click(css("[role^=menuitem]", text: item))
}

// Saves the open inspection to a file, and opens that as another.
pub fn save_and_reopen(tab: BrowserTab) {
  choose(tab, "Save to a file")
  tab.add_file("saved.json", "application/json", tab.downloads()[0].text().bytes)
  tab.click("New inspection")
  tab.type(css("input[type=file]"), "saved.json")
  expect not tab.is_visible(css(".welcome"))
}

// Opens the form for one of the report's questions, and fills it in.
pub fn fill_answer(tab: BrowserTab, question: Int, decision: Str) {
  tab.click("Answer question {question}")
  tab.type("Rabbi", "Rabbi Levi")
  tab.type(css("dialog [type=date]"), "2027-01-08")
  tab.type("Decision", decision)
}

pub fn answer(tab: BrowserTab, question: Int, decision: Str, words: Str = "") {
  fill_answer(tab, question, decision)
  if not words.is_empty() { tab.type("His words", words) }
  tab.click("Enter answer")
}

// Settles the example's three faults that have questions.
pub fn answer_all(tab: BrowserTab) {
  for decision in ["Leave as it is", "Touch up: add ink", "Touch up: add ink"] {
    answer(tab, 1, decision)
  }
}

// How each of the report's questions begins.
pub fn questions(tab: BrowserTab) -> Text {
  tab.texts(css(".questions p")).map(it => it.first_bytes(7)).join(" | ")
}

pub fn record_lines(tab: BrowserTab) -> List<Text> { tab.texts(css(".record p")) }

pub fn fill_repair(tab: BrowserTab, fault: Int) {
  tab.click("Mark done for fault {fault}")
  tab.type("Scribe", "Ezra")
  tab.type(css("dialog [type=date]"), "2027-01-09")
}

pub fn mark_done(tab: BrowserTab, fault: Int) {
  fill_repair(tab, fault)
  tab.click("Enter repair")
}

// Opens the form that moves the open fault, and fills it in. Without a count, that's left as it is.
pub fn fill_move(tab: BrowserTab, line: Int, letter: Int, count: Int? = none) {
  tab.click("Move")
  tab.type("Line", "{line}")
  tab.type("Letter", "{letter}")
  if count is some(letters) { tab.type("How many", "{letters}") }
}

pub fn move_fault(tab: BrowserTab, number: Int, line: Int, letter: Int, count: Int? = none) {
  open_fault(tab, number)
  fill_move(tab, line, letter, count)
  tab.click("Move fault")
}
