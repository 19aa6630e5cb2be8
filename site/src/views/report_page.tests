import json
import test_tabs { BrowserTab, css, open_tab }
import ../rules/approval { caution, last_question, unexpected_words, warning }
import ../rules/helpers { add_ruled, inspect, report_on, span }
import ../rules/inspection { Inspection }
import ../rules/sessions { Acts, Sequel, Words, follow_up, play }
import ./examiner { answer, mark_done, open_fault, open_report, start, text_of, totals }

with test_tabs

test "the report lists the questions, the work and the faults, and spells out no name" {
  tab = open_tab("/")
  tab.click("Report")
  expect text_of(tab, ".conclusion")
    .starts_with("At least one correction would erase part of a protected name")
  expect totals(tab) == "1 | 15 | 232 | 248 of 713"
  expect tab.texts(css(".questions p")).map(it => it.first_bytes(7))
    == ["Fault 2", "Fault 3", "Fault 4", "In ligh"]
  expect tab.texts(css(".steps p")).map(it => it.first_bytes(14))
    == ["Fault 1: Add i", "Fault 5: Erase"]
  expect text_of(tab, "td .reach:not(rect)")
    == "1 letter | 2 letters | Not known | 245 letters | 15 letters | 2 letters"
  expect tab.texts(css("td .place"))[1] == "Line 8, letters 27–28"
  unquoted = text_of(tab, ".paper").replace(" in “אשר”.", "").replace(" in “כימי”.", "")
  expect not unquoted.chars.list().any(char => char is 'א'..='ת')
}

test "the map has a block for each letter" {
  tab = open_tab("/")
  tab.click("Report")
  for (selector, count) in [("", 713), (".name", 45), (".faulty", 8), ("[data-work=held]", 232)] {
    expect tab.count(css(".blocks i{selector}")) == count
  }

  expect tab.count(css(".blocks > :nth-child(15) > .faulty:nth-child(4)")) == 1
}

test "a fault's own ruling to add ink takes its question off the report" {
  tab = open_tab("/")
  for number in [2, 3, 4] {
    open_fault(tab, number)
    tab.type("Ruling on this fault", "Touch up: add ink")
  }

  tab.click("Report")
  expect text_of(tab, ".questions p")
    == "In light of this report, and of any work that’s done, may the parchment be used?"
  expect tab.count(css(".steps li")) == 5
}

test "a parchment with no faults isn't pronounced fit" {
  tab = open_tab("/")
  start(tab, "Kitchen", text: "אב")
  tab.click("Report")
  expect tab.is_visible("No faults have been recorded. That doesn’t mean that there are none.")
  expect tab.is_visible(disclaimer) and tab.count(css(".questions li")) == 1
}

test "the report's head counts the undecided words until they're decided" {
  tab = open_tab("/")
  start(tab, "Front door")
  tab.click("Report")
  expect tab.is_visible(
    "713 letters in 22 lines, with 0 protected names and 12 undecided words that are treated as protected"
  )
  tab.click("Names")
  tab.click("Protect the 12 undecided")
  tab.click("Report")
  expect tab.is_visible("713 letters in 22 lines, with 12 protected names")
}

test "the heading that's typed is in the report that's copied" {
  tab = open_tab("/")
  tab.click("Report")
  tab.type("Parchment", "Study")
  tab.type("Examiner", "R. Adler")
  tab.type("Date", "2027-01-08")
  tab.click("Copy as text")
  copied = tab.copied() else ""
  expect copied.starts_with("Parchment inspection: Study\nExaminer: R. Adler\nDate: 2027-01-08\n")
  expect copied.contains("{caution}\n- Fault 1: Add ink")
  expect copied.contains(
    "- Fault 6 (faded ink, line 22, letters 3–4). Ruled for its kind: “Touch up: add ink”. The rewriting for fault 5 takes this in, so it needs no work of its own. Examiner’s note: The ink has turned brown."
  )
}

test "the table has every fault, however many there are" {
  var worn = inspect("א".repeat(150))
  for at in 0..150 { worn.add_fault(span(at, at + 1), :faded) }

  tab = open_tab("/")
  tab.store_file("inspections/example", json.encode(worn).bytes)
  tab.click("Report")
  expect tab.count(css("td .place")) == 150
}

// Has the tab show this inspection, and compares its page with the report that the rules give.
fn expect_report(tab: BrowserTab, inspection: Inspection) {
  tab.store_file("inspections/example", json.encode(inspection).bytes)
  report = report_on(inspection)
  erases = report.steps.any(step => not step.said.contains(": Add ink at"))
  above: List<Text> = if erases { [caution] } else { [] }
  expect tab.texts(css(".caution, .steps p")) == above + report.steps.map(it => it.said)
  expect text_of(tab, ".counting") == (report.counting else "")
  expect tab.texts(css(".questions p")) == report.questions.map(it => it.said)
  expect text_of(tab, ".conclusion, .advice") == "{report.conclusion} | {report.advice}"
  expect tab.is_visible(warning) and tab.is_visible(last_question)
}

test "the page gives any report's steps and questions, and adds no approval" (
  words: Words,
  acts: Acts,
) {
  set_time_limit(300s)
  tab = open_tab("/")
  tab.click("Report")
  expect_report(tab, play(words, acts))
  expect unexpected_words(text_of(tab, ".paper")) == []
}

fn with_every_question() -> Inspection {
  var inspection = inspect("אב יהוה שדי\nאל גד")
  inspection.protect(span(2, 6))
  inspection.declare_ordinary(span(9, 11))
  inspection.rulings[:faded] = :add_ink
  inspection.add_fault(span(3, 4), :faded)
  inspection.rulings[:missing] = :add_ink
  inspection.add_fault(span(0, 1), :missing)
  inspection.add_fault(span(0, 1), :hole)
  add_ruled(edit inspection, span(1, 2), :scrape)
  add_ruled(edit inspection, span(7, 8), :rewrite)
  add_ruled(edit inspection, span(10, 11), :rewrite)
  add_ruled(edit inspection, span(12, 13), :add_ink)
  inspection
}

test "the printout has the warning and every question, and nothing on it approves" {
  set_time_limit(120s)
  tab = open_tab("/")
  tab.click("Report")
  tab.set_printing(true)

  // These are the ones that come closest to being fit.
  var settled = inspect("אב"), mended = inspect("אב")
  add_ruled(edit settled, span(0, 1), :leave)
  add_ruled(edit mended, span(0, 1), :add_ink)
  for inspection in [inspect("אב"), settled, mended, with_every_question()] {
    expect_report(tab, inspection)
    printed = text_of(tab, "body")
    expect unexpected_words(printed) == []
    expect tab.texts(css(".questions p, .steps p")).all(said => printed.contains(said))
  }

  expect tab.is_visible(caution)
  expect tab.count(css(".questions li")) == 8
}

test "the printout has the record and who set the parchment aside, and still no approval" {
  set_time_limit(120s)
  tab = open_tab("/")
  tab.click("Report")
  tab.set_printing(true)

  var mended = inspect("אב")
  mended.add_fault(span(0, 1), :hole)
  sequels: List<Sequel> = [:answer(0, 3), :mark_done(0), :answer(0, 0)]
  for count in 1..=3 {
    inspection = follow_up(mended, sequels[..count])
    tab.store_file("inspections/example", json.encode(inspection).bytes)
    entries = report_on(inspection).entries.map(line => line.text())
    printed = text_of(tab, "body")
    expect entries.size == count and tab.texts(css(".record li")) == entries
    expect unexpected_words(printed) == [] and printed.contains(warning)
    expect printed.starts_with("This parchment was set aside by a rabbi") == (count == 3)
  }
}

test "a date in the table is on one line, on a wide screen, on a phone and in print" {
  set_time_limit(120s)
  tab = open_tab("/")
  tab.click("Report")
  answer(tab, 2, "Touch up: add ink")
  expect text_of(tab, "td .date") == "2027-01-08"
  for is_printing in [false, true] {
    tab.set_printing(is_printing)
    for width in [1280, 1000, 720, 390, 320] {
      tab.resize(width, 800)
      date = tab.bounding_box(css("td .date"))
      cell = tab.bounding_box(css("td:has(.date)"))
      expect date.height < 20.0 and date.x + date.width <= cell.x + cell.width
    }
  }
}

test "the table sorts by reach, either way, and the copied text keeps its order" {
  tab = open_report()
  for order in ["3 | 1 | 2 | 6 | 5 | 4", "4 | 5 | 2 | 6 | 1 | 3"] {
    tab.click("Reach")
    expect text_of(tab, "td:first-child") == order
    tab.click("Copy as text")
    listed = (tab.copied() else "").cut_text("\nFAULTS\n").1 else panic("it lists the faults")
    expect listed.lines().map(line => line.words().list()[2]).join(" ") == "1 2 3 4 5 6"
  }
}
