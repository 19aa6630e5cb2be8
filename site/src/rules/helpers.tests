// What the tests of the rules share.
import time
import ./entries { Answer, Decision, Repair, Signature }
import ./faults { Remedy }
import ./followup
import ./inspection { Heading, Inspection }
import ./locating { locate }
import ./mezuzah
import ./passage { Passage, Place }
import ./plan { Plan }
import ./report { Report }
import ./span { Span }

pub fn inspect(text: Str) -> Inspection { Inspection(Heading {}, Passage.read(text)) }

pub fn span(start: Size, end: Size) -> Span { Span { start, end } }

// Letters of the customary text.
pub fn letters_at(line: Int, letter: Int, count: Int = 1) -> Span {
  locate(Passage.read(mezuzah.text).places(), Place { line, letter }, count)
}

pub fn add_ruled(edit inspection: Inspection, letters: Span, ruling: Remedy?) {
  inspection.amend(inspection.record(letters, :other), :other, "", ruling)
}

pub fn signed(name: Str) -> Signature {
  Signature { name, date: time.Date.parse("2027-01-08") else panic("it's a date") }
}

pub fn report_on(inspection: Inspection) -> Report { Report.of(inspection, Plan.of(inspection)) }

// Answers the first open question about a fault, if there is one.
pub fn try_answer(
  edit inspection: Inspection,
  number: Int,
  decision: Decision,
  words: Str = "",
) -> Bool {
  query = report_on(inspection).queries
      .filter_map(it => it)
      .first_where(it => it is :fault(_, about) and about.number == number)
    else return false
  followup.answer(edit inspection, Answer { query, decision, by: signed("Rabbi Levi"), words })
}

// The same, for a fault that has to have a question.
pub fn decide(edit inspection: Inspection, number: Int, decision: Decision, words: Str = "") {
  expect try_answer(edit inspection, number, decision, words)
}

// Marks a fault's step done, if it can be.
pub fn try_repair(edit inspection: Inspection, number: Int) -> Bool {
  job = report_on(inspection).jobs.filter_map(it => it).first_where(it => it.number == number)
    else return false
  followup.mark_done(edit inspection, Repair { job, by: signed("Ezra") })
}
