// What the tests of the rules share.
import time
import ./entries { Answer, Decision, Job, Mention, Query, Repair, Signature, Standing, Topic }
import ./example
import ./faults { Remedy }
import ./followup
import ./inspection { Heading, Inspection }
import ./locating { locate }
import ./mezuzah
import ./passage { Passage, Place }
import ./plan { Plan }
import ./questions
import ./report { Report }
import ./span { Span }

pub fn inspect(text: Str) -> Inspection { Inspection(Heading {}, Passage.read(text)) }

pub fn span(start: Size, end: Size) -> Span { Span { start, end } }

// Letters of the customary text.
pub fn letters_at(line: Int, letter: Int, count: Int = 1) -> Span {
  locate(Passage.read(mezuzah.text).places(), Place { line, letter }, count)
}

pub fn add_ruled(edit inspection: Inspection, letters: Span, ruling: Remedy?) {
  inspection.amend(inspection.add_fault(letters, :other), :other, "", ruling)
}

pub fn signed(name: Str) -> Signature {
  Signature { name, date: time.Date.parse("2027-01-08") else panic("it's a date") }
}

pub fn report_on(inspection: Inspection) -> Report { Report.of(inspection, Plan.of(inspection)) }

// These two enter what they're given as if its form had only just been opened.
pub fn enter_answer(edit inspection: Inspection, given: Answer) -> Bool {
  shown = copy inspection
  followup.answer(edit inspection, given, shown)
}

pub fn enter_repair(edit inspection: Inspection, repair: Repair) -> Bool {
  shown = copy inspection
  followup.mark_done(edit inspection, repair, shown)
}

// Answers the first open question about a fault, if there is one.
pub fn try_answer(
  edit inspection: Inspection,
  number: Int,
  decision: Decision,
  words: Str = "",
) -> Bool {
  query = report_on(inspection).questions
      .filter_map(it => it.query)
      .first_where(it => it is :fault(_, about) and about.fault.number == number)
    else return false
  enter_answer(edit inspection, Answer { query, decision, by: signed("Rabbi Levi"), words })
}

// The same, for a fault that has to have a question.
pub fn decide(edit inspection: Inspection, number: Int, decision: Decision, words: Str = "") {
  expect try_answer(edit inspection, number, decision, words)
}

// Marks a fault's step done, if it can be.
pub fn try_repair(edit inspection: Inspection, number: Int) -> Bool {
  job = report_on(inspection).steps
      .filter_map(it => it.job)
      .first_where(it => it.fault.number == number)
    else return false
  enter_repair(edit inspection, Repair { job, by: signed("Ezra") })
}

// The letters to touch up, to rewrite, held, and affected in all.
pub fn totals(inspection: Inspection) -> (Int, Int, Int, Int) {
  tally = Plan.of(inspection).tally()
  (tally.touched_up, tally.rewritten, tally.held, tally.affected)
}

pub fn steps(inspection: Inspection) -> List<Int> {
  Plan.of(inspection).steps().map(step => step.fault.number)
}

pub fn record_of(inspection: Inspection) -> List<Text> {
  report_on(inspection).entries.map(line => line.text())
}

// Whether each entry says this.
pub fn says(inspection: Inspection, phrase: Str) -> List<Bool> {
  record_of(inspection).map(line => line.contains(phrase))
}

pub fn queries(inspection: Inspection) -> List<Query> {
  questions.ask(inspection, Plan.of(inspection)).filter_map(followup.query_of)
}

// The open questions about faults.
pub fn asked(inspection: Inspection) -> List<(Int, Topic)> {
  queries(inspection).filter_map(query => {
    if query is :fault(topic, standing) { (standing.fault.number, topic) } else { none }
  })
}

pub fn repaired(inspection: Inspection) -> List<Int> {
  Plan.of(inspection).findings.filter(it => it.status == :repaired).map(it => it.fault.number)
}

pub fn answered_example() -> Inspection {
  var inspection = example.inspection()
  decide(edit inspection, 2, :remedy(:leave))
  decide(edit inspection, 3, :remedy(:add_ink))
  decide(edit inspection, 4, :remedy(:add_ink))
  inspection
}

// The hole is right after an undecided word.
pub fn with_hole(answers: Int) -> Inspection {
  var inspection = inspect(mezuzah.text)
  inspection.add_fault(letters_at(21, 12), :hole)
  for _ in 0..answers { decide(edit inspection, 1, :remedy(:rewrite)) }
  inspection
}

// It has an answer, an older repair and a setting aside.
pub fn with_entries() -> Inspection {
  var inspection = inspect("אב גד")
  number = inspection.add_fault(span(1, 2), :hole)
  query = Query.fault(:unruled, Standing {
    fault: Mention { number, kind: :hole, site: 0 },
    protection: [false, false, false],
  })

  inspection.enter(:answer(Answer {
    query,
    decision: :remedy(:add_ink),
    by: signed("Rabbi Levi"),
    words: " כן\n",
  }))

  older = Mention { number, kind: none, site: 0 }
  job = Job { fault: older, remedy: :add_ink, repaired: [older] }
  inspection.enter(:repair(Repair { job, by: signed("Ezra") }))
  inspection.enter(:answer(Answer {
    query: :fitness,
    decision: :set_aside,
    by: signed("Rabbi Katz"),
  }))

  inspection
}
