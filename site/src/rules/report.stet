// The report, in words. It refers to names by their places and never spells one out, since a
// printout that had one couldn't simply be thrown away.
import ./asking { asks, fitness_question }
import ./entries { Job, Query }
import ./faults { Remedy }
import ./followup
import ./inspection { Inspection }
import ./landmarks
import ./locating { describe }
import ./passage { Place }
import ./plan { Finding, Plan, is_correction }
import ./questions { Conclusion, Question }
import ./record
import ./span { Span }
import ./wording { letters, subject }

pub const disclaimer =
  "This report doesn’t say whether the parchment may be used. Only a rabbi can."

const unmarked_names_caution = "Before erasing anything, check that it holds no divine name. The form knows only the names that were marked or spotted."

const how_places_count = "Places count the text as it should read, without spaces."

// `query` is what an answer to the question is about, if it takes one.
pub data Asked { said: Text, query: Query? }

// `job` is what marking the step done would record, if it can be marked.
pub data Step { said: Text, job: Job? }

pub data Report {
  // This comes before everything else.
  set_aside: Text?,
  title: Text,
  details: List<(Text, Text)>,
  conclusion: Text,
  extent: Text,
  questions: List<Asked>,
  // These three go above the steps.
  advice: Text,
  counting: Text?,
  caution: Text?,
  steps: List<Step>,
  faults: List<Text>,
  entries: List<record.Line>,
}

pub fn Report.of(inspection: Inspection, plan: Plan) -> Report {
  // Each of the plan's steps and questions is there, in order, and there are no others.
  claim result.steps.size == plan.steps().size
  claim every index, step in plan.steps() {
    tells(
      result.steps[index].said,
      step,
      inspection.passage.places(),
      landmark_for(step, inspection, plan),
    )
  }

  claim if result.steps.is_empty() {
    result.counting is none
  } else {
    result.counting == how_places_count
  }

  claim result.questions.size == questions.ask(inspection, plan).size
  claim every index, question in questions.ask(inspection, plan) {
    asks(result.questions[index].said, question)
      and result.questions[index].query == followup.query_of(question)
  }

  claim match plan.set_aside {
    some(by) => result.set_aside == "This parchment was set aside by {by.name} on {by.date}."
      and result.questions.is_empty()
      and result.steps.is_empty()
    none => result.set_aside is none and result.questions.last()?.said == fitness_question
  }

  claim every index, step in plan.steps() {
    result.steps[index].job == followup.job_for(step, plan, questions.ask(inspection, plan))
  }

  claim result.entries.size == inspection.entries.size
  claim every index, entry in inspection.entries {
    if entry is :answer(answer) { result.entries[index].words == answer.words }
  }

  // The caution is there just when a step scrapes or rewrites, so no letter is erased without it.
  claim (result.caution is none) == every step in plan.steps() { step.remedy == Remedy.add_ink }
  claim every work in plan.work {
    if work is :scrape | :rewrite { result.caution == unmarked_names_caution }
  }

  places = inspection.passage.places()
  erases = plan.steps().any(step => step.remedy is some(remedy) and remedy.erases)
  asked = questions.ask(inspection, plan)
  names = inspection.names()
  listed = inspection.listed_words(names)
  steps = plan.steps().map(step => {
    landmark = landmarks.describe(step.fault.span.start, inspection.passage, places, listed, plan)
    Step { said: word_step(step, places, landmark), job: followup.job_for(step, plan, asked) }
  })

  Report {
    set_aside: plan.set_aside.map(wording.set_aside),
    title: inspection.heading.shown_title(),
    details: details(inspection),
    conclusion: word_conclusion(questions.conclude(plan)),
    extent: extent(plan),
    questions: asked.map(question => Asked {
      said: asking.in_report(question, names, places),
      query: followup.query_of(question),
    }),
    advice: advice(steps.size, asked),
    counting: if steps.is_empty() { none } else { how_places_count },
    caution: if erases { unmarked_names_caution } else { none },
    steps,
    faults: plan.findings.map(finding => word_fault(finding, plan, places)),
    entries: record.lines(inspection, plan, places),
  }
}

// Names lists the words that are protected, undecided or declared ordinary.
spec fn landmark_for(step: Finding, inspection: Inspection, plan: Plan) -> Text {
  (passage, listed) = (inspection.passage, inspection.names() + inspection.ordinary)
  landmarks.describe(step.fault.span.start, passage, passage.places(), listed, plan)
}

// A step gives its fault, its remedy, and the place of just the letters that it reaches. It ends
// with how to find the first of them.
spec fn tells(said: Str, step: Finding, places: [Place], landmark: Str) -> Bool {
  reach = step.reach else return false
  (number, first) = (step.fault.number, places[reach.start])
  said.ends_with(landmark) and match step.remedy {
    some(:add_ink) => said.starts_with("Fault {number}: Add ink at {describe(places, reach)}.")
    some(:scrape) if step.fault.kind == :extra => said
      == "Fault {number}: Scrape only the extra letter at {describe(places, reach)}, and leave the letters that belong at that place. {landmark}"
    some(:scrape) => said == "Fault {number}: Scrape at {describe(places, reach)}. {landmark}"
    some(:rewrite) => said.starts_with(
      "Fault {number}: Erase from line {first.line}, letter {first.letter} to the end,"
    )
    some(:leave) | none => false
  }
}

fn details(inspection: Inspection) -> List<(Text, Text)> {
  heading = inspection.heading
  all: List<(Text, Text)> = [
    ("Examiner", heading.examiner),
    ("Date", heading.date.map(date => "{date}") else ""),
    ("Rulings by", heading.ruled_by),
    ("Text", word_text(inspection)),
  ]

  all.filter(((_, said)) => not said.is_blank())
}

fn word_text(inspection: Inspection) -> Text {
  (passage, undecided) = (inspection.passage, inspection.undecided().size)
  counts = "{letters(passage.size())} in {passage.lines().size.with_noun("line", "lines")}, with {wording.names(inspection.protected.size)}"
  if undecided == 0 { return counts }
  "{counts} and {undecided.with_noun("undecided word that is", "undecided words that are")} treated as protected"
}

table word_conclusion(conclusion: Conclusion) -> Str {
  :set_aside        => "No work is proposed, and no question is asked, while it is set aside."
  :nothing_recorded => "No faults have been recorded. That doesn’t mean that there are none."
  :held             => "At least one correction would erase part of a protected name, and is held for a rabbi."
  :awaiting_rulings => "At least one fault has no ruling, so the work can’t be fully planned."
  :work_proposed    => "Every fault has a ruling, and no correction would erase a protected name."
  :all_left         => "The rulings leave every recorded fault as it is."
  :work_remains     => "Every fault is repaired or has a ruling, and no correction would erase a protected name."
  :repaired_or_left => "Every recorded fault is repaired, or left as it is. There may be others."
}

fn extent(plan: Plan) -> Text {
  tally = plan.tally()
  if tally.affected == 0 { return "No correction reaches any letter." }
  if plan.set_aside is not none {
    return "The corrections would reach {letters(tally.affected)}."
  }

  counts = "The corrections reach {letters(tally.affected)}: {tally.touched_up} to touch up, {tally.rewritten} to rewrite and {tally.held} held."
  separately = plan.findings.sum(finding => finding.reach?.size() else 0)
  if separately == tally.affected { return counts }
  "{counts} Taken one by one they come to {separately}, but where they overlap, a letter is counted once."
}

fn advice(steps: Int, asked: [Question]) -> Text {
  if steps == 0 { return "None is proposed." }
  if asked.all(it => it is :fitness) { return "This follows from the rulings that were entered." }
  "Wait for the answers above before starting, since they may change this work or make it needless."
}

fn word_step(step: Finding, places: [Place], landmark: Str) -> Text {
  claim if any size: Int { is_correction(step, size) } { tells(result, step, places, landmark) }

  (fault, reach) = (step.fault, step.reach else panic("a step has a reach"))
  place = describe(places, reach)
  instruction = match step.remedy {
    some(:add_ink) if not step.names.is_empty() =>
      "Add ink at {place}. This is on a protected name, so take no ink away."
    some(:add_ink) => "Add ink at {place}."
    some(:scrape) if fault.kind == :extra =>
      "Scrape only the extra letter at {place}, and leave the letters that belong at that place."
    some(:scrape) => "Scrape at {place}."
    some(:rewrite) => {
      first = describe(places, Span { start: reach.start, end: reach.start + 1 })
      "Erase from {first} to the end, which is {letters(reach.size())}, and write that again in order."
    }
    some(:leave) | none => panic("a step has a remedy")
  }

  "Fault {fault.number}: {instruction} {landmark}"
}

fn word_fault(finding: Finding, plan: Plan, places: [Place]) -> Text {
  // The ruling on a repaired fault may have changed since, so the record gives its remedy instead.
  ruling = if finding.status == :repaired { "Repaired" } else { wording.ruling(finding) }
  line = "{subject(finding, places)}. {ruling}. {wording.explanation(finding, plan, places)}"
  if finding.fault.note.is_blank() { line } else { "{line} Examiner’s note: {finding.fault.note}" }
}

// The report as plain text, to paste into a message.
pub fn Report.text(self) -> Text { @lines().join("\n") }

fn Report.lines(self) -> List<Text> {
  claim result.has(disclaimer)
  claim if @set_aside is some(notice) { result.first() == notice }
  claim every index, question in @questions { result.has("{index + 1}. {question.said}") }
  claim every step in @steps { result.has("- {step.said}") }
  claim if @counting is some(counting) { result.has(counting) }
  claim every entry in @entries { result.has("- {entry.text()}") }
  claim if @caution is some(caution) {
    any at in 0..result.size {
      result[at] == caution
        and every index, step in @steps { result.get(at + 1 + index) == "- {step.said}" }
    }
  }

  var lines: List<Text> = if @set_aside is some(notice) { [notice, ""] } else { [] }
  lines.push("Parchment inspection: {@title}")
  for (label, said) in @details { lines.push("{label}: {said}") }
  lines += ["", disclaimer, "", @conclusion, @extent]
  if not @questions.is_empty() { lines += ["", "QUESTIONS FOR A RABBI"] }
  for index, question in @questions { lines.push("{index + 1}. {question.said}") }
  lines += ["", "PROPOSED WORK", @advice]
  if @counting is some(counting) { lines.push(counting) }
  if @caution is some(caution) { lines.push(caution) }
  lines += @steps.map(step => "- {step.said}")
  if not @faults.is_empty() { lines += ["", "FAULTS"] + @faults.map(fault => "- {fault}") }
  if not @entries.is_empty() {
    lines += ["", "ANSWERS AND REPAIRS"] + @entries.map(entry => "- {entry.text()}")
  }

  lines
}
