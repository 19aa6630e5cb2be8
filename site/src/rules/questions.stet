// What the form concludes from a plan, and what it leaves to a rabbi.
import ./entries { Answer, Entry, Topic, is_last_remedy }
import ./faults { Remedy }
import ./inspection { Inspection }
import ./plan { Finding, Plan }
import ./span { Span }

// There's no case for a parchment that's fit for use, nor for one that isn't.
pub type Conclusion =
  | set_aside
  | nothing_recorded
  | held
  | awaiting_rulings
  | work_proposed
  | work_remains
  | all_left
  | repaired_or_left

pub type Question =
  | held(Finding)
  | unruled(Finding)
  // The ruling on the fault's kind is to add ink, but it may not have had names in mind.
  | ink_on_name(Finding)
  // Nor may it have had the order of writing in mind, which adding a missing letter breaks.
  | adds_out_of_order(Finding)
  // The ink that's to be erased may touch the name, though the fault wasn't recorded on it.
  | erases_beside_name(Finding)
  // The fault's ruling differs from the last remedy that a rabbi gave for it, which has lapsed.
  | lapsed(Finding, Answer)
  | undecided(List<Span>)
  // A proposed correction erases a word that looks like a name, and was declared ordinary.
  | erases_look_alike(Span)
  | fitness

pub fn Question.fault_number(self) -> Int? {
  match self {
    :held(it)
      | :unruled(it)
      | :ink_on_name(it)
      | :adds_out_of_order(it)
      | :erases_beside_name(it)
      | :lapsed(it, _) => it.fault.number
    :undecided(_) | :erases_look_alike(_) | :fitness => none
  }
}

// These two questions are put one way of a scraping, and another of a rewriting.
pub fn held_topic(finding: Finding) -> Topic {
  if finding.remedy is some(:scrape) { :held_scraping } else { :held_rewriting }
}

pub fn neighbor_topic(finding: Finding) -> Topic {
  if finding.remedy is some(:scrape) { :scrapes_beside_name } else { :rewrites_beside_name }
}

pub fn conclude(plan: Plan) -> Conclusion {
  claim (result == :held) == plan.findings.any(it => it.status == :held)
  claim (result == :repaired_or_left)
    == (plan.set_aside is none
      and plan.findings.any(it => it.status == :repaired)
      and plan.findings.all(it => it.status is :repaired | :left))

  if plan.set_aside is not none { return :set_aside }
  if plan.findings.is_empty() { return :nothing_recorded }
  if plan.findings.any(it => it.status == :held) { return :held }
  if plan.findings.any(it => it.status == :unruled) { return :awaiting_rulings }

  // A rewriting may have repaired a fault that never had a ruling.
  has_repairs = plan.findings.any(it => it.status == :repaired)
  if plan.findings.any(it => it.status == :proposed) {
    return if has_repairs { :work_remains } else { :work_proposed }
  }

  if has_repairs { :repaired_or_left } else { :all_left }
}

pub fn ask(inspection: Inspection, plan: Plan) -> List<Question> {
  // Whatever was found, and even if nothing was, fitness is left as a question, until a rabbi sets
  // the parchment aside.
  claim if plan.set_aside is none { result.last() == Question.fitness } else { result.is_empty() }

  // No held or unruled fault goes unasked. The last claim implies this, but only by way of
  // `arises`, which looks like the code, so one slip made in both would pass there and not here.
  claim every finding in plan.findings {
    (if finding.status == :held { result.has(:held(finding)) })
      and (if finding.status == :unruled and plan.set_aside is none {
        result.has(:unruled(finding))
      })
  }

  // The examiner's rulings never propose work against a rabbi's last remedy without a question.
  claim every finding in plan.findings {
    if finding.status == :proposed and goes_against_rabbi(finding, inspection.entries) {
      any question in result { question.fault_number() == finding.fault.number }
    }
  }

  // It asks all that the plan calls for, and nothing else.
  claim every question: Question {
    result.has(question) == (plan.set_aside is none and is_called_for(question, inspection, plan))
  }

  if plan.set_aside is not none { return [] }

  var questions = about_present_rulings(inspection, plan)
  questions += about_lapsed_remedies(inspection, plan, questions)
  questions += about_look_alikes(inspection, plan)
  undecided = inspection.undecided()
  if not undecided.is_empty() { questions.push(:undecided(undecided)) }
  questions.push(:fitness)
  questions
}

spec fn goes_against_rabbi(finding: Finding, record: [Entry]) -> Bool {
  finding.answer is none and any answer: Answer {
    is_last_remedy(answer, record, finding.fault.number) and answer.remedy() != finding.remedy
  }
}

// A lapsed remedy is only asked about if its fault has no other question.
pub spec fn is_called_for(question: Question, inspection: Inspection, plan: Plan) -> Bool {
  arises(question, inspection, plan)
    and if question is :lapsed(it, _) {
      not any other: Question {
        is_about_present_ruling(other, inspection, plan) and other.fault_number() == it.fault.number
      }
    }
}

spec fn arises(question: Question, inspection: Inspection, plan: Plan) -> Bool {
  match question {
    :held(it) => plan.findings.has(it) and it.status == :held
    :unruled(it) => plan.findings.has(it) and it.status == :unruled
    :ink_on_name(it) => plan.findings.has(it)
      and it.status == :proposed
      and it.names.size > 0
      and it.fault.ruling is none
      and it.answer is none
    :adds_out_of_order(it) => plan.steps().has(it)
      and it.fault.kind == :missing
      and it.remedy == Remedy.add_ink
      and it.fault.ruling is none
      and it.answer is none
      and it.fault.span.end < inspection.passage.letters.size
    :erases_beside_name(it) => plan.steps().has(it)
      and it.answer?.query is not some(:fault(:scrapes_beside_name | :rewrites_beside_name, _))
      and any name in inspection.names() {
        match it.remedy {
          some(:scrape) => name.end == it.fault.span.start or name.start == it.fault.span.end
          some(:rewrite) => name.end == it.fault.span.start
          some(:leave | :add_ink) | none => false
        }
      }
    :lapsed(it, answer) => plan.findings.has(it)
      and it.answer is none
      and it.status != :repaired
      and is_last_remedy(answer, inspection.entries, it.fault.number)
      and answer.remedy() != it.remedy
    :undecided(words) => words.size > 0 and words == inspection.undecided()
    :erases_look_alike(word) => inspection.ordinary.has(word)
      and any at in word.start..word.end { plan.work.get(at) is some(:scrape | :rewrite) }
    :fitness => true
  }
}

// It's about a fault's present ruling or its lack of one, and not about an answer that has lapsed.
spec fn is_about_present_ruling(question: Question, inspection: Inspection, plan: Plan) -> Bool {
  question.fault_number() is not none
    and question is not :lapsed(_, _)
    and arises(question, inspection, plan)
}

fn about_present_rulings(inspection: Inspection, plan: Plan) -> List<Question> {
  claim every it: Question {
    result.has(it) == is_about_present_ruling(it, inspection, plan)
  }

  plan.findings.filter_map(about_finding)
    + about_missing_letters(inspection, plan)
    + about_neighbors(inspection, plan)
}

fn about_missing_letters(inspection: Inspection, plan: Plan) -> List<Question> {
  claim every it: Question {
    result.has(it) == (it is :adds_out_of_order(_) and is_called_for(it, inspection, plan))
  }

  plan.steps().filter_map(step => {
    fault = step.fault
    is_added = fault.kind == :missing and step.remedy is some(:add_ink)
    if is_added and step.follows_kind() and fault.span.end < inspection.passage.size() {
      Question.adds_out_of_order(step)
    } else {
      none
    }
  })
}

fn about_neighbors(inspection: Inspection, plan: Plan) -> List<Question> {
  claim every it: Question {
    result.has(it) == (it is :erases_beside_name(_) and is_called_for(it, inspection, plan))
  }

  names = inspection.names()
  plan.steps().filter_map(step => {
    (span, is_scraping) = (step.fault.span, step.remedy is some(:scrape))
    is_beside = names.any(it => it.end == span.start or (is_scraping and it.start == span.end))

    // An answer to any other question may be what raised this one.
    is_answered =
      step.answer?.query is some(:fault(:scrapes_beside_name | :rewrites_beside_name, _))
    if step.remedy is some(:scrape | :rewrite) and is_beside and not is_answered {
      Question.erases_beside_name(step)
    } else {
      none
    }
  })
}

fn about_lapsed_remedies(inspection: Inspection, plan: Plan, asked: [Question]) -> List<Question> {
  proved require every it: Question {
    asked.has(it) == is_about_present_ruling(it, inspection, plan)
  }

  claim every it: Question {
    result.has(it) == (it is :lapsed(_, _) and is_called_for(it, inspection, plan))
  }

  claim every finding in plan.findings {
    if finding.status == :proposed and goes_against_rabbi(finding, inspection.entries) {
      (any it in asked { it.fault_number() == finding.fault.number })
        or any it in result { it.fault_number() == finding.fault.number }
    }
  }

  plan.findings.filter_map(finding => {
    number = finding.fault.number
    if finding.answer is not none or finding.status == :repaired { return none }
    last = try entries.last_remedy(inspection.entries, number)
    if last.remedy() == finding.remedy or asked.any(it => it.fault_number() == number) {
      return none
    }

    Question.lapsed(finding, last)
  })
}

fn about_look_alikes(inspection: Inspection, plan: Plan) -> List<Question> {
  claim every it: Question {
    result.has(it) == (it is :erases_look_alike(_) and is_called_for(it, inspection, plan))
  }

  inspection.ordinary.sorted_by(it => it.start).filter_map(word => {
    if is_erased(word, plan) { Question.erases_look_alike(word) } else { none }
  })
}

fn is_erased(word: Span, plan: Plan) -> Bool {
  claim result == any at in word.start..word.end { plan.work.get(at) is some(:scrape | :rewrite) }

  for at in word.start..word.end {
    if plan.work[at] is :scrape | :rewrite { return true }
  }

  false
}

fn about_finding(finding: Finding) -> Question? {
  match finding.status {
    :held => :held(finding)
    :unruled => :unruled(finding)
    :proposed if not finding.names.is_empty() and finding.follows_kind() => :ink_on_name(finding)
    :proposed | :left | :set_aside | :repaired => none
  }
}
