// What the form concludes from a plan, and what it leaves to a rabbi.
import ./inspection { Inspection }
import ./plan { Finding, Plan }
import ./span { Span }

// There's no case for a parchment that's fit for use, nor for one that isn't.
pub type Conclusion = nothing_recorded | held | awaiting_rulings | work_proposed | all_left

pub type Question =
  | held(Finding)
  | unruled(Finding)
  // The ruling on the fault's kind is to add ink, but it may not have had names in mind.
  | ink_on_name(Finding)
  // The ink that's to be scraped may touch the name, though the fault wasn't recorded on it.
  | scrapes_beside_name(Finding)
  | undecided(List<Span>)
  // A proposed correction erases a word that looks like a name, and was declared ordinary.
  | erases_look_alike(Span)
  | fitness

pub fn conclude(plan: Plan) -> Conclusion {
  claim (result == :held) == plan.findings.any(it => it.status == :held)

  if plan.findings.is_empty() { return :nothing_recorded }
  if plan.findings.any(it => it.status == :held) { return :held }
  if plan.findings.any(it => it.status == :unruled) { return :awaiting_rulings }
  if plan.findings.any(it => it.status == :proposed) { :work_proposed } else { :all_left }
}

pub fn ask(inspection: Inspection, plan: Plan) -> List<Question> {
  // Whatever was found, and even if nothing was, fitness is left as a question.
  claim result.last() == Question.fitness
  claim every finding in plan.findings {
    (if finding.status == :held { result.has(:held(finding)) })
      and (if finding.status == :unruled { result.has(:unruled(finding)) })
  }

  var questions = plan.findings.filter_map(about_finding)
  names = inspection.names()
  for step in plan.steps() {
    span = step.fault.span
    if step.remedy is some(:scrape)
        and names.any(it => it.end == span.start or it.start == span.end) {
      questions.push(:scrapes_beside_name(step))
    }
  }

  for word in inspection.ordinary.sorted_by(it => it.start) {
    if plan.work[word.start..word.end].any(it => it is :scrape | :rewrite) {
      questions.push(:erases_look_alike(word))
    }
  }

  undecided = inspection.undecided()
  if not undecided.is_empty() { questions.push(:undecided(undecided)) }
  questions.push(:fitness)
  questions
}

fn about_finding(finding: Finding) -> Question? {
  match finding.status {
    :held => :held(finding)
    :unruled => :unruled(finding)
    :proposed if not finding.names.is_empty() and finding.fault.ruling is none =>
      :ink_on_name(finding)
    :proposed | :left => none
  }
}
