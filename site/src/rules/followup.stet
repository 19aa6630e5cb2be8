// What may be added to the record, given what the report now asks and proposes.
import ./entries { Answer, Job, Mention, Query, Repair }
import ./faults { Remedy }
import ./inspection { Inspection }
import ./plan { Finding, Plan }
import ./questions { Question, held_topic, neighbor_topic }

// It's none for a question about words, since those are settled by marking them.
pub fn query_of(question: Question) -> Query? {
  match question {
    :held(it) => :fault(held_topic(it), it.standing)
    :unruled(it) => :fault(:unruled, it.standing)
    :ink_on_name(it) => :fault(:ink_on_name, it.standing)
    :adds_out_of_order(it) => :fault(:adds_out_of_order, it.standing)
    :erases_beside_name(it) => :fault(neighbor_topic(it), it.standing)
    :lapsed(it, _) => :fault(:lapsed, it.standing)
    :undecided(_) | :erases_look_alike(_) => none
    :fitness => :fitness
  }
}

// Whether an answer may be entered for a question that was read when the inspection was as `shown`.
// Another tab may since have closed the question, or changed its fault. `plan` is the present one.
pub fn can_answer(query: Query, shown: Inspection, now: Inspection, plan: Plan) -> Bool {
  questions.ask(now, plan).any(it => query_of(it) == query)
    and not (query is :fault(_, about) and has_moved(about.fault.number, shown, now))
}

// Enters an answer, unless its question is no longer open as it was shown.
pub fn answer(edit inspection: Inspection, given: Answer, shown: Inspection) -> Bool {
  spec was = old inspection
  claim result
    == ((any it in questions.ask(was, Plan.of(was)) { query_of(it) == given.query })
      and not (given.query is :fault(_, about) and is_elsewhere(about.fault.number, shown, was)))
  claim inspection.entries == if result { was.entries + [:answer(given)] } else { was.entries }

  is_open = can_answer(given.query, shown, inspection, Plan.of(inspection))
  if is_open { inspection.enter(:answer(given)) }
  is_open
}

// What marking a step done would record. It's none while the step's fault has an open question.
pub fn job_for(step: Finding, plan: Plan, asked: [Question]) -> Job? {
  claim (result is none)
    == (step.remedy is none or any it in asked { is_about(it, step.fault.number) })
  claim if result is some(job) {
    job.fault == Mention.of(step.fault) and job.remedy == step.remedy
  }

  claim if result is some(job) {
    every number: Int {
      job.covers(number)
        == any it in plan.findings { it.fault.number == number and repairs(step, it) }
    }
  }

  // New ink doesn't close a hole, so one is only called repaired if some work was ruled for it.
  claim if result is some(job) {
    every mention in job.repaired {
      mention.number == step.fault.number or any it in plan.findings {
        it.fault.number == mention.number
          and (it.fault.kind != :hole or it.remedy is some(:add_ink | :scrape | :rewrite))
      }
    }
  }

  // It keeps each of those faults as it now is.
  claim if result is some(job) {
    every mention: Mention {
      job.repaired.has(mention)
        == any it in plan.findings { repairs(step, it) and mention == Mention.of(it.fault) }
    }
  }

  (number, remedy) = (step.fault.number, try step.remedy)
  if asked.any(it => it.fault_number() == number) { return none }

  repaired = plan.findings.filter(it => {
    is_rewritten = remedy == :rewrite and step.reaches(it.fault.span.start)
    stays = it.fault.kind == :hole and it.remedy is none | some(:leave)
    it.fault.number == number or (is_rewritten and not stays)
  })

  Job { fault: Mention.of(step.fault), remedy, repaired: repaired.map(it => Mention.of(it.fault)) }
}

spec fn is_about(question: Question, number: Int) -> Bool {
  match question {
    :held(it)
      | :unruled(it)
      | :ink_on_name(it)
      | :adds_out_of_order(it)
      | :erases_beside_name(it)
      | :lapsed(it, _) => it.fault.number == number
    :undecided(_) | :erases_look_alike(_) | :fitness => false
  }
}

// A step repairs its own fault, and a rewriting also repairs those that start within it, apart from
// a hole that has no ruling or is to be left.
spec fn repairs(step: Finding, other: Finding) -> Bool {
  other.fault.number == step.fault.number
    or (step.remedy == Remedy.rewrite
      and step.reach is some(reach)
      and reach.start <= other.fault.span.start < reach.end
      and not (other.fault.kind == :hole and other.remedy is none | some(:leave)))
}

// Whether a repair may be entered for a step that was read when the inspection was as `shown`.
pub fn can_mark_done(job: Job, shown: Inspection, now: Inspection, plan: Plan) -> Bool {
  asked = questions.ask(now, plan)
  plan.steps().any(step => job_for(step, plan, asked) == job)
    and not has_moved(job.fault.number, shown, now)
}

// Enters a repair, unless its step can no longer be marked done as it was shown.
pub fn mark_done(edit inspection: Inspection, repair: Repair, shown: Inspection) -> Bool {
  spec was = old inspection
  spec plan_then = Plan.of(was)
  claim result
    == ((any step in plan_then.steps() {
      job_for(step, plan_then, questions.ask(was, plan_then)) == repair.job
    }) and not is_elsewhere(repair.job.fault.number, shown, was))

  claim inspection.entries == if result { was.entries + [:repair(repair)] } else { was.entries }

  is_ready = can_mark_done(repair.job, shown, inspection, Plan.of(inspection))
  if is_ready { inspection.enter(:repair(repair)) }
  is_ready
}

// Undo frees a fault's site for other letters, so a query or a job can outlast another tab's move.
fn has_moved(number: Int, shown: Inspection, now: Inspection) -> Bool {
  claim result == is_elsewhere(number, shown, now)

  (some(was), some(fault)) = (shown.fault(number), now.fault(number)) else return false
  fault.span != was.span and now.passage.letters == shown.passage.letters
}

// In a text with other letters, the positions can't be compared, and only the site tells.
spec fn is_elsewhere(number: Int, shown: Inspection, now: Inspection) -> Bool {
  now.passage.letters == shown.passage.letters and any was in shown.faults {
    any fault in now.faults {
      was.number == number and fault.number == number and fault.span != was.span
    }
  }
}
