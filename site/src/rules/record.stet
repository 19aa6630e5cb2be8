// The record of answers and repairs, in words.
import ./entries { Answer, Entry, Repair, Topic }
import ./passage { Place }
import ./plan { Finding, Plan }
import ./wording { fitness_question }

// A rabbi's words are kept apart, since they may run in the other direction.
pub data Line { said: Text, words: Text = "" }

pub fn Line.text(self) -> Text {
  claim result.starts_with(@said) and (@words.is_blank() or result.ends_with("“{@words}”"))

  if @words.is_blank() { @said } else { "{@said} His words: “{@words}”" }
}

pub fn lines(entries: [Entry], plan: Plan, places: [Place]) -> List<Line> {
  claim result.size == entries.size
  claim every index, entry in entries {
    if entry is :answer(answer) { result[index].words == answer.words }
  }

  List.filled_by(entries.size, index => match entries[index] {
    :answer(answer) => Line {
      said: word_answer(answer, plan, places) + word_fate(answer, entries[index + 1..], plan),
      words: answer.words,
    }
    :repair(repair) => Line { said: word_repair(repair, plan, places) }
  })
}

table word_topic(topic: Topic) -> Str {
  :held_scraping        => "Scraping would take ink from a protected name. Is there a remedy that erases no name, and if not, what should be done with the parchment?"
  :held_rewriting       => "Rewriting in order would reach a protected name. Is there a remedy that erases no name, and if not, what should be done with the parchment?"
  :unruled              => "It has no ruling. Should it be left, touched up or rewritten?"
  :ink_on_name          => "It is on a protected name. The ruling on its kind is to add ink. Does that hold for a name too?"
  :adds_out_of_order    => "The ruling on its kind is to add ink. May the letter be added when those after it are already written?"
  :scrapes_beside_name  => "It is right next to a protected name. Can it be scraped without taking any ink from the name?"
  :rewrites_beside_name => "It is right next to a protected name. Can it be erased without taking any ink from the name?"
  :lapsed               => "Its ruling differs from an earlier answer, which no longer applies. Which remedy applies now?"
}

fn word_answer(answer: Answer, plan: Plan, places: [Place]) -> Text {
  (about, asked): (Text, Text) = match answer.query {
    :fault(topic, standing) =>
      (subject(standing.number, plan, places), "{standing.kind.label}. {word_topic(topic)}")
    :fitness => ("On fitness", fitness_question)
  }

  "{about}: answered {wording.by(answer.by)}. Asked: “{asked}” Decision: “{answer.decision.label()}”."
}

// Why a remedy doesn't govern its fault, if it doesn't.
fn word_fate(answer: Answer, later: [Entry], plan: Plan) -> Str {
  (:fault(_, asked), :remedy(_)) = (answer.query, answer.decision) else return ""
  now = (finding_for(asked.number, plan) else return "").standing
  if now.site != asked.site {
    return " This answer has lapsed, since the fault has been moved."
  }

  if now.kind != asked.kind {
    return " This answer has lapsed, since the fault’s kind has changed."
  }

  if now != asked {
    return " This answer has lapsed, since the protection on or beside the fault has changed."
  }

  if entries.governing(later, now) is none {
    ""
  } else {
    " This answer is overridden by a later one."
  }
}

fn word_repair(repair: Repair, plan: Plan, places: [Place]) -> Text {
  job = repair.job
  said = "{subject(job.number, plan, places)}: repaired {wording.by(repair.by)}. Remedy: “{job.remedy.label}”."
  others = job.faults.filter(it => it != job.number).map(it => subject(it, plan, places))
  if others.is_empty() { said } else { "{said} This also repaired: {others.join("; ")}." }
}

fn finding_for(number: Int, plan: Plan) -> Finding? {
  plan.findings.first_where(it => it.fault.number == number)
}

fn subject(number: Int, plan: Plan, places: [Place]) -> Text {
  finding = finding_for(number, plan) else return "Fault {number}, which was removed"
  wording.subject(finding, places)
}
