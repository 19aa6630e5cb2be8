// The record of answers and repairs, in words.
import ./asking
import ./entries { Answer, Entry, Job, Mention, Repair, Standing }
import ./faults { Fault, Kind }
import ./locating { describe }
import ./passage { Place }
import ./plan { Plan }
import ./span { Span }
import ./wording

// A rabbi's words are kept apart, since they may run in the other direction.
pub data Line { said: Text, words: Text = "" }

pub fn Line.text(self) -> Text {
  claim result.starts_with(@said) and (@words.is_blank() or result.ends_with("“{@words}”"))

  if @words.is_blank() { @said } else { "{@said} His words: “{@words}”" }
}

pub fn lines(entries: [Entry], plan: Plan, places: [Place]) -> List<Line> {
  claim result.size == entries.size
  claim every index, entry in entries {
    if entry is :answer(answer) { result[index].words == answer.words }
  }

  List.filled_by(entries.size, index => match entries[index] {
    :answer(answer) => Line {
      said: word_answer(answer, plan, places) + word_fate(answer, entries[index + 1..], plan),
      words: answer.words,
    }
    :repair(repair) => Line { said: word_repair(repair, plan, places) }
  })
}

fn word_answer(answer: Answer, plan: Plan, places: [Place]) -> Text {
  about = match answer.query {
    :fault(_, standing) => account_of(standing, plan, places)
    :fitness => Account { then: "On fitness" }
  }

  "{about.then}: answered {wording.by(answer.by)}. Asked: “{asking.in_record(answer.query)}” Decision: “{answer.decision.label()}”.{about.since}"
}

// Why a remedy doesn't govern its fault, if it doesn't.
fn word_fate(answer: Answer, later: [Entry], plan: Plan) -> Str {
  (:fault(_, asked), :remedy(_)) = (answer.query, answer.decision) else return ""
  now = (plan.finding(asked.number) else return "").standing
  if now.site != asked.site {
    return " This answer has lapsed, since the fault has been moved."
  }

  if now.kind != asked.kind {
    return " This answer has lapsed, since the fault’s kind has changed."
  }

  if now != asked {
    return " This answer has lapsed, since the protection on or beside the fault has changed."
  }

  if entries.governing(later, now) is none {
    ""
  } else {
    " This answer is overridden by a later one."
  }
}

fn word_repair(repair: Repair, plan: Plan, places: [Place]) -> Text {
  job = repair.job
  numbers = job.faults.filter(it => it != job.number)
  own = account_in(job, job.number, plan, places)
  others = numbers.map(number => account_in(job, number, plan, places))

  var said = "{own.then}: repaired {wording.by(repair.by)}. Remedy: “{job.remedy.label}”."
  if not others.is_empty() {
    said.add(" This also repaired: {others.map(it => it.then).join("; ")}.")
  }

  "{said}{own.since}{others.map(it => it.since).join("")}"
}

// A fault as an entry found it, and a sentence to add if it has changed since.
data Account { then: Text, since: Text = "" }

fn removed(number: Int) -> Account { Account { then: "Fault {number}, which was removed" } }

fn account_of(asked: Standing, plan: Plan, places: [Place]) -> Account {
  fault = (plan.finding(asked.number) else return removed(asked.number)).fault
  account(Mention { number: asked.number, kind: asked.kind, site: asked.site }, fault, places)
}

// An older repair kept only the site of its own step, so the present details stand in for the rest.
fn account_in(job: Job, number: Int, plan: Plan, places: [Place]) -> Account {
  fault = (plan.finding(number) else return removed(number)).fault
  mention = job.mentions.first_where(it => it.number == number) else Mention {
    number,
    kind: fault.kind,
    site: if number == job.number { job.site } else { fault.site() },
  }

  account(mention, fault, places)
}

fn account(mention: Mention, fault: Fault, places: [Place]) -> Account {
  then = as_it_was(mention, fault, places)
  var changes = List<Text>()
  if fault.site() != mention.site { changes.push("at {describe(places, fault.span)}") }
  if fault.kind != mention.kind { changes.push("recorded as {fault.kind.label.lower_ascii()}") }
  if changes.is_empty() { return Account { then } }

  Account { then, since: " Fault {mention.number} is now {changes.join(", and ")}." }
}

fn as_it_was(mention: Mention, fault: Fault, places: [Place]) -> Text {
  // A file that was edited by hand may have former letters that are outside its text.
  place = match fault.letters_of(mention.site) {
    some(letters) if letters.end <= places.size => describe(places, letters)
    else => "on letters that were lost when the text changed"
  }

  wording.fault_at(mention.number, mention.kind, place)
}

// Moving or changing a fault never changes what an entry says that it was, on any site that it has
// had.
pub proof fn accounts_stand(
  mention: Mention,
  fault: Fault,
  span: Span,
  kind: Kind,
  places: [Place],
) {
  require mention.site < fault.former.size or mention.site == fault.site()

  claim if fault.moved_to(span) returns moved {
    as_it_was(mention, Fault { ..moved, kind }, places) == as_it_was(mention, fault, places)
  }
}
