// The record of answers and repairs, in words.
import ./asking
import ./entries { Answer, Entry, Mention, Repair }
import ./faults { Fault, Kind }
import ./inspection { Inspection }
import ./locating { describe }
import ./passage { Place }
import ./plan { Plan }
import ./span { Span }
import ./wording

// A rabbi's words are kept apart, since they may run in the other direction.
pub data Line { said: Text, words: Text = "" }

pub fn Line.text(self) -> Text {
  claim result.starts_with(@said) and (@words.is_blank() or result.ends_with("“{@words}”"))

  if @words.is_blank() { @said } else { "{@said} His words: “{@words}”" }
}

pub fn lines(inspection: Inspection, plan: Plan, places: [Place]) -> List<Line> {
  claim result.size == inspection.entries.size
  claim every index, entry in inspection.entries {
    if entry is :answer(answer) { result[index].words == answer.words }
  }

  all = inspection.entries
  List.filled_by(all.size, index => match all[index] {
    :answer(answer) => Line {
      said: word_answer(answer, inspection, places) + word_fate(answer, all[index + 1..], plan),
      words: answer.words,
    }
    :repair(repair) => Line { said: word_repair(repair, inspection, places) }
  })
}

fn word_answer(answer: Answer, inspection: Inspection, places: [Place]) -> Text {
  about = match answer.query {
    :fault(_, asked) => account(asked.fault, inspection.fault(asked.fault.number), places)
    :fitness => Account { then: "On fitness" }
  }

  "{about.then}: answered {wording.by(answer.by)}. Asked: “{asking.in_record(answer.query)}” Decision: “{answer.decision.label()}”.{about.since}"
}

// Why a remedy doesn't govern its fault, if it doesn't.
fn word_fate(answer: Answer, later: [Entry], plan: Plan) -> Str {
  (:fault(_, asked), :remedy(_)) = (answer.query, answer.decision) else return ""
  now = (plan.finding(asked.fault.number) else return "").standing
  if now.fault.site != asked.fault.site {
    return " This answer has lapsed, since the fault has been moved."
  }

  if now.fault.kind != asked.fault.kind {
    return " This answer has lapsed, since the fault’s kind has changed."
  }

  if now != asked {
    return " This answer has lapsed, since the protection on or beside the fault has changed."
  }

  if entries.governing(later, now) is none {
    ""
  } else {
    " This answer is overridden by a later one."
  }
}

fn word_repair(repair: Repair, inspection: Inspection, places: [Place]) -> Text {
  job = repair.job
  own = account(job.fault, inspection.fault(job.fault.number), places)
  others = job.others().map(it => account(it, inspection.fault(it.number), places))

  var said = "{own.then}: repaired {wording.by(repair.by)}. Remedy: “{job.remedy.label}”."
  if not others.is_empty() {
    said.add(" This also repaired: {others.map(it => it.then).join("; ")}.")
  }

  "{said}{own.since}{others.map(it => it.since).join("")}"
}

// A fault as an entry found it, and a sentence to add if it has changed since.
data Account { then: Text, since: Text = "" }

// `now` is the fault that's mentioned, unless it has been removed.
fn account(mention: Mention, now: read Fault?, places: [Place]) -> Account {
  fault = now else return Account { then: "Fault {mention.number}, which was removed" }
  (kind, site) = mention.recall(fault)

  // A file that was edited by hand may have former letters that are outside its text.
  place = match fault.letters_of(site) {
    some(letters) if letters.end <= places.size => describe(places, letters)
    else => "on letters that were lost when the text changed"
  }

  then = wording.fault_at(mention.number, kind, place)
  var changes = List<Text>()
  if fault.site() != site { changes.push("at {describe(places, fault.span)}") }
  if fault.kind != kind { changes.push("recorded as {fault.kind.label.lower_ascii()}") }
  if changes.is_empty() { return Account { then } }

  Account { then, since: " Fault {mention.number} is now {changes.join(", and ")}." }
}

// Moving or changing a fault never changes what an entry says that it was, on any site that it has
// had.
pub proof fn accounts_stand(
  mention: Mention,
  fault: Fault,
  span: Span,
  kind: Kind,
  places: [Place],
) {
  require mention.kind is not none
    and mention.site is some(site)
    and (site < fault.former.size or site == fault.site())

  claim if fault.moved_to(span) returns moved
      and account(mention, fault, places) returns before
      and account(mention, Fault { ..moved, kind }, places) returns after {
    after.then == before.then
  }
}
