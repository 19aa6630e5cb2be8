// The record of what a rabbi has answered and what a scribe has repaired. An entry knows a fault by
// its number, which no other fault ever gets, and by its site, so it stays with the same letters.
import json { Json }
import time
import ./faults { Fault, Kind, Remedy }
import ./span { Span }

part saved_entries

// Who gave an answer or made a repair, and when.
pub data Signature { name: Text, date: time.Date } where not name.is_blank()
pub Signature is Json

// How an entry remembers a fault: by the kind and the site that it had when the entry was made.
// Only an older repair lacks either.
pub data Mention { number: Int, kind: Kind?, site: Size? }

pub fn Mention.of(fault: Fault) -> Mention {
  claim result.number == fault.number and result.kind == fault.kind
  claim result.site is some(site) and fault.letters_of(site) == fault.span

  Mention { number: fault.number, kind: fault.kind, site: fault.site() }
}

// The kind and the site to give for its fault. The present ones stand in for any that it lacks.
pub fn Mention.recall(self, fault: Fault) -> (Kind, Size) {
  (@kind else fault.kind, @site else fault.site())
}

// A fault as it stands at some moment. `protection` says which letters are protected or undecided,
// from the one before the fault to the one after it.
pub data Standing { fault: Mention, protection: List<Bool> }
  where fault.kind is not none and fault.site is not none

pub fn Standing.kind(self) -> Kind { @fault.kind else panic("a standing has a kind") }

// Past an end of the text, there's no letter to be protected.
pub fn Standing.of(fault: Fault, names: [Span]) -> Standing {
  claim is_standing(result, fault, names)

  first: Int = fault.span.start - 1
  protection = List.filled_by(fault.span.size() + 2, at => names.any(name => name.has(first + at)))
  Standing { fault: Mention.of(fault), protection }
}

pub spec fn is_standing(standing: Standing, fault: Fault, names: [Span]) -> Bool {
  standing.fault.number == fault.number
    and standing.fault.kind == fault.kind
    and standing.fault.site == fault.site()
    and standing.protection.size == fault.span.end - fault.span.start + 2
    and every index, is_protected in standing.protection {
      is_protected == any name in names { name.start <= fault.span.start - 1 + index < name.end }
    }
}

// Which question was asked about a fault. Its wording isn't kept, since the places in it can
// change.
pub type Topic =
  | held_scraping
  | held_rewriting
  | unruled
  | ink_on_name
  | adds_out_of_order
  | scrapes_beside_name
  | rewrites_beside_name
  | lapsed

pub Topic is Json

// What was put to a rabbi.
pub type Query = fault(topic: Topic, standing: Standing) | fitness
pub Query is Json

// There's no case for a parchment that's fit for use.
pub type Decision = remedy(Remedy) | set_aside
pub Decision is Json

pub fn Decision.label(self) -> Text {
  if self is :remedy(remedy) { remedy.label } else { "Set the parchment aside" }
}

pub fn Query.decisions(self) -> List<Decision> {
  if self == :fitness { return [:set_aside] }
  Remedy.all.map(remedy => Decision.remedy(remedy)) + [:set_aside]
}

pub data Answer { query: Query, decision: Decision, by: Signature, words: Text = "" }
  where query != :fitness or decision == :set_aside

pub Answer is Json

pub fn Answer.remedy(self) -> Remedy? {
  if @decision is :remedy(remedy) { remedy } else { none }
}

// Whether it gives a remedy for a fault that stands like this.
pub fn Answer.applies_to(self, standing: Standing) -> Bool {
  @decision is :remedy(_) and @query is :fault(_, asked) and asked == standing
}

// The step for one fault, and all the faults that it repairs, including that one.
pub data Job { fault: Mention, remedy: Remedy, repaired: List<Mention> }
  where fault.site is not none

pub fn Job.site(self) -> Size { @fault.site else panic("a job has a site") }

pub fn Job.covers(self, number: Int) -> Bool {
  claim result == any it in @repaired { it.number == number }

  @repaired.any(it => it.number == number)
}

// The faults that it repairs besides its own.
pub fn Job.others(self) -> List<Mention> { @repaired.filter(it => it.number != @fault.number) }

pub data Repair { job: Job, by: Signature }
pub Repair is Json

pub type Entry = answer(Answer) | repair(Repair)
pub Entry is Json

// Whether each fault that it's about has a number no higher than this.
pub fn Entry.is_within(self, last_number: Int) -> Bool {
  match self {
    :answer(answer) =>
      answer.query is not :fault(_, standing) or standing.fault.number <= last_number
    :repair(repair) => repair.job.repaired.all(it => it.number <= last_number)
  }
}

// Of the answers that apply to a fault, the last one that was entered.
pub fn governing(entries: [Entry], standing: Standing) -> Answer? {
  claim governs(result, entries, standing)

  for index in reverse 0..entries.size {
    if entries[index] is :answer(answer) and answer.applies_to(standing) { return answer }
  }

  none
}

pub spec fn governs(answer: Answer?, entries: [Entry], standing: Standing) -> Bool {
  found = answer else return every entry in entries { not is_remedy_for(entry, standing) }
  any index in 0..entries.size {
    entries[index] == :answer(found)
      and is_remedy_for(entries[index], standing)
      and every later in index + 1..entries.size { not is_remedy_for(entries[later], standing) }
  }
}

spec fn is_remedy_for(entry: Entry, standing: Standing) -> Bool {
  entry is :answer(Answer { query: :fault(_, asked), decision: :remedy(_), .. })
    and asked == standing
}

// The last answer that gave a remedy for a fault, whether or not it still applies.
pub fn last_remedy(entries: [Entry], number: Int) -> Answer? {
  claim every answer: Answer {
    (result == answer) == is_last_remedy(answer, entries, number)
  }

  claim (result is none) == every entry in entries { remedy_given(entry, number) is none }

  for index in reverse 0..entries.size {
    :answer(answer) = entries[index] else continue
    if answer.decision is :remedy(_)
        and answer.query is :fault(_, asked)
        and asked.fault.number == number {
      return answer
    }
  }

  none
}

pub spec fn is_last_remedy(answer: Answer, entries: [Entry], number: Int) -> Bool {
  any index in 0..entries.size {
    entries[index] == :answer(answer)
      and remedy_given(entries[index], number) is not none
      and every later in index + 1..entries.size { remedy_given(entries[later], number) is none }
  }
}

spec fn remedy_given(entry: Entry, number: Int) -> Remedy? {
  :answer(Answer { query: :fault(_, asked), decision: :remedy(remedy), .. }) =
    entry else return none
  if asked.fault.number == number { remedy } else { none }
}

// A rabbi's remedy never follows a fault to letters that he wasn't asked about, however they're
// protected. It applies again when the fault comes back.
pub proof fn remedies_stay_behind(answer: Answer, fault: Fault, span: Span, names: [Span]) {
  require answer.applies_to(Standing.of(fault, names)) and span != fault.span

  spec moved = fault.moved_to(span)
  claim not answer.applies_to(Standing.of(moved, names))
  claim answer.applies_to(Standing.of(moved.moved_to(fault.span), names))
}
