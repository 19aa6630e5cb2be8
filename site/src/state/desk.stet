// The inspection that's open, and what follows from it.
import ../rules/example
import ../rules/faults { Fault, Kind, Remedy }
import ../rules/inspection { Heading, Inspection }
import ../rules/passage { Passage }
import ../rules/plan { Plan }
import ../rules/span { Span }

pub var inspection = example.inspection()

pub live passage = @inspection.passage
pub live direction = if @passage.is_hebrew() { "rtl" } else { "ltr" }
pub live places = @passage.places()
pub live names = @inspection.names()
pub live undecided = @inspection.undecided()
pub live plan = Plan.of(@inspection)

// Every change to the inspection comes through here.
fn change(make_change: fn(edit Inspection)) { make_change(edit @inspection) }

pub fn record(span: Span, kind: Kind, note: Str) { change(it => it.record(span, kind, note)) }

pub fn amend(fault: Fault) {
  change(it => it.amend(fault.number, fault.kind, fault.note, fault.ruling))
}

pub fn type_note(fault: Fault) { amend(fault) }

pub fn remove(number: Int) { change(it => it.remove(number)) }

pub fn protect(words: [Span]) {
  change(it => for word in words { it.protect(word) })
}

pub fn declare_ordinary(word: Span) { change(it => it.declare_ordinary(word)) }

pub fn rule(kind: Kind, ruling: Remedy?) {
  change(it => if ruling is some(remedy) {
    it.rulings[kind] = remedy
  } else {
    _ = it.rulings.swap_remove(kind)
  })
}

pub fn type_heading(heading: Heading) { change(it => it.heading = heading) }

pub fn revise(passage: Passage) { change(it => it.revise(passage)) }
