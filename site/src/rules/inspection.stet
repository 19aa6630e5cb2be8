// Everything that an examiner enters about one parchment. This file has its faults and rulings, and
// its parts in inspection/ have the rest.
import json { Json }
import time
import ./alignment { Alignment, spans_stay_apart }
import ./entries { Entry, Job, Signature }
import ./faults { Fault, Kind, Remedy }
import ./passage { Passage }
import ./span { Span, once_each, outermost }
import ./spelling { most_cut_letters }

part inspection/entering
part inspection/marking
part inspection/moving
part inspection/revising
part inspection/spotting

// The words at the head of the report. No rule depends on them.
pub data Heading {
  title: Text = "",
  examiner: Text = "",
  ruled_by: Text = "",
  date: time.Date? = none,
}

pub fn Heading.shown_title(self) -> Text {
  if @title.is_blank() { "Untitled parchment" } else { @title.trim() }
}

pub type Inspection {
  pub heading: Heading,
  pub rulings: Map<Kind, Remedy> = Map(),
  pub readonly passage: Passage,
  // The names that the examiner has protected.
  pub readonly protected: List<Span> = [],
  // The words that look like names, but that the examiner has said are ordinary.
  pub readonly ordinary: List<Span> = [],
  // The words that were undecided when the text was last replaced. They're remembered because a
  // line break or a lost space can hide a word's spelling.
  pub readonly pending: List<Span> = [],
  // These are in the order in which they were recorded.
  pub readonly faults: List<Fault> = [],
  // A number isn't used again, since a report that has been sent may refer to it.
  pub readonly last_number: Int = 0,
  // The answers and repairs, in the order in which they were entered.
  pub readonly entries: List<Entry> = [],
}
  claim every name in @protected { name.end <= @passage.letters.size }
  claim every word in @ordinary { word.end <= @passage.letters.size }
  claim every word in @pending { word.end <= @passage.letters.size }
  claim every fault in @faults {
    fault.span.end <= @passage.letters.size and fault.number <= @last_number
  }
  claim every at in 1..@faults.size { @faults[at - 1].number < @faults[at].number }
  // No entry is about a fault that has yet to be recorded.
  claim every entry in @entries { entry.is_within(@last_number) }

pub Inspection is Json

pub fn Inspection.new(take heading: Heading, take passage: Passage) -> Inspection {
  Inspection { heading, passage }
}

// A new inspection for another parchment, with this one's text, names and rulings.
pub fn Inspection.without_faults(self) -> Inspection {
  Inspection { ..self, faults: [], last_number: 0, entries: [] }
}

// Keeps the numbers that another version has used from being given out again.
pub fn Inspection.retire_numbers(edit self, other: Inspection) {
  claim identical(self, Inspection { ..old self, last_number: @last_number })
  claim @last_number >= other.last_number

  @last_number = max(@last_number, other.last_number)
}

pub fn Inspection.fault(self, number: Int) -> read Fault? { @faults[try @index_of(number)] }

fn Inspection.index_of(self, number: Int) -> Size? { @faults.find_where(it => it.number == number) }

// Returns the new fault's number.
pub fn Inspection.add_fault(edit self, span: Span, kind: Kind, note: Str = "") -> ignorable Int {
  require span.end <= @passage.size()
  claim @faults == old @faults + [Fault { number: result, span, kind, note }]
  claim result > old @last_number

  // No repair covers a fault that's recorded after it.
  claim not @is_repaired(result)

  @last_number += 1
  @faults.push(Fault { number: @last_number, span, kind, note })
  @last_number
}

// Changes what's said about a fault, and leaves it on its letters.
pub fn Inspection.amend(edit self, number: Int, kind: Kind, note: Str, ruling: Remedy?) {
  claim @faults.size == old @faults.size
  claim every index, fault in old @faults {
    @faults[index]
      == if fault.number == number { Fault { ..fault, kind, note, ruling } } else { fault }
  }

  claim identical(self, Inspection { ..old self, faults: @faults })

  at = @index_of(number) else return
  edit amended = @faults[at]
  (amended.kind, amended.note, amended.ruling) = (kind, note, ruling)
}

pub fn Inspection.remove(edit self, number: Int) {
  // The other faults stay as they were, and so does everything else.
  claim @faults == (old @faults).filter(fault => fault.number != number)
  claim identical(self, Inspection { ..old self, faults: @faults })

  prove every later in 0..@faults.size {
    every earlier in 0..later { @faults[earlier].number < @faults[later].number }
  }

  @faults.retain(fault => fault.number != number)
}

pub fn Inspection.ruling_for(self, fault: Fault) -> Remedy? {
  if fault.ruling is some(own) { own } else { @rulings.get(fault.kind) }
}
