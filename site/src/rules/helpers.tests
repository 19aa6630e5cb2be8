import time
import ./entries { Signature }
import ./faults { Remedy }
import ./inspection { Heading, Inspection }
import ./locating { locate }
import ./mezuzah
import ./passage { Passage, Place }
import ./span { Span }

pub fn inspect(text: Str) -> Inspection { Inspection(Heading {}, Passage.read(text)) }

pub fn span(start: Size, end: Size) -> Span { Span { start, end } }

// Letters of the customary text.
pub fn letters_at(line: Int, letter: Int, count: Int = 1) -> Span {
  locate(Passage.read(mezuzah.text).places(), Place { line, letter }, count)
}

pub fn add_ruled(edit inspection: Inspection, letters: Span, ruling: Remedy?) {
  inspection.amend(inspection.record(letters, :other), :other, "", ruling)
}

pub fn signed(name: Str) -> Signature {
  Signature { name, date: time.Date.parse("2027-01-08") else panic("it's a date") }
}
