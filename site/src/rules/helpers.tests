import ./faults { Remedy }
import ./inspection { Heading, Inspection }
import ./passage { Passage }
import ./span { Span }

pub fn inspect(text: Str) -> Inspection { Inspection(Heading {}, Passage.read(text)) }

pub fn span(start: Size, end: Size) -> Span { Span { start, end } }

pub fn add_ruled(edit inspection: Inspection, letters: Span, ruling: Remedy?) {
  inspection.amend(inspection.record(letters, :other), :other, "", ruling)
}
