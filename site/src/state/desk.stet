// The inspection that's open, and what follows from it.
import ../rules/example
import ../rules/plan { Plan }

pub var inspection = example.inspection()

pub live passage = @inspection.passage
pub live direction = if @passage.is_hebrew() { "rtl" } else { "ltr" }
pub live places = @passage.places()
pub live names = @inspection.names()
pub live undecided = @inspection.undecided()
pub live plan = Plan.of(@inspection)
