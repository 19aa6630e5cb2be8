// The letters that the examiner has picked out, by pointing or by typing a line and a letter.
import ../rules/locating
import ../rules/passage { Place }
import ../rules/plan { Finding }
import ../rules/span { Span }
import ./desk

// What's in Line, Letter and How many.
pub data Fields { line: Text = "", letter: Text = "", count: Text = "" }

// A selection grows from `anchor`, where it began, toward `head`.
data Ends { anchor: Size, head: Size }

var ends: Ends? = none
var typed: Fields? = none
var open_number: Int? = none
var clicked: Size? = none

pub var problem: Text? = none

// The fault that's being looked at, if any. Its letters are then the selection.
pub live finding: Finding? = desk.plan.finding(try @open_number)

pub live selection: Span? = if @finding is some(it) { it.fault.span } else { selected_span() }
pub live fields: Fields = @typed else fields_for(@selection)

// The letter whose word is enlarged, moved or protected. It's the first that's selected, unless a
// click on another opened their fault.
pub live picked: Size? = @selection.map(span => {
  if @clicked is some(at) and span.has(at) { at } else { span.start }
})

// The reach of the open fault's correction, or else of a rewriting from the selection.
pub live traced: Span? = if @finding is some(it) {
  it.reach
} else {
  plan.rewriting_reach(try @selection, desk.passage.size())
}

fn selected_span() -> Span? {
  Ends { anchor, head } = try @ends
  end = max(anchor, head) + 1
  if end <= desk.passage.size() { Span { start: min(anchor, head), end } } else { none }
}

pub fn fields_for(selected: Span?) -> Fields {
  span = selected else return Fields {}
  place = desk.places[span.start]
  Fields { line: "{place.line}", letter: "{place.letter}", count: "{span.size()}" }
}

pub fn clear() {
  (@ends, @typed, @problem, @open_number, @clicked) = (none, none, none, none, none)
}

pub fn select(span: Span) {
  clear()
  @ends = Ends { anchor: span.start, head: span.end - 1 }
}

pub fn open(number: Int) {
  fault = desk.inspection.fault(number) else return
  select(fault.span)
  @open_number = number
}

// A click on a faulty letter opens its fault.
pub fn click(at: Size, extends: Bool) {
  point_at(at, extends)
  if not extends and desk.inspection.faults.first_where(it => it.span.has(at)) is some(fault) {
    open(fault.number)
    @clicked = at
  }
}

fn point_at(at: Size, extends: Bool) {
  anchor = if extends { @ends?.anchor else at } else { at }
  clear()
  @ends = Ends { anchor, head: at }
}

pub fn advance(letters: Int, lines: Int, extends: Bool) {
  head = @ends?.head else return point_at(0, false)
  at = locating.across_lines(desk.places, head, lines) + letters
  point_at(at.clamp(0, desk.passage.size() - 1), extends)
}

// While the fields don't name a place, nothing is selected, so a fault can't go on the last place
// that they did name.
pub fn type_in(fields: Fields) {
  clear()
  match look_up(fields) {
    :blank => {}
    :found(span) => select(span)
    :refused(message) => @problem = message
  }

  @typed = fields
}

pub type Lookup = blank | found(Span) | refused(Text)

pub fn look_up(fields: Fields) -> Lookup {
  if fields.line.is_blank() or fields.letter.is_blank() { return :blank }
  place = Place { line: read_number(fields.line), letter: read_number(fields.letter) }
  count = if fields.count.is_blank() { 1 } else { read_number(fields.count) }
  Lookup.found(locating.locate(desk.places, place, count)) catch it { :refused(it.message()) }
}

// No line, letter or count is 0, so anything that isn't a number is refused like one out of range.
fn read_number(text: Str) -> Int { text.trim().to_int() else 0 }

// When the lines are broken anew, the selection keeps its letters, and the fields follow it.
task follow_line_breaks {
  restart on desk.passage

  (@typed, @problem) = (none, none)
}

// When the open fault is moved, or that's undone, the arrow keys go on from where it now is.
task follow_open_fault {
  restart on @finding?.fault.span

  span = @finding?.fault.span else return
  @ends = Ends { anchor: span.start, head: span.end - 1 }
}

// In a different text or inspection, the same positions would be other letters.
task drop_selection {
  restart on desk.id, desk.passage.letters

  clear()
}
