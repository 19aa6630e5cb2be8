// The inspections that are saved in this browser, the one that's open, and what follows from it.
import locale
import page
import storage
import extra/undo
import ../rules/example
import ../rules/faults { Fault, Kind, Remedy }
import ../rules/inspection { Heading, Inspection }
import ../rules/passage { Passage }
import ../rules/plan { Plan }
import ../rules/span { Span }

// The example is always there, and is only saved once it has been changed.
pub const example_id = "example"

const open_key = "open-inspection"

live saved = storage.records<Inspection>("inspections", on.outside_change: forget_history())

// Each tab keeps to its own inspection, and a new tab starts at the one that was opened last.
var chosen_id: Text? = Storage.get(:session, open_key) else Storage.get(:local, open_key)

var history = undo.History<Inspection>.new(max_steps: 200)

// The field that the last change was typed in. A run of typing is one step to undo.
var typing_in: Text? = none

pub live is_loading = @saved.is_loading
pub live unreadable_count = @saved.unreadable.size
pub live id: Text = if @chosen_id is some(it) and @saved.all.has(it) { it } else { example_id }
pub live inspection: Inspection = @saved.all.get(@id) else example.inspection()
pub live can_undo = @history.can_undo()
pub live can_redo = @history.can_redo()

pub live passage = @inspection.passage
pub live direction = if @passage.is_hebrew() { "rtl" } else { "ltr" }
pub live places = @passage.places()
pub live names = @inspection.names()
pub live undecided = @inspection.undecided()
pub live plan = Plan.of(@inspection)

pub data Listed { key id: Text, title: Text }

// The examiner's own inspections, by title.
pub live listed: List<Listed> = list_saved()

fn list_saved() -> List<Listed> {
  var found = List<Listed>()
  for key, kept in @saved.all {
    if key != example_id {
      found.push(Listed { id: key, title: kept.heading.shown_title() })
    }
  }

  locale.sort_by(edit found, it => it.title)
  found
}

pub fn open(wanted: Str) {
  if wanted != @id { forget_history() }
  @chosen_id = wanted
  _ = Storage.set(:session, open_key, wanted)
  _ = Storage.set(:local, open_key, wanted)
}

pub fn add(added: Inspection) {
  new_id = page.uuid()
  @saved.set(new_id, added)
  open(new_id)
}

// Deleting the example puts it back as it first was.
pub fn delete(unwanted: Str) {
  forget_history()
  @saved.remove(unwanted)
}

// Undo would otherwise erase another tab's work, or put one inspection in another's place.
fn forget_history() {
  @history.clear()
  @typing_in = none
}

// Every change to the open inspection comes through here.
fn change(make_change: fn(edit Inspection), field: Text? = none) {
  var changed = @inspection
  make_change(edit changed)
  if changed == @inspection { return }

  if field is none or field != @typing_in { @history.record(@inspection) }
  @typing_in = field
  @saved.set(@id, changed)
}

pub fn step_back() {
  var shown = copy @inspection
  if @history.undo(edit shown) { restore(shown) }
}

pub fn step_forward() {
  var shown = copy @inspection
  if @history.redo(edit shown) { restore(shown) }
}

fn restore(version: Inspection) {
  @typing_in = none
  @saved.set(@id, version)
}

pub fn record(span: Span, kind: Kind, note: Str) { change(it => it.record(span, kind, note)) }

pub fn amend(fault: Fault, field: Text? = none) {
  change(it => it.amend(fault.number, fault.kind, fault.note, fault.ruling), field)
}

pub fn remove(number: Int) { change(it => it.remove(number)) }

pub fn protect(words: [Span]) {
  change(it => for word in words { it.protect(word) })
}

pub fn declare_ordinary(word: Span) { change(it => it.declare_ordinary(word)) }

pub fn rule(kind: Kind, ruling: Remedy?) {
  change(it => match ruling {
    some(remedy) => it.rulings[kind] = remedy
    none => _ = it.rulings.swap_remove(kind)
  })
}

pub fn set_heading(heading: Heading, field: Text) { change(it => it.heading = heading, field) }

pub fn revise(passage: Passage) { change(it => it.revise(passage)) }
