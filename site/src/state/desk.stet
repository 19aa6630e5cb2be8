// The inspection that's open, what follows from it, and the ways to change it.
import locale
import page
import extra/undo
import widgets/dialog
import widgets/toasts
import ../rules/entries { Answer, Job, Query, Repair }
import ../rules/example
import ../rules/faults { Fault, Kind, Remedy }
import ../rules/followup
import ../rules/inspection { Heading, Inspection }
import ../rules/locating
import ../rules/passage { Passage }
import ../rules/plan { Plan }
import ../rules/protection
import ../rules/span { Span }
import ./shelf

// The example is always there, and is only saved once it has been changed.
pub const example_id = "example"

const open_key = "open-inspection"

// Each tab keeps to its own inspection, and a new tab starts at the one that was opened last.
var chosen_id: Text? = Storage.get(:session, open_key) else Storage.get(:local, open_key)

task keep_to_first_choice {
  _ = Storage.set(:session, open_key, @chosen_id else example_id)
}

var history = undo.History<Inspection>.new(max_steps: 200)

// The id and the version that this tab last saved, which is where its history ends.
var last_saved: (Text, Inspection)? = none

// The field that the last change was typed in. A run of typing is undone at once.
var typing_in: Text? = none

pub live id: Text = if @chosen_id is some(it) and shelf.all.has(it) { it } else { example_id }
pub live inspection: Inspection = shelf.all.get(@id) else example.inspection()
pub live can_undo = @history.can_undo()
pub live can_redo = @history.can_redo()

pub live passage = @inspection.passage
pub live direction = if @passage.is_hebrew() { "rtl" } else { "ltr" }
pub live places = @passage.places()
pub live names = @inspection.names()
pub live undecided = @inspection.undecided()
pub live plan = Plan.of(@inspection)
pub live repaired_letters = @plan.repaired_letters()
pub live is_set_aside = @plan.set_aside is not none

pub data Listed { key id: Text, title: Text }

// The examiner's own inspections, by title.
pub live listed: List<Listed> = list_saved()

fn list_saved() -> List<Listed> {
  var found = List<Listed>()
  for key, kept in shelf.all {
    if key != example_id {
      found.push(Listed { id: key, title: kept.heading.shown_title() })
    }
  }

  locale.sort_by(edit found, it => it.title)
  found
}

pub fn open(wanted: Str) {
  if wanted != @id { forget_history() }
  @chosen_id = wanted
  _ = Storage.set(:session, open_key, wanted)
  _ = Storage.set(:local, open_key, wanted)
}

pub fn add(added: Inspection) {
  new_id = page.uuid()
  shelf.put(new_id, added)
  open(new_id)
}

// Deleting the example puts it back as it first was.
pub fn delete(unwanted: Str) {
  forget_history()
  shelf.remove(unwanted)
}

// Another tab has saved or deleted an inspection, which may be this one.
internal fn hear_other_tab() {
  if @last_saved != (@id, @inspection) { forget_history() }
}

// Undo would otherwise erase another tab's work, or put one inspection in another's place.
fn forget_history() {
  @history.clear()
  @typing_in = none
}

// Every change to the open inspection ends here, and app.stet claims when that may be.
fn save(was: Inspection, now: Inspection) {
  if was != @inspection { panic("a change starts from the open inspection") }
  shelf.put(@id, now)
  @last_saved = (@id, now)
}

fn save_undoably(was: Inspection, now: Inspection, field: Text? = none) {
  if now == was { return }

  if field is none or field != @typing_in { @history.record(was) }
  @typing_in = field
  save(was, now)
}

// This is for a change that can't take away a name's protection.
fn change(make_change: fn(edit Inspection), field: Text? = none) {
  was = copy @inspection
  var now = copy was
  make_change(edit now)
  save_undoably(was, now, field)
}

// Asks the examiner first, if the change would take away any name's protection.
fn may_change(was: Inspection, now: Inspection) -> Bool {
  lost = protection.lost_names(was, now)
  if lost.is_empty() { return true }

  asked_id = copy @id
  exposed = protection.exposed_parts(lost, was, now)
  if not await agrees_to_lose(lost, exposed, was.passage) { return false }
  is_still_open(asked_id, was)
}

// A yes covers only the version that it was asked about.
fn is_still_open(asked_id: Str, was: Inspection) -> Bool {
  if @id == asked_id and @inspection == was { return true }

  toasts.show("The inspection has changed since you were asked, so nothing was done.", kind: :error)
  false
}

fn agrees_to_lose(lost: [Span], exposed: [Span], text: Passage) -> Bool {
  claim if result { dialog.confirm returned true }

  all_places = text.places()
  undecided_again = lost.filter(name => not exposed.any(part => part.overlaps(name)))
  var detail = List<Text>()
  if not exposed.is_empty() {
    detail.push("The form may then propose erasing {locating.describe_all(all_places, exposed)}.")
  }

  if not undecided_again.is_empty() {
    detail.push(
      "Words that go back to undecided stay protected until you decide: {locating.describe_all(all_places, undecided_again)}."
    )
  }

  (verb, count) = if exposed.is_empty() {
    ("Unmark", lost.size)
  } else {
    ("Stop protecting", lost.size - undecided_again.size)
  }

  await dialog.confirm(
    if count == 1 { "{verb} this word?" } else { "{verb} {count} words?" },
    detail: detail.join(" "),
    accept: verb,
    is_destructive: not exposed.is_empty(),
  )
}

pub type Direction = back | forward

pub action undo_or_redo(way: Direction) {
  skip if running

  was = copy @inspection
  var now = copy was
  if not turn_history(way, edit now) { return }

  // The history is put back until the change is agreed to.
  var shown = copy now
  _ = turn_history(if way == :back { :forward } else { :back }, edit shown)
  now.retire_numbers(was)
  if not await may_change(was, now) { return }

  _ = turn_history(way, edit shown)
  @typing_in = none
  save(was, now)
}

fn turn_history(way: Direction, edit version: Inspection) -> Bool {
  if way == :back { @history.undo(edit version) } else { @history.redo(edit version) }
}

pub fn add_fault(span: Span, kind: Kind, note: Str) { change(it => it.add_fault(span, kind, note)) }

pub fn amend(fault: Fault, field: Text? = none) {
  change(it => it.amend(fault.number, fault.kind, fault.note, fault.ruling), field)
}

// Returns false if those letters are outside the fault's repair.
pub fn move(number: Int, span: Span) -> Bool {
  var is_moved = false
  change(it => is_moved = it.move(number, span))
  is_moved
}

pub fn remove(number: Int) { change(it => it.remove(number)) }

// A form opens on what the report offers, so these have nothing to work out until that changes.
pub fn can_answer(query: Query, shown: Inspection) -> Bool {
  shown == @inspection or followup.can_answer(query, shown, @inspection, @plan)
}

pub fn can_mark_done(job: Job, shown: Inspection) -> Bool {
  shown == @inspection or followup.can_mark_done(job, shown, @inspection, @plan)
}

// Returns false if its question is no longer open.
pub fn answer(given: Answer, shown: Inspection) -> Bool {
  var is_entered = false
  change(it => is_entered = followup.answer(edit it, given, shown))
  is_entered
}

// Returns false if its step can no longer be marked done.
pub fn mark_done(repair: Repair, shown: Inspection) -> Bool {
  var is_entered = false
  change(it => is_entered = followup.mark_done(edit it, repair, shown))
  is_entered
}

// `said` is how the record gives that entry.
pub action withdraw(index: Size, said: Text) {
  skip if running

  (asked_id, was) = (copy @id, copy @inspection)
  is_sure = await dialog.confirm(
    "Withdraw this entry?",
    detail: said,
    accept: "Withdraw it",
    is_destructive: true,
  )

  if is_sure and is_still_open(asked_id, was) { change(it => it.withdraw(index)) }
}

pub fn protect(words: [Span]) { change(it => it.protect_all(words)) }

pub action declare_ordinary(word: Span) {
  skip if running

  was = copy @inspection
  var now = copy was
  now.declare_ordinary(word)
  if await may_change(was, now) { save_undoably(was, now) }
}

pub fn rule(kind: Kind, ruling: Remedy?) {
  change(it => match ruling {
    some(remedy) => it.rulings[kind] = remedy
    none => _ = it.rulings.swap_remove(kind)
  })
}

pub fn set_heading(heading: Heading, field: Text) { change(it => it.heading = heading, field) }

// Returns false if the text was left as it was, for the sake of a name.
pub fn revise(passage: Passage) -> ignorable Bool {
  was = copy @inspection
  var now = copy was
  now.revise(passage)
  if not await may_change(was, now) { return false }

  save_undoably(was, now)
  true
}
