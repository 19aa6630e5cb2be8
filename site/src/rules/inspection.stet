// Everything that an examiner enters about one parchment.
import json { Json }
import time
import ./alignment { Alignment, spans_stay_apart }
import ./entries { Entry, Job, Signature }
import ./faults { Fault, Kind, Remedy }
import ./passage { Passage }
import ./span { Span, once_each, outermost }
import ./spelling { most_cut_letters }

// The words at the head of the report. No rule depends on them.
pub data Heading {
  title: Text = "",
  examiner: Text = "",
  ruled_by: Text = "",
  date: time.Date? = none,
}

pub fn Heading.shown_title(self) -> Text {
  if @title.is_blank() { "Untitled parchment" } else { @title.trim() }
}

pub type Inspection {
  pub heading: Heading,
  pub rulings: Map<Kind, Remedy> = Map(),
  pub readonly passage: Passage,
  // The names that the examiner has protected.
  pub readonly protected: List<Span> = [],
  // The words that look like names, but that the examiner has said are ordinary.
  pub readonly ordinary: List<Span> = [],
  // The words that were undecided when the text was last replaced. They're remembered because a
  // line break or a lost space can hide a word's spelling.
  pub readonly pending: List<Span> = [],
  // These are in the order in which they were recorded.
  pub readonly faults: List<Fault> = [],
  // A number isn't used again, since a report that has been sent may refer to it.
  pub readonly last_number: Int = 0,
  // The answers and repairs, in the order in which they were entered.
  pub readonly entries: List<Entry> = [],
}
  claim every name in @protected { name.end <= @passage.letters.size }
  claim every word in @ordinary { word.end <= @passage.letters.size }
  claim every word in @pending { word.end <= @passage.letters.size }
  claim every fault in @faults {
    fault.span.end <= @passage.letters.size and fault.number <= @last_number
  }
  claim every at in 1..@faults.size { @faults[at - 1].number < @faults[at].number }
  // No entry is about a fault that has yet to be recorded.
  claim every entry in @entries { entry.is_within(@last_number) }

pub Inspection is Json

pub spec fn only_adds_protection(was: Inspection, now: Inspection) -> Bool {
  now.passage == was.passage
    and now.pending == was.pending
    and (every name in was.protected {
      any kept in now.protected { kept.covers(name) }
    })
    and every word in now.ordinary { was.ordinary.has(word) }
}

pub fn Inspection.new(take heading: Heading, take passage: Passage) -> Inspection {
  Inspection { heading, passage }
}

// A new inspection for another parchment, with this one's text, names and rulings.
pub fn Inspection.without_faults(self) -> Inspection {
  Inspection { ..self, faults: [], last_number: 0, entries: [] }
}

// Keeps the numbers that another version has used from being given out again.
pub fn Inspection.retire_numbers(edit self, other: Inspection) {
  claim identical(self, Inspection { ..old self, last_number: @last_number })
  claim @last_number >= other.last_number

  @last_number = max(@last_number, other.last_number)
}

// Returns the new fault's number.
pub fn Inspection.add_fault(edit self, span: Span, kind: Kind, note: Str = "") -> ignorable Int {
  require span.end <= @passage.size()
  claim @faults == old @faults + [Fault { number: result, span, kind, note }]
  claim result > old @last_number

  // No repair covers a fault that's recorded after it.
  claim not @is_repaired(result)

  @last_number += 1
  @faults.push(Fault { number: @last_number, span, kind, note })
  @last_number
}

// Changes what's said about a fault, and leaves it on its letters.
pub fn Inspection.amend(edit self, number: Int, kind: Kind, note: Str, ruling: Remedy?) {
  claim @faults.size == old @faults.size
  claim every index, fault in old @faults { @faults[index].span == fault.span }
  claim every index, fault in old @faults {
    @faults[index]
      == if fault.number == number { Fault { ..fault, kind, note, ruling } } else { fault }
  }

  claim identical(self, Inspection { ..old self, faults: @faults })

  at = @faults.find_where(fault => fault.number == number) else return
  edit amended = @faults[at]
  (amended.kind, amended.note, amended.ruling) = (kind, note, ruling)
}

// Puts a fault on other letters. Returns false if they're outside its repair.
pub fn Inspection.move(edit self, number: Int, span: Span) -> ignorable Bool {
  require span.end <= @passage.size()
  claim result == (old self).can_move(number, span)
  claim @faults.size == old @faults.size
  claim every index, fault in old @faults {
    @faults[index] == if result and fault.number == number { fault.moved_to(span) } else { fault }
  }

  // The text, the names and the record stay as they were.
  claim identical(self, Inspection { ..old self, faults: @faults })

  if not @can_move(number, span) { return false }
  if @faults.find_where(fault => fault.number == number) is some(at) {
    @faults[at] = @faults[at].moved_to(span)
  }

  true
}

// A repaired fault stays repaired, so it mustn't go where the scribe did no work for it.
pub fn Inspection.can_move(self, number: Int, span: Span) -> Bool {
  claim if not @is_repaired(number) { result }
  claim result
    == ((any fault in @faults { fault.number == number and fault.span == span })
      or every entry in @entries {
        if entry is :repair(repair) and repair.job.faults.has(number) {
          every at in span.start..span.end { @is_worked_on(at, repair.job) }
        }
      })

  @faults.any(fault => fault.number == number and fault.span == span) or @entries.all(entry => {
    entry is not :repair(repair) or not repair.job.faults.has(number) or @mends(repair.job, span)
  })
}

// It's false if the step's own fault has gone, since nothing then says where the work was.
fn Inspection.mends(self, job: Job, span: Span) -> Bool {
  fault = @faults.first_where(it => it.number == job.number) else return false
  letters = fault.letters_of(job.site) else return false
  if job.remedy == :rewrite { letters.start <= span.start } else { letters.covers(span) }
}

// A touch-up was on the letters that its fault then had, and a rewriting went on to the end.
spec fn Inspection.is_worked_on(self, at: Int, job: Job) -> Bool {
  any fault in @faults {
    fault.number == job.number
      and fault.letters_of(job.site) is some(letters)
      and letters.start <= at
      and (at < letters.end or job.remedy == :rewrite)
  }
}

pub fn Inspection.remove(edit self, number: Int) {
  // The other faults stay as they were, and so does everything else.
  claim @faults == (old @faults).filter(fault => fault.number != number)
  claim identical(self, Inspection { ..old self, faults: @faults })

  prove every later in 0..@faults.size {
    every earlier in 0..later { @faults[earlier].number < @faults[later].number }
  }

  @faults.retain(fault => fault.number != number)
}

pub fn Inspection.enter(edit self, entry: Entry) {
  require entry.is_within(@last_number)
  claim @entries == old @entries + [entry]
  claim identical(self, Inspection { ..old self, entries: @entries })

  @entries.push(entry)
}

pub fn Inspection.withdraw(edit self, index: Size) {
  require index < @entries.size
  claim @entries == (old @entries)[..index] + (old @entries)[index + 1..]
  claim identical(self, Inspection { ..old self, entries: @entries })

  _ = @entries.remove(index)
}

pub fn Inspection.is_repaired(self, number: Int) -> Bool {
  claim result
    == any entry in @entries { entry is :repair(repair) and repair.job.faults.has(number) }

  @entries.any(entry => entry is :repair(repair) and repair.job.faults.has(number))
}

// Who has set the parchment aside. That never lapses, whatever becomes of the fault.
pub fn Inspection.set_aside(self) -> Signature? {
  claim match result {
    some(by) => any entry in @entries {
      entry is :answer(answer) and answer.decision == :set_aside and answer.by == by
    }
    none => every entry in @entries {
      entry is not :answer(answer) or answer.decision != :set_aside
    }
  }

  for entry in @entries {
    if entry is :answer(answer) and answer.decision == :set_aside { return answer.by }
  }

  none
}

pub fn Inspection.ruling_for(self, fault: Fault) -> Remedy? {
  if fault.ruling is some(own) { own } else { @rulings.get(fault.kind) }
}

pub fn Inspection.protect(edit self, word: Span) {
  require word.end <= @passage.size()
  claim @protected.has(word)

  // No letter loses its protection.
  claim every name in old @protected { @protected.has(name) or word.covers(name) }
  claim every span: Span {
    if (old self).guards(span) { @guards(span) }
  }

  claim only_adds_protection(old self, self)

  @ordinary.retain(other => not word.covers(other))
  @protected.retain(name => not word.covers(name))
  @protected.push(word)
}

pub fn Inspection.protect_all(edit self, words: [Span]) {
  claim only_adds_protection(old self, self)
  claim every word in words { @is_marked(word) }

  for word in words { @protect(word) }
}

// A name that runs on past the word becomes undecided, since nothing was said about the rest of it.
pub fn Inspection.declare_ordinary(edit self, word: Span) {
  require word.end <= @passage.size()
  claim every name in old @protected { @protected.has(name) == not name.overlaps(word) }
  claim not @awaits_decision(word)

  // No letter outside the word loses its protection.
  claim every span: Span {
    if (old self).guards(span) and not word.covers(span) { @guards(span) }
  }

  is_look_alike = @pending.has(word) or @looks_like_name(word) or @is_cut_name(word)
  if is_look_alike and not @ordinary.has(word) { @ordinary.push(word) }
  @pending += @protected.filter(name => name.overlaps(word) and not word.covers(name))
  @pending.retain(other => other != word)
  @protected.retain(name => not name.overlaps(word))
}

fn Inspection.looks_like_name(self, word: Span) -> Bool {
  spelling.looks_like_name(@passage.spell_joined(word))
}

// Two words are only taken for one if they spell a name exactly, or a name would take in its
// neighbor on the next line.
fn Inspection.is_broken_name(self, seam: Span) -> Bool {
  spelling.is_whole_name(@passage.spell_joined(seam))
}

fn Inspection.is_cut_name(self, run: Span) -> Bool { spelling.is_cut_name(@passage.spell(run)) }

// The words that look like names, or did before the text was replaced, and that the examiner hasn't
// decided on. They're in the order of the text. One that's inside another isn't listed beside it.
pub fn Inspection.undecided(self) -> List<Span> {
  claim every word in result { @awaits_decision(word) }
  claim every word: Span {
    if @awaits_decision(word) {
      any listed in result { listed.covers(word) }
    }
  }

  outermost(@awaiting())
}

// Every undecided word, even one that's inside another.
fn Inspection.awaiting(self) -> List<Span> {
  claim every word: Span { result.has(word) == @awaits_decision(word) }

  open = @pending + @spotted().filter(word => not @ordinary.has(word))
  once_each(open.filter(word => not @is_marked(word)))
}

pub spec fn Inspection.awaits_decision(self, word: Span) -> Bool {
  opaque

  (@pending.has(word) or (@is_spotted(word) and not @ordinary.has(word))) and not @is_marked(word)
}

// The words that are spelled like names in the text as it's now spaced.
fn Inspection.spotted(self) -> List<Span> {
  claim every word: Span { result.has(word) == @is_spotted(word) }

  @passage.words().filter(word => @looks_like_name(word))
    + @passage.seams().filter(seam => @is_broken_name(seam))
    + @passage.runs(most_cut_letters).filter(run => @is_cut_name(run))
}

spec fn Inspection.is_spotted(self, word: Span) -> Bool {
  opaque

  (@passage.is_word(word) and @looks_like_name(word))
    or (@passage.is_seam(word) and @is_broken_name(word))
    or (@passage.is_run(word, most_cut_letters) and @is_cut_name(word))
}

// Whether these letters are within a name that the examiner has protected.
pub fn Inspection.is_marked(self, span: Span) -> Bool {
  claim result == any name in @protected { name.start <= span.start and span.end <= name.end }

  @protected.any(name => name.covers(span))
}

// Whether these letters are within a protected name or an undecided word.
pub spec fn Inspection.guards(self, span: Span) -> Bool {
  @is_marked(span) or any word: Span { @awaits_decision(word) and word.covers(span) }
}

// What mustn't be erased, in the order of the text. An undecided word counts as a name.
pub fn Inspection.names(self) -> List<Span> {
  claim every name in @protected { result.has(name) }
  claim every word in @undecided() { result.has(word) }
  claim every name in result { @protected.has(name) or @undecided().has(name) }
  claim every span: Span {
    @guards(span) == any name in result { name.covers(span) }
  }

  (@protected + @undecided()).sorted_by(name => name.start)
}

// Replaces the text. If its wording has changed, the marks that can't be followed are dropped.
pub fn Inspection.revise(edit self, passage: Passage) {
  claim @passage == passage

  // Correcting line breaks or spaces leaves every fault and protected name on the same letters, and
  // every undecided word undecided.
  claim if passage.letters == old @passage.letters {
    identical(self, Inspection { ..old self, passage, pending: @pending }) and every word: Span {
      if (old self).awaits_decision(word) { @awaits_decision(word) }
    }
  }

  claim if passage.letters != old @passage.letters {
    is_reworded(old self, self, Alignment.between(old @passage, passage))
  }

  // Whatever the edit, no fault is made up, or put on letters that are spelled differently.
  claim every fault in @faults {
    any was in old @faults {
      fault == Fault { ..was, span: fault.span, former: fault.former }
        and passage.letters[fault.span.start..fault.span.end]
          == (old @passage).letters[was.span.start..was.span.end]
    }
  }

  if passage == @passage { return }

  if passage.letters == @passage.letters {
    @pending = @awaiting()
    @passage = passage
  } else {
    @reword(Alignment.between(@passage, passage))
  }
}

fn Inspection.reword(edit self, alignment: Alignment) {
  proved require alignment.before == @passage
  claim @passage == alignment.after and is_reworded(old self, self, alignment)

  var faults = List<Fault>()
  for fault in @faults {
    span = alignment.carry(fault.span) else continue
    faults.push(Fault { ..fault, span, former: carry_former(fault, alignment) })
  }

  ordinary = @ordinary.filter_map(word => alignment.carry_with_neighbors(word))
  pending = alignment.whereabouts(@awaiting())
    + alignment.candidates(@protected)
    + alignment.whereabouts(@ordinary).filter(word => not ordinary.has(word))
  @faults = faults
  @protected = @protected.filter_map(name => alignment.carry(name))
  @ordinary = ordinary
  @pending = once_each(pending)
  @passage = alignment.after
}

fn carry_former(fault: Fault, alignment: Alignment) -> List<Span?> {
  fault.former.map(span => alignment.carry(try span))
}

// A change of wording puts no answer or repair on other letters, since each site follows its own.
pub proof fn sites_follow_their_letters(was: Fault, span: Span, alignment: Alignment) {
  require alignment.carry(was.span) == span

  spec now = Fault { ..was, span, former: carry_former(was, alignment) }
  claim now.site() == was.site()
  claim every site: Size {
    now.letters_of(site)
      == if was.letters_of(site) is some(it) { alignment.carry(it) } else { none }
  }

  prove every at in 0..was.former.size {
    (now.former[at] == span) == (was.former[at] == was.span)
  } by {
    if was.former[at] is some(other) { spans_stay_apart(alignment, other, was.span) }
  }
}

spec fn is_reworded(was: Inspection, now: Inspection, alignment: Alignment) -> Bool {
  marks_follow = now.protected == was.protected.filter_map(name => alignment.carry(name))
    and now.faults == was.faults.filter_map(it => {
      Fault { ..it, span: try alignment.carry(it.span), former: carry_former(it, alignment) }
    })

  // A name that can't be followed may be any of the words that are spelled like it.
  names_are_guarded = every name in was.protected {
    every place: Span {
      if alignment.may_be_at(name, place) { now.guards(place) }
    }
  }

  // That goes for each undecided word too, even one that's inside another.
  questions_stay_open = every word: Span {
    every place: Span {
      if was.awaits_decision(word) and alignment.may_be_at(word, place) {
        now.awaits_decision(place) or now.is_marked(place)
      }
    }
  }

  // It's the words around a look-alike that make it ordinary, as in "other gods".
  ordinary_is_as_it_was = every word in now.ordinary {
    any earlier in was.ordinary { alignment.carry_with_neighbors(earlier) == word }
  }

  // One that doesn't stay ordinary is asked about again.
  none_is_forgotten = every word in was.ordinary {
    every place: Span {
      if alignment.may_be_at(word, place) { now.ordinary.has(place) or now.guards(place) }
    }
  }

  marks_follow
    and names_are_guarded
    and questions_stay_open
    and ordinary_is_as_it_was
    and none_is_forgotten
    and now.heading == was.heading
    and identical(now.rulings, was.rulings)
    and now.last_number == was.last_number
    and now.entries == was.entries
}
