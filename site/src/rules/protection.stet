// Whether going from one version of an inspection to another takes away any name's protection.
import ./alignment { Alignment }
import ./inspection { Inspection, only_adds_protection }
import ./span { Span }

pub spec fn keeps_names(was: Inspection, now: Inspection) -> Bool {
  opaque

  every name in was.names() { is_kept(name, was, now) }
}

// A marked name has to stay marked. An undecided word may also be decided, either way.
pub spec fn is_kept(name: Span, was: Inspection, now: Inspection) -> Bool {
  opaque

  place_of(name, was, now) is some(moved)
    and if was.protected.has(name) {
      now.is_marked(moved)
    } else {
      now.guards(moved) or now.ordinary.has(moved)
    }
}

spec fn place_of(name: Span, was: Inspection, now: Inspection) -> Span? {
  if now.passage.letters == was.passage.letters { return name }
  Alignment.between(was.passage, now.passage).carry(name)
}

pub proof fn adding_protection_keeps_names(was: Inspection, now: Inspection) {
  about keeps_names(was, now)
  claim if only_adds_protection(was, now) { keeps_names(was, now) }
}

// The names that would lose their protection, by their old positions and in the order of the text.
pub fn lost_names(was: Inspection, now: Inspection) -> List<Span> {
  claim every name: Span {
    result.has(name) == (was.names().has(name) and not is_kept(name, was, now))
  }

  claim result.is_empty() == keeps_names(was, now)

  (alignment, guarded) = (rewording(was, now), now.names())
  names = was.names()
  var lost = List<Span>()
  for at, name in names {
    invariant every it: Span {
      lost.has(it) == (names[..at].has(it) and not is_kept(it, was, now))
    }

    if is_lost(name, was, now, alignment, guarded) { lost.push(name) }
  }

  prove if lost.first() is some(name) { was.names().has(name) and not is_kept(name, was, now) }
  lost
}

// It's none if the letters are the same, and so haven't moved.
fn rewording(was: Inspection, now: Inspection) -> Alignment? {
  if now.passage.letters == was.passage.letters { return none }
  Alignment.between(was.passage, now.passage)
}

fn follow(name: Span, alignment: Alignment?) -> Span? {
  if alignment is some(it) { it.carry(name) } else { name }
}

fn is_lost(
  name: Span,
  was: Inspection,
  now: Inspection,
  alignment: Alignment?,
  guarded: [Span],
) -> Bool {
  proved require every span: Span {
    now.guards(span) == any it in guarded { it.covers(span) }
  }

  proved require if now.passage.letters == was.passage.letters {
    alignment is none
  } else {
    alignment == Alignment.between(was.passage, now.passage)
  }

  claim result == not is_kept(name, was, now)

  moved = follow(name, alignment) else return true
  if was.protected.has(name) { return not now.is_marked(moved) }
  prove now.guards(moved) == guarded.any(it => it.covers(moved))
  not guarded.any(it => it.covers(moved)) and not now.ordinary.has(moved)
}

// The runs of these names' letters that could then be erased, by their old positions.
pub fn exposed_parts(lost: [Span], was: Inspection, now: Inspection) -> List<Span> {
  claim every at: Size {
    (any part in result { part.has(at) }) == any name in lost { is_exposed(at, name, was, now) }
  }

  (alignment, guarded) = (rewording(was, now), now.names())
  lost.flat_map(name => match follow(name, alignment) {
    some(moved) => name.runs(at => not guarded.any(it => it.has(moved.start + at - name.start)))
    none => [name]
  })
}

// A name that can't be followed may have been misspelled, so none of it is known to be safe.
spec fn is_exposed(at: Size, name: Span, was: Inspection, now: Inspection) -> Bool {
  name.has(at) and match place_of(name, was, now) {
    some(moved) => not any kept in now.names() { kept.has(moved.start + at - name.start) }
    none => true
  }
}
