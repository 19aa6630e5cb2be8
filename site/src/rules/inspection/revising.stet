// Replacing the text, and following the marks through a change of its wording.
part of inspection

// Replaces the text. If its wording has changed, the marks that can't be followed are dropped.
pub fn Inspection.revise(edit self, passage: Passage) {
  claim @passage == passage

  // Correcting line breaks or spaces leaves every fault and protected name on the same letters, and
  // every undecided word undecided.
  claim if passage.letters == old @passage.letters {
    identical(self, Inspection { ..old self, passage, pending: @pending }) and every word: Span {
      if (old self).awaits_decision(word) { @awaits_decision(word) }
    }
  }

  claim if passage.letters != old @passage.letters {
    is_reworded(old self, self, Alignment.between(old @passage, passage))
  }

  // Whatever the edit, no fault is made up, or put on letters that are spelled differently.
  claim every fault in @faults {
    any was in old @faults {
      fault == Fault { ..was, span: fault.span, former: fault.former }
        and passage.letters[fault.span.start..fault.span.end]
          == (old @passage).letters[was.span.start..was.span.end]
    }
  }

  if passage == @passage { return }

  if passage.letters == @passage.letters {
    @pending = @awaiting()
    @passage = passage
  } else {
    @reword(Alignment.between(@passage, passage))
  }
}

fn Inspection.reword(edit self, alignment: Alignment) {
  proved require alignment.before == @passage
  claim @passage == alignment.after and is_reworded(old self, self, alignment)

  var faults = List<Fault>()
  for fault in @faults {
    span = alignment.carry(fault.span) else continue
    faults.push(Fault { ..fault, span, former: carry_former(fault, alignment) })
  }

  ordinary = @ordinary.filter_map(word => alignment.carry_with_neighbors(word))
  pending = alignment.whereabouts(@awaiting())
    + alignment.candidates(@protected)
    + alignment.whereabouts(@ordinary).filter(word => not ordinary.has(word))
  @faults = faults
  @protected = @protected.filter_map(name => alignment.carry(name))
  @ordinary = ordinary
  @pending = once_each(pending)
  @passage = alignment.after
}

fn carry_former(fault: Fault, alignment: Alignment) -> List<Span?> {
  fault.former.map(span => alignment.carry(try span))
}

// A change of wording puts no answer or repair on other letters, since each site follows its own.
pub proof fn sites_follow_their_letters(was: Fault, span: Span, alignment: Alignment) {
  require alignment.carry(was.span) == span

  spec now = Fault { ..was, span, former: carry_former(was, alignment) }
  claim now.site() == was.site()
  claim every site: Size {
    now.letters_of(site)
      == if was.letters_of(site) is some(it) { alignment.carry(it) } else { none }
  }

  prove every at in 0..was.former.size {
    (now.former[at] == span) == (was.former[at] == was.span)
  } by {
    if was.former[at] is some(other) { spans_stay_apart(alignment, other, was.span) }
  }
}

spec fn is_reworded(was: Inspection, now: Inspection, alignment: Alignment) -> Bool {
  marks_follow = now.protected == was.protected.filter_map(name => alignment.carry(name))
    and now.faults == was.faults.filter_map(it => {
      Fault { ..it, span: try alignment.carry(it.span), former: carry_former(it, alignment) }
    })

  // A name that can't be followed may be any of the words that are spelled like it.
  names_are_guarded = every name in was.protected {
    every place: Span {
      if alignment.may_be_at(name, place) { now.guards(place) }
    }
  }

  // That goes for each undecided word too, even one that's inside another.
  questions_stay_open = every word: Span {
    every place: Span {
      if was.awaits_decision(word) and alignment.may_be_at(word, place) {
        now.awaits_decision(place) or now.is_marked(place)
      }
    }
  }

  // It's the words around a look-alike that make it ordinary, as in "other gods".
  ordinary_is_as_it_was = every word in now.ordinary {
    any earlier in was.ordinary { alignment.carry_with_neighbors(earlier) == word }
  }

  // One that doesn't stay ordinary is asked about again.
  none_is_forgotten = every word in was.ordinary {
    every place: Span {
      if alignment.may_be_at(word, place) { now.ordinary.has(place) or now.guards(place) }
    }
  }

  marks_follow
    and names_are_guarded
    and questions_stay_open
    and ordinary_is_as_it_was
    and none_is_forgotten
    and now.heading == was.heading
    and identical(now.rulings, was.rulings)
    and now.last_number == was.last_number
    and now.entries == was.entries
}
