// Which words are protected, undecided or ordinary.
part of inspection

pub spec fn only_adds_protection(was: Inspection, now: Inspection) -> Bool {
  now.passage == was.passage
    and now.pending == was.pending
    and (every name in was.protected {
      any kept in now.protected { kept.covers(name) }
    })
    and every word in now.ordinary { was.ordinary.has(word) }
}

pub fn Inspection.protect(edit self, word: Span) {
  require word.end <= @passage.size()
  claim @protected.has(word)

  // No letter loses its protection.
  claim every name in old @protected { @protected.has(name) or word.covers(name) }
  claim every span: Span {
    if (old self).guards(span) { @guards(span) }
  }

  claim only_adds_protection(old self, self)

  @ordinary.retain(other => not word.covers(other))
  @protected.retain(name => not word.covers(name))
  @protected.push(word)
}

pub fn Inspection.protect_all(edit self, words: [Span]) {
  claim only_adds_protection(old self, self)
  claim every word in words { @is_marked(word) }

  for word in words { @protect(word) }
}

// A name that runs on past the word becomes undecided, since nothing was said about the rest of it.
pub fn Inspection.declare_ordinary(edit self, word: Span) {
  require word.end <= @passage.size()
  claim every name in old @protected { @protected.has(name) == not name.overlaps(word) }
  claim not @awaits_decision(word)

  // No letter outside the word loses its protection.
  claim every span: Span {
    if (old self).guards(span) and not word.covers(span) { @guards(span) }
  }

  is_look_alike = @pending.has(word) or @looks_like_name(word) or @is_cut_name(word)
  if is_look_alike and not @ordinary.has(word) { @ordinary.push(word) }
  @pending += @protected.filter(name => name.overlaps(word) and not word.covers(name))
  @pending.retain(other => other != word)
  @protected.retain(name => not name.overlaps(word))
}

// The words that look like names, or did before the text was replaced, and that the examiner hasn't
// decided on. They're in the order of the text. One that's inside another isn't listed beside it.
pub fn Inspection.undecided(self) -> List<Span> {
  claim every word in result { @awaits_decision(word) }
  claim every word: Span {
    if @awaits_decision(word) {
      any listed in result { listed.covers(word) }
    }
  }

  outermost(@awaiting())
}

// Every undecided word, even one that's inside another.
fn Inspection.awaiting(self) -> List<Span> {
  claim every word: Span { result.has(word) == @awaits_decision(word) }

  open = @pending + @spotted().filter(word => not @ordinary.has(word))
  once_each(open.filter(word => not @is_marked(word)))
}

pub spec fn Inspection.awaits_decision(self, word: Span) -> Bool {
  opaque

  (@pending.has(word) or (@is_spotted(word) and not @ordinary.has(word))) and not @is_marked(word)
}

// Whether these letters are within a name that the examiner has protected.
pub fn Inspection.is_marked(self, span: Span) -> Bool {
  claim result == any name in @protected { name.start <= span.start and span.end <= name.end }

  @protected.any(name => name.covers(span))
}

// Whether these letters are within a protected name or an undecided word.
pub spec fn Inspection.guards(self, span: Span) -> Bool {
  @is_marked(span) or any word: Span { @awaits_decision(word) and word.covers(span) }
}

// What mustn't be erased, in the order of the text. An undecided word counts as a name.
pub fn Inspection.names(self) -> List<Span> {
  claim every name in @protected { result.has(name) }
  claim every word in @undecided() { result.has(word) }
  claim every name in result { @protected.has(name) or @undecided().has(name) }
  claim every span: Span {
    @guards(span) == any name in result { name.covers(span) }
  }

  (@protected + @undecided()).sorted_by(name => name.start)
}

// The words that Names lists, which are protected, undecided or declared ordinary. Spotting is
// slow, so the caller passes what `names` returned.
pub fn Inspection.listed_words(self, names: [Span]) -> List<Span> { names + @ordinary }
