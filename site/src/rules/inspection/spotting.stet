// Finds the words of the text that are spelled like names.
part of inspection

// The words that are spelled like names in the text as it's now spaced.
fn Inspection.spotted(self) -> List<Span> {
  claim every word: Span { result.has(word) == @is_spotted(word) }

  @passage.words().filter(word => @looks_like_name(word))
    + @passage.seams().filter(seam => @is_broken_name(seam))
    + @passage.runs(most_cut_letters).filter(run => @is_cut_name(run))
}

spec fn Inspection.is_spotted(self, word: Span) -> Bool {
  opaque

  (@passage.is_word(word) and @looks_like_name(word))
    or (@passage.is_seam(word) and @is_broken_name(word))
    or (@passage.is_run(word, most_cut_letters) and @is_cut_name(word))
}

fn Inspection.looks_like_name(self, word: Span) -> Bool {
  spelling.looks_like_name(@passage.spell_joined(word))
}

// Two words are only taken for one if they spell a name exactly, or a name would take in its
// neighbor on the next line.
fn Inspection.is_broken_name(self, seam: Span) -> Bool {
  spelling.is_whole_name(@passage.spell_joined(seam))
}

fn Inspection.is_cut_name(self, run: Span) -> Bool { spelling.is_cut_name(@passage.spell(run)) }
