// Finds where the letters of a text have gone after its wording was edited. It matches whole words,
// because single letters would match by chance, and put a fault on a letter that never had one.
import diff
import ./passage { Passage }
import ./span { Span }

// For each letter of the old text, its position in the new one, if its word is still there.
pub type Alignment { positions: List<Size?> }

pub fn Alignment.between(before: Passage, after: Passage) -> Alignment {
  (old_words, new_words) = (before.words(), after.words())
  changes =
    diff.items(old_words.map(word => before.spell(word)), new_words.map(word => after.spell(word)))

  var positions = List<Size?>.filled(before.size(), none)
  for change in changes {
    :same(old_index, new_index) = change else continue
    (from, to) = (old_words[old_index], new_words[new_index])
    for offset in 0..from.size() { positions[from.start + offset] = to.start + offset }
  }

  Alignment { positions }
}

// It's none unless all of the span's letters are still there, and still side by side.
pub fn Alignment.carry(self, span: Span, new_size: Size) -> Span? {
  claim if result is some(moved) { moved.end <= new_size }

  start = try @positions[span.start]
  if start + span.size() > new_size { return none }
  for offset in 1..span.size() {
    if @positions[span.start + offset] != start + offset { return none }
  }

  Span { start, end: start + span.size() }
}
