// Finds where the letters of a text have gone after its wording was edited. It matches whole words,
// because single letters would match by chance, and put a fault on a letter that never had one. A
// diff proposes the matches, and only those that are certain are kept.
import diff
import ./passage { Passage }
import ./span { Span }

// A word of the old text, and where it is in the new one. Words that were only spaced differently
// make one pair together.
pub data Pair { from: Span, to: Span }

pub type Alignment {
  pub readonly before: Passage,
  pub readonly after: Passage,
  pub readonly pairs: List<Pair>,
}
  claim every index, pair in @pairs {
    is_certain(@before, @after, @pairs.get(index - 1), pair, @pairs.get(index + 1))
  }

// The pairs are in order, and a word has no other copy between the pairs on either side of it. If
// neither of those is right beside it, it has no other copy at all.
spec fn is_certain(before: Passage, after: Passage, left: Pair?, pair: Pair, right: Pair?) -> Bool {
  (old_low, old_high) = (left?.from.end else 0, right?.from.start else before.size())
  (new_low, new_high) = (left?.to.end else 0, right?.to.start else after.size())
  has_neighbor = (pair.from.start == old_low and pair.to.start == new_low)
    or (pair.from.end == old_high and pair.to.end == new_high)

  after.has_copy(pair.to, before, pair.from)
    and is_alone(before, pair.from, old_low, old_high)
    and is_alone(after, pair.to, new_low, new_high)
    and if not has_neighbor {
      is_alone(before, pair.from, 0, before.size()) and is_alone(after, pair.to, 0, after.size())
    }
}

spec fn is_alone(passage: Passage, word: Span, low: Int, high: Int) -> Bool {
  every other: Span {
    (low <= other.start and other.end <= high and passage.has_copy(other, passage, word))
      == (other == word)
  }
}

pub fn Alignment.between(before: Passage, after: Passage) -> Alignment {
  claim result.before == before and result.after == after

  var pairs = propose(before, after), checked: Size = 0
  while checked < pairs.size {
    invariant every index in 0..checked {
      is_certain(before, after, pairs.get(index - 1), pairs[index], pairs.get(index + 1))
    }

    if check(before, after, pairs.get(checked - 1), pairs[checked], pairs.get(checked + 1)) {
      checked += 1
    } else {
      // The pair before it may have relied on this one.
      _ = pairs.remove(checked)
      checked = max(checked - 1, 0)
    }
  }

  Alignment { before, after, pairs }
}

fn check(before: Passage, after: Passage, left: Pair?, pair: Pair, right: Pair?) -> Bool {
  claim result == is_certain(before, after, left, pair, right)

  low = (left?.from.end else 0, left?.to.end else 0)
  high = (right?.from.start else before.size(), right?.to.start else after.size())
  if not after.has_copy(pair.to, before, pair.from) { return false }
  if not is_only_copy(before, pair.from, low.0, high.0) { return false }
  if not is_only_copy(after, pair.to, low.1, high.1) { return false }
  if low == (pair.from.start, pair.to.start) or high == (pair.from.end, pair.to.end) { return true }
  is_only_copy(before, pair.from, 0, before.size())
    and is_only_copy(after, pair.to, 0, after.size())
}

fn is_only_copy(passage: Passage, word: Span, low: Size, high: Size) -> Bool {
  claim result == is_alone(passage, word, low, high)

  copies = passage.copies(passage, word, low, high)
  copies.has(word) and copies.all(other => other == word)
}

fn propose(before: Passage, after: Passage) -> List<Pair> {
  (old_words, new_words) = (before.words(), after.words())
  changes =
    diff.items(old_words.map(word => before.spell(word)), new_words.map(word => after.spell(word)))

  var pairs = List<Pair>()
  for change in changes {
    :same(old_index, new_index) = change else continue
    (from, to) = (old_words[old_index], new_words[new_index])
    pair_the_gap(edit pairs, from.start, to.start)
    pairs.push(Pair { from, to })
  }

  pair_the_gap(edit pairs, before.size(), after.size())
  pairs.filter(pair => after.has_copy(pair.to, before, pair.from))
}

// What the diff passed over may be the same letters, with other spaces or line breaks.
fn pair_the_gap(edit pairs: List<Pair>, old_end: Size, new_end: Size) {
  (old_start, new_start) = (pairs.last()?.from.end else 0, pairs.last()?.to.end else 0)
  if old_start < old_end and new_start < new_end {
    from = Span { start: old_start, end: old_end }
    pairs.push(Pair { from, to: Span { start: new_start, end: new_end } })
  }
}

// Whether the old text's letter at `from` is the new text's letter at `to`.
pub spec fn Alignment.moves(self, from: Int, to: Int) -> Bool {
  any pair in @pairs {
    pair.from.has(from) and to - pair.to.start == from - pair.from.start
  }
}

fn Alignment.position(self, at: Size) -> Int? {
  claim every to: Int { (result == to) == @moves(at, to) }
  claim if result is some(to) {
    0 <= to < @after.size() and at < @before.size() and @after.letters[to] == @before.letters[at]
  }

  proof pairs_are_in_order(self)
  pair = try @pairs.first_where(it => it.from.has(at))
  pair.to.start + at - pair.from.start
}

// It's none unless all of the span's letters are still there, and still side by side.
pub fn Alignment.carry(self, span: Span) -> Span? {
  claim if result is some(moved) {
    moved.end <= @after.size()
      and span.end <= @before.size()
      and @after.letters[moved.start..moved.end] == @before.letters[span.start..span.end]
  }

  claim every start: Size {
    (result?.start == start)
      == every at in span.start..span.end { @moves(at, start + at - span.start) }
  }

  start = try @position(span.start)
  for at in span.start..span.end {
    if @position(at) != start + at - span.start { return none }
  }

  Span { start, end: start + span.size() }
}

// It's also none unless the span still has the same words on both sides of it.
pub fn Alignment.carry_with_neighbors(self, span: Span) -> Span? {
  claim if result is some(moved) {
    @carry(span) == moved
      and (if span.start == 0 { moved.start == 0 } else { @moves(span.start - 1, moved.start - 1) })
      and if span.end == @before.size() {
        moved.end == @after.size()
      } else {
        @moves(span.end, moved.end)
      }
  }

  moved = try @carry(span)
  left = if span.start == 0 { -1 } else { try @position(span.start - 1) }
  right = if span.end == @before.size() { @after.size() } else { try @position(span.end) }
  if left == moved.start - 1 and right == moved.end { moved } else { none }
}

// A word is where it was followed to, or if it couldn't be, at any copy of it.
pub spec fn Alignment.may_be_at(self, word: Span, place: Span) -> Bool {
  match @carry(word) {
    some(moved) => moved == place
    none => @after.has_copy(place, @before, word)
  }
}

// Every place in the new text where one of these words may be.
pub fn Alignment.whereabouts(self, words: [Span]) -> List<Span> {
  claim every place: Span {
    result.has(place) == any word in words { @may_be_at(word, place) }
  }

  words.filter_map(word => @carry(word)) + @candidates(words)
}

// Every place in the new text that might be one of these words, for those that can't be followed.
pub fn Alignment.candidates(self, words: [Span]) -> List<Span> {
  claim every place: Span {
    result.has(place) == any word in words {
      @carry(word) is none and @after.has_copy(place, @before, word)
    }
  }

  var places = List<Span>()
  for word in words {
    if @carry(word) is none { places += @after.copies(@before, word, 0, @after.size()) }
  }

  places
}

proof fn pairs_are_in_order(alignment: Alignment) {
  spec pairs = alignment.pairs
  claim every later in 0..pairs.size {
    every earlier in 0..later {
      pairs[earlier].from.end <= pairs[later].from.start
        and pairs[earlier].to.end <= pairs[later].to.start
    }
  }
}

// Marks on two copies of a word never change places, or end up on one.
pub proof fn letters_keep_their_order(
  alignment: Alignment,
  a: Int,
  b: Int,
  new_a: Int,
  new_b: Int,
) {
  require alignment.moves(a, new_a) and alignment.moves(b, new_b)
  claim (a < b) == (new_a < new_b)

  pairs_are_in_order(alignment)
}

pub proof fn spans_stay_apart(alignment: Alignment, a: Span, b: Span) {
  claim if alignment.carry(a) is some(moved) and alignment.carry(b) == moved { a == b }

  pairs_are_in_order(alignment)
}
