// The text of a parchment: its letters in the order of writing, and where its words and lines
// begin.
import unicode
import ./span { Span }
import ./spelling

// The page draws every letter. This is about three times the four passages of tefillin.
pub const max_letters = 5000

// What comes just before a letter.
pub type Gap = joined | space | new_line

// Where an examiner would say a letter is. Both count from 1, and spaces aren't counted.
pub data Place { line: Int, letter: Int }

pub type Refusal = no_letters | too_long | abbreviation(line: Int)

pub type Passage { pub readonly letters: List<Char>, pub readonly gaps: List<Gap> }
  claim 1 <= @letters.size <= max_letters
  claim @gaps.size == @letters.size and @gaps[0] == :new_line

// Reads typed or pasted text. Vowel points, accents, verse numbers and punctuation are left out,
// since a scribe doesn't write them. An abbreviated name is refused, since it has too few letters,
// and without its geresh it may be an everyday word.
pub fn Passage.read(text: Str) -> Passage {
  typed = characters(text)
  passage = Passage.of(typed)
  if first_abbreviation(typed) is some(at) { fail Refusal.abbreviation(passage.places()[at].line) }
  passage
}

// Unicode has single characters for some letters with their points, which this takes apart.
fn characters(text: Str) -> List<Char> { unicode.nfkd(text).chars.list() }

// This is the geresh, and the apostrophes that keyboards and word processors give for it.
const geresh_signs = "\u{5f3}'’‘\u{2bc}"

// The position of the last letter of the first name that's abbreviated with a geresh.
fn first_abbreviation(typed: [Char]) -> Size? {
  var word = "", letters: Size = 0
  for char in typed {
    if geresh_signs.contains("{char}") and spelling.is_abbreviation(word) { return letters - 1 }
    if is_letter(char) {
      word.push_char(char)
      letters += 1
    } else if ends_word(char) {
      word = ""
    }
  }

  none
}

fn Passage.of(typed: [Char]) -> Passage {
  // The letters, and so their positions, don't depend on any space or line break.
  claim if succeeds { result.letters == typed.filter(is_letter) }
  claim succeeds == (1 <= typed.count(is_letter) <= max_letters)

  var letters = List<Char>(), gaps = List<Gap>(), gap = Gap.new_line
  for char in typed {
    if is_letter(char) {
      letters.push(char)
      gaps.push(replace(edit gap, :joined))
    } else if ends_line(char) {
      gap = :new_line
    } else if ends_word(char) and gap == :joined {
      gap = :space
    }
  }

  if letters.is_empty() { fail Refusal.no_letters }
  if letters.size > max_letters { fail Refusal.too_long }
  Passage { letters, gaps }
}

fn is_letter(char: Char) -> Bool { not ends_line(char) and unicode.is_letter(char) }

fn ends_line(char: Char) -> Bool { char is '\n'..='\r' | '\u{85}' | '\u{2028}' | '\u{2029}' }

// These are apostrophes and quotes, with their Hebrew forms last.
const quotes = "'\"’”\u{5f3}\u{5f4}"

const zero_width_spaces = "\u{200b}\u{feff}"

// Editions put hyphens, strokes and numbers between words, where a scribe leaves a space. Joining
// two words could hide a name, so anything ends a word unless it belongs inside one.
fn ends_word(char: Char) -> Bool {
  match unicode.category(char) {
    :nonspacing_mark | :spacing_mark | :enclosing_mark => false
    :format => zero_width_spaces.contains("{char}")
    else => not quotes.contains("{char}")
  }
}

pub fn Passage.size(self) -> Size { @letters.size }

pub fn Passage.is_hebrew(self) -> Bool { @letters.any(letter => letter is 'א'..='ת') }

// The text as it would be typed, with a line for each of the parchment's.
pub fn Passage.text(self) -> Text { @spell(Span { start: 0, end: @size() }) }

pub fn Passage.spell(self, span: Span) -> Text {
  // Reading this finds the same letters, since only spaces and line breaks are put between them.
  claim if span.end <= @size() {
    result.chars.list().filter(is_letter) == @letters[span.start..span.end].filter(is_letter)
  }

  var text = ""
  for at in span.start..span.end {
    invariant if span.end <= @size() {
      text.chars.list().filter(is_letter) == @letters[span.start..at].filter(is_letter)
    }

    if at > span.start and @gaps[at] != :joined {
      text.add(if @gaps[at] == :space { " " } else { "\n" })
    }

    text.push_char(@letters[at])
  }

  text
}

// A span's letters, without any space or line break that's among them.
pub fn Passage.spell_joined(self, span: Span) -> Text {
  var text = ""
  for letter in @letters[span.start..span.end] { text.push_char(letter) }

  text
}

// A passage is saved as its text. What was saved has to open, even if it abbreviates a name.
pub Passage is StandIn {
  fn stand_in(self) -> Text { @text() }

  fn from_stand_in(take text: Text) -> Passage? {
    Passage.of(characters(text)) catch _ { return none }
  }
}

// The place of every letter.
pub fn Passage.places(self) -> List<Place> {
  claim result.size == @letters.size and result[0] == Place { line: 1, letter: 1 }
  claim every at in 1..result.size { follows(result[at - 1], @gaps[at], result[at]) }

  var places = List<Place>(), line = 0, letter = 0
  for gap in @gaps {
    (line, letter) = if gap == :new_line { (line + 1, 1) } else { (line, letter + 1) }
    places.push(Place { line, letter })
  }

  places
}

spec fn follows(before: Place, gap: Gap, place: Place) -> Bool {
  if gap == :new_line {
    place.line == before.line + 1 and place.letter == 1
  } else {
    place.line == before.line and place.letter == before.letter + 1
  }
}

pub fn Passage.lines(self) -> List<Span> { @split(gap => gap == :new_line) }

pub fn Passage.words(self) -> List<Span> {
  claim every span: Span { result.has(span) == @is_word(span) }

  @split(gap => gap != :joined)
}

pub spec fn Passage.is_word(self, span: Span) -> Bool {
  @is_edge(span.start)
    and @is_edge(span.end)
    and every at in span.start + 1..span.end { @gaps.get(at) == Gap.joined }
}

// The last word of each line, together with the first of the next. They may really be one word.
pub fn Passage.seams(self) -> List<Span> {
  claim every span: Span { result.has(span) == @is_seam(span) }

  words = @words()
  var seams = List<Span>()
  for at in 1..@size() {
    invariant every span: Span {
      seams.has(span) == any done in 1..at { @is_seam_at(span, done) }
    }

    if @gaps[at] != :new_line { continue }
    first = words.first_where(word => word.end == at) else continue
    second = words.first_where(word => word.start == at) else continue
    seams.push(Span { start: first.start, end: second.end })
  }

  seams
}

pub spec fn Passage.is_seam(self, span: Span) -> Bool {
  any at in 1..@size() { @is_seam_at(span, at) }
}

spec fn Passage.is_seam_at(self, span: Span, at: Int) -> Bool {
  @gaps.get(at) == Gap.new_line
    and (any first: Span {
      @is_word(first) and first.start == span.start and first.end == at
    })
    and any second: Span {
      @is_word(second) and second.start == at and second.end == span.end
    }
}

// Every run of whole words that has no more than `most` letters.
pub fn Passage.runs(self, most: Size) -> List<Span> {
  claim every span: Span { result.has(span) == @is_run(span, most) }

  var runs = List<Span>()
  for start in 0..@size() {
    if not @is_edge(start) { continue }
    for end in start + 1..min(start + most, @size()) + 1 {
      invariant every span: Span {
        runs.has(span)
          == ((span.start < start or (span.start == start and span.end < end))
            and @is_run(span, most))
      }

      if @is_edge(end) { runs.push(Span { start, end }) }
    }
  }

  runs
}

pub spec fn Passage.is_run(self, span: Span, most: Size) -> Bool {
  @is_edge(span.start) and @is_edge(span.end) and span.size() <= most
}

// Whether a word begins at this position, or the text ends there.
pub fn Passage.is_edge(self, at: Int) -> Bool {
  at == @size() or (0 <= at < @size() and @gaps[at] != :joined)
}

// Whether `span` is whole words here, and has the letters that `original` has in `source`.
pub fn Passage.has_copy(self, span: Span, source: Passage, original: Span) -> Bool {
  @is_edge(span.start)
    and @is_edge(span.end)
    and original.end <= source.size()
    and @letters[span.start..span.end] == source.letters[original.start..original.end]
}

// All such copies between two positions.
pub fn Passage.copies(self, source: Passage, original: Span, low: Size, high: Size) -> List<Span> {
  claim every span: Span {
    result.has(span)
      == (low <= span.start and span.end <= high and @has_copy(span, source, original))
  }

  var found = List<Span>()
  for start in low..high - original.size() + 1 {
    span = Span { start, end: start + original.size() }
    if @has_copy(span, source, original) { found.push(span) }
  }

  found
}

pub fn Passage.line_at(self, at: Size) -> Span {
  @lines().first_where(line => line.has(at)) else panic("the text has no such letter")
}

pub fn Passage.word_at(self, at: Size) -> Span {
  @words().first_where(word => word.has(at)) else panic("the text has no such letter")
}

fn Passage.split(self, divides: fn(Gap) -> Bool) -> List<Span> {
  claim every span: Span { result.has(span) == @is_piece(span, divides) }

  var spans = List<Span>(), start: Size = 0
  for end in 1..@size() + 1 {
    invariant start < end and (start == 0 or start == @size() or divides(@gaps[start]))
    invariant every at in start + 1..end { at < @size() and not divides(@gaps[at]) }
    invariant every span: Span {
      spans.has(span) == (span.end <= start and @is_piece(span, divides))
    }

    if end == @size() or divides(@gaps[end]) {
      spans.push(Span { start, end })
      start = end
    }
  }

  spans
}

spec fn Passage.is_piece(self, span: Span, divides: fn(Gap) -> Bool) -> Bool {
  span.end <= @size()
    and (span.start == 0 or divides(@gaps[span.start]))
    and (span.end == @size() or divides(@gaps[span.end]))
    and every at in span.start + 1..span.end { not divides(@gaps[at]) }
}

// Moves a word, and the rest of its line, to the start of the next line.
pub fn Passage.with_word_down(self, at: Size) -> Passage {
  claim result.letters == @letters

  var gaps = @gaps
  line_end = @line_at(at).end
  if line_end < @size() { gaps[line_end] = :space }
  gaps[@word_at(at).start] = :new_line
  Passage { letters: @letters, gaps }
}

// Moves a word, and those before it in its line, to the end of the line above.
pub fn Passage.with_word_up(self, at: Size) -> Passage {
  claim result.letters == @letters

  (line_start, word_end) = (@line_at(at).start, @word_at(at).end)
  if line_start == 0 { return self }

  var gaps = @gaps
  gaps[line_start] = :space
  if word_end < @size() { gaps[word_end] = :new_line }
  Passage { letters: @letters, gaps }
}
