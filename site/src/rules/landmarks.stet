// What a scribe needs to find a step's first letter, since a place counts the text as it should
// read, and he counts what's on the parchment.
import ./letter_names
import ./passage { Passage, Place }
import ./plan { Plan }
import ./span { Span }

// `listed` has the words that are listed in Names.
pub fn describe(at: Size, passage: Passage, places: [Place], listed: [Span], plan: Plan) -> Text {
  said = "Letter {places[at].letter} is {word_letter(at, passage, listed)}."
  numbers = miscounts(at, places, plan).map(number => "{number}")
  if numbers.is_empty() { return said }

  faults = "{if numbers.size == 1 { "fault" } else { "faults" }} {numbers.join(", ")}"
  "{said} The count differs on the parchment, since this line has a missing or extra letter before it: {faults}."
}

fn word_letter(at: Size, passage: Passage, listed: [Span]) -> Text {
  word = quotable_word(at, passage, listed).map(it => "“{passage.spell(it)}”")
    else "a word that this report doesn’t spell out"
  if letter_names.name_of(passage.letters[at]) is some(name) { return "the {name} in {word}" }

  // A letter with no name can only be quoted, and it may be a listed word by itself.
  if is_spelled_like(Span { start: at, end: at + 1 }, passage, listed) { return "in {word}" }
  "the “{passage.letters[at]}” in {word}"
}

// A letter's word, unless any of it is listed. Another copy of a listed word would spell that too.
fn quotable_word(at: Size, passage: Passage, listed: [Span]) -> Span? {
  require every other in listed { other.end <= passage.size() }
  claim if result is some(word) { passage.is_word(word) and word.has(at) }
  claim (result is none) == any other in listed {
    word = passage.word_at(at)
    (other.start < word.end and word.start < other.end)
      or passage.letters[other.start..other.end] == passage.letters[word.start..word.end]
  }

  word = passage.word_at(at)
  is_listed = listed.any(it => it.overlaps(word)) or is_spelled_like(word, passage, listed)
  if is_listed { none } else { word }
}

fn is_spelled_like(span: Span, passage: Passage, listed: [Span]) -> Bool {
  listed.any(it => passage.letters[it.start..it.end] == passage.letters[span.start..span.end])
}

// The missing and extra letters that a scribe meets as he counts along the line to this one.
fn miscounts(at: Size, places: [Place], plan: Plan) -> List<Int> {
  met = plan.findings.filter(it => {
    span = it.fault.span
    it.fault.kind is :missing | :extra
      and it.status != :repaired
      and span.start < at
      and places[span.end - 1].line >= places[at].line
  })

  met.map(it => it.fault.number)
}
