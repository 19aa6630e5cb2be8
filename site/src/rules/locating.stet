// Goes between letters' positions and the way an examiner refers to them, by line and letter.
import ./passage { Passage, Place }
import ./span { Span }

pub type Problem = no_line(lines: Int) | no_letter(line: Int, letters: Int) | bad_count(most: Int)

// Finds the `count` letters that begin at a place. They may run on into the next line.
pub fn locate(places: [Place], place: Place, count: Int) -> Span {
  claim succeeds
    == any at in 0..places.size { places.find(place) == at and 1 <= count <= places.size - at }
  claim if succeeds {
    places.get(result.start) == place and result.size() == count and result.end <= places.size
  }

  start = places.find(place) else {
    letters = places.count(it => it.line == place.line)
    if letters == 0 { fail Problem.no_line(places.last()?.line else 0) }
    fail Problem.no_letter(place.line, letters)
  }

  if not (1 <= count <= places.size - start) { fail Problem.bad_count(places.size - start) }
  Span { start, end: start + count }
}

pub fn Problem.message(self) -> Text {
  match self {
    :no_line(lines) => "The text has {lines.with_noun("line", "lines")}."
    :no_letter(line, letters) => "Line {line} has {letters.with_noun("letter", "letters")}."
    :bad_count(most) => "From there, the count can be from 1 to {most}."
  }
}

pub fn describe(places: [Place], span: Span) -> Text {
  (first, last) = (places[span.start], places[span.end - 1])
  if first == last {
    "line {first.line}, letter {first.letter}"
  } else if first.line == last.line {
    "line {first.line}, letters {first.letter}–{last.letter}"
  } else {
    "line {first.line}, letter {first.letter} to line {last.line}, letter {last.letter}"
  }
}

pub fn describe_all(places: [Place], spans: [Span]) -> Text {
  spans.map(span => describe(places, span)).join("; ")
}

// The letter with the same count in another line, or that line's last if it's shorter.
pub fn across_lines(places: [Place], at: Size, lines_down: Int) -> Size {
  from = places[at]
  places.find_last_where(it => it.line == from.line + lines_down and it.letter <= from.letter)
    else at
}

fn sample() -> List<Place> { Passage.read("ab cd\nef\nghi").places() }

test "a place is found, or the examiner is told what there is" {
  expect locate(sample(), Place { line: 2, letter: 2 }, 4) == Span { start: 5, end: 9 }
  expect locate(sample(), Place { line: 2, letter: 2 }, each(0, 5)) fails :bad_count(4)
  expect locate(sample(), Place { line: 2, letter: each(0, 3) }, 1) fails :no_letter(2, 2)
  expect locate(sample(), Place { line: each(0, 4), letter: 1 }, 1) fails :no_line(3)
}

test "a span is described as briefly as it can be" {
  expect describe(sample(), Span { start: 2, end: 3 }) == "line 1, letter 3"
  expect describe(sample(), Span { start: 4, end: 6 }) == "line 2, letters 1–2"
  expect describe(sample(), Span { start: 3, end: 5 }) == "line 1, letter 4 to line 2, letter 1"
}

test "moving across lines stops at a short line's end, and at the text's edges" {
  expect across_lines(sample(), 3, 1) == 5 and across_lines(sample(), 7, -1) == 5
  expect across_lines(sample(), 3, -1) == 3 and across_lines(sample(), 7, 1) == 7
}
