import ../helpers { inspect, span }

fn faulty_letters(inspection: Inspection) -> List<Text> {
  inspection.faults.map(fault => inspection.passage.spell(fault.span))
}

test "a fault keeps its letter, and gets a new place, when the lines are broken differently" {
  var inspection = inspect("ab cd\nef")
  inspection.add_fault(span(3, 4), :cracked)
  inspection.revise(Passage.read("ab\nc d ef"))
  expect faulty_letters(inspection) == ["d"]
  place = inspection.passage.places()[inspection.faults[0].span.start]
  expect (place.line, place.letter) == (2, 2)
}

test "marks follow their words through an edit of the wording, or go with them" {
  var inspection = inspect("one two lord three four")
  inspection.add_fault(span(1, 2), :cracked)
  inspection.add_fault(span(4, 5), :faded)
  inspection.add_fault(span(14, 16), :touching)
  inspection.add_fault(span(17, 18), :hole)
  inspection.protect(span(6, 10))
  inspection.revise(Passage.read("zero one twp\nlord three and four"))

  expect inspection.faults.map(fault => (fault.number, fault.span))
    == [(1, span(5, 6)), (4, span(24, 25))]
  expect faulty_letters(inspection) == ["n", "u"]
  expect inspection.protected == [span(10, 14)]
}

test "a name that's joined to its neighbor stays protected, and one that's half protected is undecided" {
  var inspection = inspect("אד ניאחד")
  inspection.protect(span(0, 2))
  inspection.revise(Passage.read("אדניאחד"))
  expect inspection.names() == [span(0, 2)]
  inspection.revise(Passage.read("אדני אחד"))
  expect inspection.undecided() == [span(0, 4)]
}

test "a look-alike inside another is still asked about after an edit somewhere else" {
  var inspection = inspect("אב שדי יהוה גד")
  inspection.revise(Passage.read("אב שדייהוה גד"))
  inspection.revise(Passage.read(each("אב שדייהוה\nגד", "אב שדייהוה גז")))
  inspection.declare_ordinary(span(2, 9))
  expect inspection.undecided() == [span(2, 5), span(5, 9)]
}

test "when it's unclear which copy is the protected one, every copy is undecided" {
  var inspection = inspect("a name b")
  inspection.protect(span(1, 5))
  inspection.add_fault(span(2, 3), :cracked)
  inspection.revise(Passage.read("a name c name b"))
  expect inspection.undecided() == [span(1, 5), span(6, 10)]
  expect inspection.protected.is_empty() and inspection.faults.is_empty()
}

test "copies that can't be told apart are remembered once each" {
  var inspection = inspect("שדי ".repeat(20))
  inspection.revise(Passage.read("שדי ".repeat(21)))
  expect inspection.pending.size == 21
}

test "a name stays guarded when its words are moved past others" {
  var inspection = inspect("name a b c")
  inspection.protect(span(0, 4))
  inspection.revise(Passage.read("a b c na\nme"))
  expect inspection.names() == [span(3, 7)]
}

test "a name keeps its standing if it's spaced differently while another word changes" {
  var inspection = inspect("אשר נשבע אדני לאבתיכם")
  is_marked = each(false, true)
  if is_marked { inspection.protect(span(7, 11)) }
  inspection.revise(Passage.read("כאשר נשבע אד נילאבתיכם"))
  expect inspection.names() == [span(8, 12)] and inspection.is_marked(span(8, 12)) == is_marked
}

test "an ordinary look-alike is undecided again once a word beside it changes" {
  for (text, undecided) in [
    ("אז ועבדתם אלהים אחרים", 0),
    ("ועבדתם אלהים", 1),
    ("ברא אלהים את", 1),
  ] {
    var inspection = inspect("ועבדתם אלהים אחרים")
    inspection.declare_ordinary(span(6, 11))
    inspection.revise(Passage.read(text))
    expect inspection.undecided().size == undecided
  }
}

test "so is one that has lost its space since it was declared ordinary" {
  var inspection = inspect("תשמעו אל מצותי")
  inspection.declare_ordinary(span(5, 7))
  inspection.revise(Passage.read("תשמעואל מצותי"))
  expect inspection.undecided() == []
  inspection.revise(Passage.read("תשמעואל רחום"))
  expect inspection.undecided() == [span(5, 7)]
}

type Word = a | ab | ba | abc

test "no edit puts a fault on different letters" (before: List<Word>, after: List<Word>) {
  write = ["x"] + before[..min(before.size, 12)].map(word => word.name)
  var inspection = inspect(write.join(" "))
  for start in 1..inspection.passage.size() {
    inspection.add_fault(span(start - 1, start + 1), :other)
  }

  letters = inspection.passage.letters
  inspection.revise(
    Passage.read("{after[..min(after.size, 12)].map(word => word.name).join("\n")} y")
  )
  for fault in inspection.faults {
    expect inspection.passage.letters[fault.span.start..fault.span.end]
      == letters[fault.number - 1..fault.number + 1]
  }
}
