import unicode
import ./helpers { inspect, span }
import ./mezuzah

test "twelve words of the mezuzah look like names, and none is protected for the examiner" {
  inspection = inspect(mezuzah.text)
  expect inspection.undecided().map(word => inspection.passage.spell(word)).join(" ")
    == "יהוה אלהינו יהוה יהוה אלהיך אל יהוה אלהיכם אלהים יהוה יהוה יהוה"
  expect inspection.protected.is_empty()
}

test "a name is spotted even if it's first typed across two lines, or without its space" {
  expect inspect("אשר נשבע {each("אלה\nינו", "אל\nהינו", "אלהי\nנו")} לאבתיכם").undecided()
    == [span(7, 13)]
  expect inspect("אשר נשבעאלהינו לאבתיכם").undecided() == [span(3, 13)]
  expect inspect("אף יהו\nה בכם").undecided() == [span(2, 6)]
}

type Prefix = Size where it < 7
type Prefixes = List<Prefix> where it.size <= 5

test "a name is guarded after any prefixes, and only יה after ה isn't" (drawn: Prefixes) {
  before = drawn.map(at => "{"והבכלמש".chars.list()[at]}").join("")
  name = each("יה", "יהוה", "אדני", "אהיה", "שדי", "צבאות", "אלוה", "אל", "אלהים")
  inspection = inspect("אשר {before}{name} נתן")
  word = span(3, inspection.passage.size() - 3)
  expect inspection.names() == if name == "יה" and before.ends_with("ה") { [] } else { [word] }
}

// The word, with this mark after each letter whose bit is set in `cuts`.
fn cut_up(word: Str, cuts: Int, mark: Str) -> Text {
  var typed = ""
  for at, letter in word.chars.list() {
    typed.push_char(letter)
    if (cuts >> at) & 1 == 1 { typed.add(mark) }
  }

  typed
}

test "a name is guarded whole, wherever it's cut up when it's first typed" {
  name = each("יהוה", "אדני", "אהיה", "שדי", "צבאות", "אל", "אלהיך", "אלוהינו", "יקוק", "ייי")
  (prefix, mark) = (each("", "ול"), each("-", " ", ".", "\n"))
  start = 3 + prefix.char_count()
  letters = span(start, start + name.char_count())
  for cuts in 0..1 << letters.size() {
    inspection = inspect("אשר {prefix}{cut_up(name, cuts, mark)} נתן")
    expect inspection.names().any(it => it.covers(letters))
  }
}

test "no space, number or sign in Unicode hides a name, whether it's beside the name or in it" {
  set_time_limit(120s)
  for code in 0..0x110000 {
    char = Char.of(code) else continue
    is_space = unicode.trim("{char}").is_empty()
    if not (is_space or unicode.is_digit(char) or unicode.is_punctuation_or_symbol(char)) {
      continue
    }

    // A sign such as ™ is read as its letters, and a quote belongs to the word that it's in.
    if unicode.nfkd("{char}").chars.list().any(unicode.is_letter) { continue }
    gap = if "'\"’”׳\u{05f4}＇\u{ff02}".contains("{char}") { " " } else { "{char}" }
    inspection = inspect("את{gap}ש{char}די{gap}נתן")
    expect inspection.names() == [span(2, 5)]
  }
}

test "no line break between two of the mezuzah's words makes a name of them" {
  expect inspect(mezuzah.text.replace(" ", "\n")).undecided() == inspect(mezuzah.text).undecided()
}

test "two words that only look like a broken name can be ordinary while one is protected" {
  var inspection = inspect("כל\nאלהים")
  inspection.declare_ordinary(span(0, 7))
  inspection.protect(span(2, 7))
  expect inspection.names() == [span(2, 7)]
}

test "a word that looks like a name counts as one until it's declared ordinary" {
  var inspection = inspect("אל שמע יהוה")
  expect inspection.names() == [span(0, 2), span(5, 9)]
  inspection.declare_ordinary(span(0, 2))
  inspection.protect(span(5, 9))
  expect inspection.names() == [span(5, 9)] and inspection.undecided().is_empty()
}

test "any word can be protected, and protecting it twice makes one name" {
  var inspection = inspect("אל שמע")
  inspection.protect(span(2, 5))
  inspection.protect(span(2, 5))
  expect inspection.names() == [span(0, 2), span(2, 5)]
  inspection.declare_ordinary(span(2, 5))
  expect inspection.names() == [span(0, 2)] and inspection.ordinary.is_empty()
}

test "a fault's own ruling comes before the one on its kind, and there's none to begin with" {
  var inspection = inspect("abc")
  number = inspection.add_fault(span(1, 2), :cracked)
  expect inspection.ruling_for(inspection.faults[0]) is none
  inspection.rulings[:cracked] = :add_ink
  expect inspection.ruling_for(inspection.faults[0]) == Remedy.add_ink
  inspection.amend(number, :cracked, "Right through", :rewrite)
  expect inspection.ruling_for(inspection.faults[0]) == Remedy.rewrite
}

test "a removed fault's number isn't used again" {
  var inspection = inspect("abc")
  inspection.add_fault(span(0, 1), :faded)
  inspection.remove(inspection.add_fault(span(1, 2), :faded))
  inspection.add_fault(span(2, 3), :faded)
  expect inspection.faults.map(fault => fault.number) == [1, 3]
}

test "removing a fault leaves the others, even one of the same kind on the same letter" {
  var inspection = inspect("abc")
  for at in [2, 0, 0, 1] { inspection.add_fault(span(at, at + 1), :faded) }
  inspection.remove(2)
  inspection.remove(9)
  expect inspection.faults.map(it => (it.number, it.span.start)) == [(1, 2), (3, 0), (4, 1)]
}

fn faulty_letters(inspection: Inspection) -> List<Text> {
  inspection.faults.map(fault => inspection.passage.spell(fault.span))
}

test "a fault keeps its letter, and gets a new place, when the lines are broken differently" {
  var inspection = inspect("ab cd\nef")
  inspection.add_fault(span(3, 4), :cracked)
  inspection.revise(Passage.read("ab\nc d ef"))
  expect faulty_letters(inspection) == ["d"]
  place = inspection.passage.places()[inspection.faults[0].span.start]
  expect (place.line, place.letter) == (2, 2)
}

test "marks follow their words through an edit of the wording, or go with them" {
  var inspection = inspect("one two lord three four")
  inspection.add_fault(span(1, 2), :cracked)
  inspection.add_fault(span(4, 5), :faded)
  inspection.add_fault(span(14, 16), :touching)
  inspection.add_fault(span(17, 18), :hole)
  inspection.protect(span(6, 10))
  inspection.revise(Passage.read("zero one twp\nlord three and four"))

  expect inspection.faults.map(fault => (fault.number, fault.span))
    == [(1, span(5, 6)), (4, span(24, 25))]
  expect faulty_letters(inspection) == ["n", "u"]
  expect inspection.protected == [span(10, 14)]
}

test "a name that's joined to its neighbor stays protected, and one that's half protected is undecided" {
  var inspection = inspect("אד ניאחד")
  inspection.protect(span(0, 2))
  inspection.revise(Passage.read("אדניאחד"))
  expect inspection.names() == [span(0, 2)]
  inspection.revise(Passage.read("אדני אחד"))
  expect inspection.undecided() == [span(0, 4)]
}

test "declaring half of a broken name ordinary leaves the name undecided" {
  var inspection = inspect("אב אלהינו")
  inspection.protect(span(2, 8))
  inspection.revise(Passage.read("אב אלה ינו"))
  inspection.declare_ordinary(span(5, 8))
  expect inspection.protected.is_empty() and inspection.undecided() == [span(2, 8)]
}

test "a look-alike inside another is asked about next, and both answers stand" {
  var inspection = inspect("אלהים")
  inspection.revise(Passage.read("אל הים"))
  for word in [span(0, 5), span(0, 2)] {
    expect inspection.undecided() == [word]
    inspection.declare_ordinary(word)
  }

  expect inspection.names().is_empty()
}

test "a look-alike inside another is still asked about after an edit somewhere else" {
  var inspection = inspect("אב שדי יהוה גד")
  inspection.revise(Passage.read("אב שדייהוה גד"))
  inspection.revise(Passage.read(each("אב שדייהוה\nגד", "אב שדייהוה גז")))
  inspection.declare_ordinary(span(2, 9))
  expect inspection.undecided() == [span(2, 5), span(5, 9)]
}

test "when it's unclear which copy is the protected one, every copy is undecided" {
  var inspection = inspect("a name b")
  inspection.protect(span(1, 5))
  inspection.add_fault(span(2, 3), :cracked)
  inspection.revise(Passage.read("a name c name b"))
  expect inspection.undecided() == [span(1, 5), span(6, 10)]
  expect inspection.protected.is_empty() and inspection.faults.is_empty()
}

test "copies that can't be told apart are remembered once each" {
  var inspection = inspect("שדי ".repeat(20))
  inspection.revise(Passage.read("שדי ".repeat(21)))
  expect inspection.pending.size == 21
}

test "a name stays guarded when its words are moved past others" {
  var inspection = inspect("name a b c")
  inspection.protect(span(0, 4))
  inspection.revise(Passage.read("a b c na\nme"))
  expect inspection.names() == [span(3, 7)]
}

test "a name keeps its standing if it's spaced differently while another word changes" {
  var inspection = inspect("אשר נשבע אדני לאבתיכם")
  is_marked = each(false, true)
  if is_marked { inspection.protect(span(7, 11)) }
  inspection.revise(Passage.read("כאשר נשבע אד נילאבתיכם"))
  expect inspection.names() == [span(8, 12)] and inspection.is_marked(span(8, 12)) == is_marked
}

test "an ordinary look-alike is undecided again once a word beside it changes" {
  for (text, undecided) in [
    ("אז ועבדתם אלהים אחרים", 0),
    ("ועבדתם אלהים", 1),
    ("ברא אלהים את", 1),
  ] {
    var inspection = inspect("ועבדתם אלהים אחרים")
    inspection.declare_ordinary(span(6, 11))
    inspection.revise(Passage.read(text))
    expect inspection.undecided().size == undecided
  }
}

test "so is one that has lost its space since it was declared ordinary" {
  var inspection = inspect("תשמעו אל מצותי")
  inspection.declare_ordinary(span(5, 7))
  inspection.revise(Passage.read("תשמעואל מצותי"))
  expect inspection.undecided() == []
  inspection.revise(Passage.read("תשמעואל רחום"))
  expect inspection.undecided() == [span(5, 7)]
}

type Word = a | ab | ba | abc

test "no edit puts a fault on different letters" (before: List<Word>, after: List<Word>) {
  write = ["x"] + before[..min(before.size, 12)].map(word => word.name)
  var inspection = inspect(write.join(" "))
  for start in 1..inspection.passage.size() {
    inspection.add_fault(span(start - 1, start + 1), :other)
  }

  letters = inspection.passage.letters
  inspection.revise(
    Passage.read("{after[..min(after.size, 12)].map(word => word.name).join("\n")} y")
  )
  for fault in inspection.faults {
    expect inspection.passage.letters[fault.span.start..fault.span.end]
      == letters[fault.number - 1..fault.number + 1]
  }
}
