import ./approval { caution, last_question, unexpected_words, warning }
import ./example
import ./faults { Remedy }
import ./helpers { add_ruled, inspect, letters_at, report_on, span }
import ./inspection { Heading }
import ./mezuzah
import ./passage { Passage }
import ./sessions { Acts, Break, Sequels, Words, follow_up, play, respaced }

test "the example's report asks about what's held or unruled, and proposes the rest" {
  report = report_on(example.inspection())

  // Lines 11 to 14 have 31, 32, 31 and 33 letters, and 248 follow them.
  expect report.questions.map(it => it.said) == [
    "Fault 2 (touching letters, line 8, letters 27–28). Scraping would take ink from the protected name at line 8, letters 24–29. Is there a remedy that erases no name, and if not, what should be done with the parchment?",
    "Fault 3 (hole or tear, line 11, letter 5) has no ruling. Rewriting it would reach 371 letters and 3 protected names. Should it be left, touched up or rewritten?",
    "Fault 4 (misshapen letter, line 15, letter 4). Rewriting in order would reach 245 letters and 2 protected names, the first at line 15, letters 25–28. Is there a remedy that erases no name, and if not, what should be done with the parchment?",
    last_question,
  ]
  expect report.steps.map(it => it.said) == [
    "Fault 1: Add ink at line 3, letter 13. Letter 13 is the resh in “אשר”.",
    "Fault 5: Erase from line 21, letter 25 to the end, which is 15 letters, and write that again in order. Letter 25 is the kaf in “כימי”.",
  ]
  expect report.advice.starts_with("Wait for the answers")
  expect report.extent
    == "The corrections reach 248 letters: 1 to touch up, 15 to rewrite and 232 held. Taken one by one they come to 265, but where they overlap, a letter is counted once."
}

test "a report with no faults still leaves fitness to a rabbi" {
  expect report_on(inspect("אב")).text() == """
    Parchment inspection: Untitled parchment
    Text: 2 letters in 1 line, with 0 protected names

    This report doesn’t say whether the parchment may be used. Only a rabbi can.

    No faults have been recorded. That doesn’t mean that there are none.
    No correction reaches any letter.

    QUESTIONS FOR A RABBI
    1. {last_question}

    PROPOSED WORK
    None is proposed.
    """
}

fn conclusion_after(rulings: [Remedy?]) -> Text {
  var inspection = inspect("אב גד")
  for ruling in rulings { add_ruled(edit inspection, span(1, 2), ruling) }
  report_on(inspection).conclusion
}

test "the conclusion goes by the fault that's furthest from being settled" {
  expect conclusion_after([:leave]) == word_conclusion(:all_left)
  expect conclusion_after([:leave, :scrape]) == word_conclusion(:work_proposed)
  expect conclusion_after([:scrape, none]) == word_conclusion(:awaiting_rulings)
}

test "adding ink to a name is questioned until it's ruled for that very fault" {
  var inspection = inspect("אב יהוה")
  inspection.protect(span(2, 6))
  inspection.rulings[:faded] = :add_ink
  number = inspection.add_fault(span(3, 4), :faded)
  expect report_on(inspection).questions[0].said.ends_with("Does that hold for a name too?")

  inspection.amend(number, :faded, "", :add_ink)
  report = report_on(inspection)
  expect report.questions.map(it => it.said) == [last_question]
  expect report.advice == "This follows from the rulings that were entered."
  expect report.steps.map(it => it.said) == [
    "Fault 1: Add ink at line 1, letter 4. This is on a protected name, so take no ink away. Letter 4 is the he in a word that this report doesn’t spell out.",
  ]
}

fn with_missing(missing: Span) -> Inspection {
  var inspection = inspect(mezuzah.text)
  inspection.rulings[:missing] = :add_ink
  inspection.add_fault(missing, :missing)
  inspection
}

fn fault_questions(inspection: Inspection) -> List<Text> {
  report_on(inspection).questions.map(it => it.said).filter(it => it.starts_with("Fault"))
}

test "adding a missing letter is proposed, and questioned until it's ruled for that very fault" {
  var inspection = with_missing(letters_at(3, 13))
  expect report_on(inspection).steps.map(it => it.said)
    == ["Fault 1: Add ink at line 3, letter 13. Letter 13 is the resh in “אשר”."]
  expect fault_questions(inspection) == [
    "Fault 1 (missing letter, line 3, letter 13). The ruling on its kind is to add ink. May the letter be added when those after it are already written?",
  ]
  inspection.amend(1, :missing, "", :add_ink)
  expect fault_questions(inspection) == []
}

test "it isn't questioned if no letter follows, or if a rewriting takes it in" {
  expect fault_questions(with_missing(each(letters_at(22, 6), letters_at(22, 5, count: 2)))) == []
  var inspection = with_missing(letters_at(22, each(1, 5)))
  expect fault_questions(inspection).size == 1
  add_ruled(edit inspection, letters_at(21, 25), :rewrite)
  expect fault_questions(inspection) == []
}

test "a letter that's missing from a name gets both questions" {
  asked = fault_questions(with_missing(letters_at(1, 10)))
  expect asked.size == 2
  expect asked[0].ends_with("for a name too?") and asked[1].ends_with("are already written?")
}

test "scraping is questioned on either side of a name, and not further off" {
  for (at, is_asked) in [(0, false), (1, true), (6, true), (7, false)] {
    var inspection = inspect("אב יהוה גד")
    inspection.protect(span(2, 6))
    add_ruled(edit inspection, span(at, at + 1), :scrape)
    expect report_on(inspection).questions[0].said.contains("right next to a protected name")
      == is_asked
  }
}

fn rewriting_from(line: Int, letter: Int, is_marked: Bool = false) -> Report {
  var inspection = inspect(mezuzah.text)
  if is_marked { inspection.protect_all(inspection.undecided()) }
  add_ruled(edit inspection, letters_at(line, letter), :rewrite)
  report_on(inspection)
}

test "rewriting is proposed and questioned right after a name, and not questioned further off" {
  is_marked = each(false, true)
  beside = rewriting_from(21, 12, is_marked)
  expect beside.steps[0].said.contains("which is 28 letters")
  expect beside.questions[0].said
    == "Fault 1 (other fault, line 21, letter 12) is right next to a protected name. Can it be erased without taking any ink from the name?"

  further = rewriting_from(21, 13, is_marked)
  expect further.steps[0].said.contains("which is 27 letters")
  expect further.questions == beside.questions[1..]
  expect rewriting_from(22, 1, is_marked).questions == further.questions

  within = rewriting_from(21, 11, is_marked)
  expect within.steps == [] and within.questions[0].said.contains("would reach 29 letters")
  expect within.questions[1..] == further.questions
}

test "the letter after a name is questioned once, even if it begins the next line" {
  var inspection = inspect("אב יהוה\nגד")
  add_ruled(edit inspection, span(6, 7), each(Remedy.scrape, Remedy.rewrite))
  add_ruled(edit inspection, span(6, 7), each(Remedy.leave, Remedy.rewrite))
  expect fault_questions(inspection).map(it => it.ends_with("any ink from the name?")) == [true]
}

test "a look-alike is questioned if it's undecided, or if it's ordinary and would be erased" {
  var inspection = inspect("אב אל גד")
  add_ruled(edit inspection, span(3, 4), :rewrite)
  expect report_on(inspection).questions[1].said
    .ends_with("protected: line 1, letters 3–4. Which of them are sacred?")
  inspection.declare_ordinary(span(2, 4))
  expect report_on(inspection).questions[0].said
    .starts_with("The proposed work erases ink at line 1, letters 3–4.")
}

test "an undecided word still holds a rewriting once it's broken, or has lost a space" {
  var inspection = inspect("אשר נשבע אלהינו לאבתיכם")
  add_ruled(edit inspection, span(1, 2), :rewrite)
  respaced = each("נשבע אלה\nינו", "נשבעאלהינו", "נשבע אל\nהינו", "נשבעא להי נו")
  inspection.revise(Passage.read("אשר {respaced} לאבתיכם"))

  report = report_on(inspection)
  expect report.steps.is_empty()
  expect report.questions[0].said.contains("would reach 19 letters and 1 protected name,")
  expect report.questions[1].said.ends_with("Which of them are sacred?")
}

test "a name that's typed with a hyphen in it holds a rewriting" {
  name = each("אֱ-לֹהֶיךָ", "י-הוה", "ש-די", "לא-להיכם", "G-d")
  var inspection = inspect("ואהבת {name} בכל")
  add_ruled(edit inspection, span(0, 1), :rewrite)

  report = report_on(inspection)
  expect report.steps == []
  expect report.questions[1].said.ends_with("Which of them are sacred?")
}

test "a protected name that has lost its space is still one name" {
  var inspection = inspect("אב גד יהוה")
  inspection.protect(span(4, 8))
  add_ruled(edit inspection, span(0, 1), each(none, some(Remedy.rewrite)))
  inspection.revise(Passage.read("אב גדיהוה"))
  expect report_on(inspection).questions[0].said.contains("8 letters and 1 protected name")
}

test "a name that isn't spotted is proposed for erasing, under a caution that isn't a question" {
  var inspection = inspect("ברכו אתשדי תמיד")
  (ruling, work) = each(
    (
      Remedy.rewrite,
      "{caution}\n- Fault 1: Erase from line 1, letter 2 to the end, which is 12 letters,",
    ),
    (Remedy.scrape, "{caution}\n- Fault 1: Scrape at line 1, letter 2."),
    (Remedy.add_ink, "- Fault 1: Add ink at line 1, letter 2."),
  )
  add_ruled(edit inspection, span(1, 2), ruling)

  report = report_on(inspection)
  expect report.text()
    .contains("This follows from the rulings that were entered.\n{how_places_count}\n{work}")
  expect report.questions.map(it => it.said) == [last_question]
}

test "a copied report has the caution just when it says to erase, and before it does" (
  words: Words,
  acts: Acts,
) {
  text = report_on(play(words, acts)).text()
  (above, below) = text.cut_text(caution)
  expect not says_to_erase(above) and (below is none or says_to_erase(text))
}

fn says_to_erase(text: Str) -> Bool { text.contains(": Erase from") or text.contains(": Scrape ") }

type Position = Int where 0 <= it < 12

test "no report spells a name, approves the parchment or has a step that erases a name" (
  faults: List<(Position, Remedy?)>,
) {
  var inspection = inspect("אבגד יהוה טכלמ")
  inspection.protect(span(4, 8))
  for (at, ruling) in faults[..min(faults.size, 6)] {
    add_ruled(edit inspection, span(at, at + 1), ruling)
  }

  report = report_on(inspection)
  text = report.text().lower_ascii()
  unquoted = text.replace(" in “אבגד”.", "").replace(" in “טכלמ”.", "")
  expect not unquoted.chars.list().any(char => char is 'א'..='ת')
  for word in ["kosher", " fit", "valid", "approved", "passed"] { expect not text.contains(word) }
  expect report.questions.last()?.said == last_question
  for step in report.steps {
    for letter in 1..=8 {
      expect not step.said.contains("Erase from line 1, letter {letter} ")
    }

    for letter in 5..=8 {
      expect not step.said.contains("Scrape at line 1, letter {letter}.")
    }
  }
}

test "no report approves the parchment, whatever its text, names and rulings" (
  words: Words,
  acts: Acts,
) {
  text = report_on(play(words, acts)).text()
  expect unexpected_words(text) == []
  expect text.contains(warning) and text.contains(last_question)
}

// The number just before a phrase, or 0 if the phrase isn't there.
fn number_before(phrase: Str, said: Str) -> Int {
  (before, some(_)) = said.cut_text(" {phrase}") else return 0
  before.words().list().last()?.to_int() else panic("there's no number")
}

test "the head accounts for every name that the questions speak of" (words: Words, acts: Acts) {
  var inspection = play(words, acts)
  add_ruled(edit inspection, span(0, 1), none)
  report = report_on(inspection)
  head = report.details[0].1
  (marked, undecided) = (number_before("protected name", head), number_before("undecided", head))

  asked =
    report.questions.map(it => it.said).first_where(it => it.ends_with("Which of them are sacred?"))
  expect undecided == (asked.map(it => it.split(';').list().size) else 0)
  expect head.ends_with("treated as protected") == (asked is not none)
  expect marked == inspection.protected.size
  for question in report.questions.map(it => it.said).filter(it => it.contains("would reach")) {
    if question.contains("no protected name") { continue }
    expect number_before("protected name", question) <= marked + undecided
  }
}

test "correcting a space or a line break never frees a correction that was held" (
  words: Words,
  acts: Acts,
  at: u8,
  gap: Break,
) {
  var inspection = play(words, acts)
  for letter in 0..inspection.passage.size() {
    add_ruled(edit inspection, span(letter, letter + 1), :scrape)
  }

  before = Plan.of(inspection)
  inspection.revise(respaced(inspection.passage, at, gap))
  for index, finding in Plan.of(inspection).findings {
    expect finding.status == :held or before.findings[index].status != :held
  }
}

test "marking the undecided words changes nothing that's said of a correction's reach" (
  words: Words,
  acts: Acts,
  at: u8,
) {
  var inspection = play(words, acts)
  inspection.protect(inspection.passage.word_at(Int(at) % inspection.passage.size()))
  inspection.revise(respaced(inspection.passage, at, :lost))
  for ruling in [none, some(Remedy.rewrite)] { add_ruled(edit inspection, span(0, 1), ruling) }

  before = report_on(inspection)
  inspection.protect_all(inspection.undecided())
  after = report_on(inspection)
  expect after.faults == before.faults
  expect after.questions.map(it => it.said).filter(it => it.starts_with("Fault"))
    == before.questions.map(it => it.said).filter(it => it.starts_with("Fault"))
}

// A heading and notes are printed as they were typed, so no vocabulary covers them.
fn example_without_typing() -> Inspection {
  var inspection = example.inspection()
  inspection.heading = Heading {}
  for fault in copy inspection.faults { inspection.amend(fault.number, fault.kind, "", none) }
  inspection
}

test "no answer or repair makes a report approve the parchment" (
  words: Words,
  acts: Acts,
  sequels: Sequels,
) {
  start = if each(true, false) { play(words, acts) } else { example_without_typing() }
  inspection = follow_up(start, sequels)
  text = report_on(inspection).text()
  expect unexpected_words(text) == [] and text.contains(warning)
  expect text.contains(". {last_question}\n") == (inspection.set_aside() is none)
}
