// Reads any report as a scribe does, who has only the report and the parchment.
import ./faults { Fault, Kind, Remedy }
import ./helpers { add_ruled, inspect, report_on, span }
import ./inspection { Inspection }
import ./report { Report }
import ./sessions { Acts, Sequels, Words, follow_up, play }

// These are drawn beside a session's own faults, which are seldom of the kinds that matter here.
type Slip = missing | extra | stray_ink
type Slips = List<(u8, u8, Slip, Remedy?)> where it.size <= 6

fn with_slips(take start: Inspection, slips: Slips) -> Inspection {
  var inspection = start
  size = inspection.passage.size()
  for (at, length, slip, ruling) in slips {
    (first, kind) = (Int(at) % size, Kind.from_name(slip.name) else panic("a slip is a kind"))
    number = inspection.add_fault(span(first, min(first + 1 + length % 3, size)), kind)
    inspection.amend(number, kind, "", ruling)
  }

  inspection
}

fn step_for(fault: Fault, report: Report) -> Text? {
  report.steps.first_where(it => it.said.starts_with("Fault {fault.number}:"))?.said
}

// The faults that put out the count of a scribe who goes along the line to this letter.
fn met_before(at: Size, inspection: Inspection) -> List<Int> {
  var met = Set<Int>()
  for passed in inspection.passage.line_at(at).start..=at {
    for fault in inspection.faults {
      is_there = fault.span.has(passed) and not inspection.is_repaired(fault.number)
      if is_there and fault.kind is :missing | :extra and fault.span.start < at {
        met.add(fault.number)
      }
    }
  }

  inspection.faults.map(it => it.number).filter(it => met.has(it))
}

fn warned_of(step: Str) -> List<Int> {
  (_, some(warning)) = step.cut_text("The count differs on the parchment") else return []
  warning.replace(",", " ").replace(".", " ").words().list().filter_map(it => it.to_int()).sorted()
}

test "a scribe is told how to count, what throws his count out, and to spare the good letters" (
  words: Words,
  acts: Acts,
  slips: Slips,
  sequels: Sequels,
) {
  inspection = follow_up(with_slips(play(words, acts), slips), sequels)
  report = report_on(inspection)
  expect report.text().contains("Places count the text as it should read, without spaces.")
    == not report.steps.is_empty()
  for fault in inspection.faults {
    step = step_for(fault, report) else continue
    expect warned_of(step) == met_before(fault.span.start, inspection)

    is_extra_scraped = fault.kind == :extra and step.contains("Scrape")
    expect step.contains("Scrape only the extra letter") == is_extra_scraped
    expect step.contains("leave the letters that belong at that place") == is_extra_scraped
  }
}

// The Hebrew letters that a session's words have.
fn called(letter: Char) -> Text {
  at = "אדהוילמםנערש".chars.list().find(letter) else return "“{letter}”"
  "alef,dalet,he,vav,yod,lamed,mem,final mem,nun,ayin,resh,shin".split(',').list()[at]
}

test "a scribe is told each step's letter and word, but is given no word that's listed in Names" (
  words: Words,
  acts: Acts,
  slips: Slips,
) {
  inspection = with_slips(play(words, acts), slips)
  (passage, report) = (inspection.passage, report_on(inspection))

  // These are the rows in Names.
  rows = inspection.protected + inspection.undecided() + inspection.ordinary
  spellings = rows.map(row => passage.spell_joined(row))
  for spelling in spellings { expect not report.text().contains("“{spelling}”") }

  for fault in inspection.faults {
    step = step_for(fault, report) else continue
    (letter, word) = (passage.letters[fault.span.start], passage.word_at(fault.span.start))
    if not spellings.has("{letter}") { expect step.contains(" is the {called(letter)} in ") }

    is_listed = rows.any(row => row.overlaps(word)) or spellings.has(passage.spell(word))
    expect step.contains(" in “{passage.spell(word)}”.") == not is_listed
  }
}

fn step_at(inspection: Inspection, at: Size) -> Text {
  var faulty = copy inspection
  add_ruled(edit faulty, span(at, at + 1), :add_ink)
  report_on(faulty).steps[0].said
}

test "a word isn't quoted if it's ordinary, partly protected, or a copy of one that's protected" {
  var inspection = inspect("אל שלום אבגד שלום ישראל")
  inspection.declare_ordinary(span(0, 2))
  for (start, end) in [(2, 6), (8, 10)] { inspection.protect(span(start, end)) }
  expect step_at(inspection, each(0, 6, 10)).ends_with("a word that this report doesn’t spell out.")
  expect step_at(inspection, 17).ends_with("Letter 18 is the alef in “ישראל”.")
}

test "a letter that's a listed word by itself isn't printed" {
  var inspection = inspect("ל\u{5f2} \u{5ef} Hear O")
  inspection.protect(span(7, 8))
  (at, said) = each(
    (1, "Letter 2 is the double yod in a word that this report doesn’t spell out."),
    (2, "Letter 3 is the triple yod in a word that this report doesn’t spell out."),
    (4, "Letter 5 is the “e” in “Hear”."),
    (7, "Letter 8 is in a word that this report doesn’t spell out."),
  )
  expect step_at(inspection, at).ends_with(said)
}

test "a step warns of faults that run into its line, and of none that's above it or starts with it" {
  var inspection = inspect("אב גד\nזח טכ")
  kind = each(Kind.missing, Kind.extra)
  for (start, end) in [(2, 4), (3, 5), (5, 7), (6, 7)] {
    inspection.add_fault(span(start, end), kind)
  }

  expect step_at(inspection, 6).ends_with("before it: faults 2, 3.")
}
