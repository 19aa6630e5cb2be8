import json
import time
import ./approval { last_question, unexpected_words, warning }
import ./entries { Decision }
import ./example
import ./faults { Kind }
import ./helpers { add_ruled, decide, inspect, letters_at, report_on, signed, span, try_repair }
import ./inspection { Heading }
import ./mezuzah
import ./passage { Passage }
import ./sessions { Acts, Break, Sequels, Words, follow_up, play, respaced }

// The letters to touch up, to rewrite, held, and affected in all.
fn totals(inspection: Inspection) -> (Int, Int, Int, Int) {
  tally = Plan.of(inspection).tally()
  (tally.touched_up, tally.rewritten, tally.held, tally.affected)
}

fn steps(inspection: Inspection) -> List<Int> {
  Plan.of(inspection).steps().map(step => step.fault.number)
}

fn record_of(inspection: Inspection) -> List<Text> {
  report_on(inspection).entries.map(line => line.text())
}

// Whether each entry says this.
fn says(inspection: Inspection, phrase: Str) -> List<Bool> {
  record_of(inspection).map(line => line.contains(phrase))
}

fn queries(inspection: Inspection) -> List<Query> {
  questions.ask(inspection, Plan.of(inspection)).filter_map(query_of)
}

// The open questions about faults.
fn asked(inspection: Inspection) -> List<(Int, Topic)> {
  queries(inspection).filter_map(query => {
    if query is :fault(topic, standing) { (standing.number, topic) } else { none }
  })
}

fn repaired(inspection: Inspection) -> List<Int> {
  Plan.of(inspection).findings.filter(it => it.status == :repaired).map(it => it.fault.number)
}

fn answered_example() -> Inspection {
  var inspection = example.inspection()
  decide(edit inspection, 2, :remedy(:leave))
  decide(edit inspection, 3, :remedy(:add_ink))
  decide(edit inspection, 4, :remedy(:add_ink))
  inspection
}

test "a remedy closes its question, and comes ahead of the examiner's rulings" {
  var inspection = answered_example()
  expect totals(inspection) == (3, 15, 0, 18) and steps(inspection) == [1, 3, 4, 5]
  expect report_on(inspection).questions.size == 1 and inspection.entries.size == 3

  inspection.rulings[:misshapen] = :leave
  inspection.amend(4, :misshapen, "", each(none, some(:rewrite)))
  expect totals(inspection) == (5, 0, 0, 5) and steps(inspection) == [1, 3, 4, 6]
}

test "a remedy that would erase a name is still held, and the last answer governs" {
  var inspection = example.inspection()
  decide(edit inspection, 4, :remedy(:rewrite))
  expect totals(inspection) == (1, 15, 232, 248)
  expect asked(inspection) == [(2, :held_scraping), (3, :unruled), (4, :held_rewriting)]

  decide(edit inspection, 3, :remedy(:rewrite))
  expect totals(inspection) == (1, 15, 358, 374) and asked(inspection).has((3, :held_rewriting))

  decide(edit inspection, 4, :remedy(:add_ink))
  expect steps(inspection) == [1, 4, 5] and says(inspection, "overridden") == [true, false, false]
  expect asked(inspection) == [(2, :held_scraping), (3, :held_rewriting)]
}

// The hole is right after an undecided word.
fn with_hole(answers: Int) -> Inspection {
  var inspection = inspect(mezuzah.text)
  inspection.record(letters_at(21, 12), :hole)
  for _ in 0..answers { decide(edit inspection, 1, :remedy(:rewrite)) }
  inspection
}

test "a question that a remedy raises is asked, and stays closed once it's answered" {
  expect totals(with_hole(1)) == (0, 28, 0, 28)
  expect asked(with_hole(1)) == [(1, :rewrites_beside_name)]

  var inspection = with_hole(2)
  expect asked(inspection) == []
  inspection.protect_all(inspection.undecided())
  expect asked(inspection) == [] and steps(inspection) == [1]
}

test "answers lapse while the fault has another kind" {
  var inspection = with_hole(2)
  inspection.amend(1, :other, "", none)
  expect steps(inspection) == [] and asked(inspection) == [(1, :unruled)]
  expect says(inspection, "has lapsed, since the fault’s kind") == [true, true]
  inspection.amend(1, :hole, "A new note", none)
  expect says(inspection, "lapsed") == [false, false]
  expect steps(inspection) == [1] and asked(inspection) == []
}

test "answers lapse if the word beside the fault is declared ordinary, but not another word" {
  var beside = with_hole(2), elsewhere = with_hole(2)
  beside.declare_ordinary(letters_at(21, 8, count: 4))
  expect steps(beside) == [] and asked(beside) == [(1, :unruled)]
  expect says(beside, "has lapsed, since the protection") == [true, true]
  elsewhere.declare_ordinary(letters_at(7, 15, count: 2))
  expect says(elsewhere, "lapsed") == [false, false]
  expect steps(elsewhere) == [1] and asked(elsewhere) == []
}

test "an answer lapses just when a letter of its fault, or one beside it, is protected" {
  (start, end) = each((0, 1), (2, 4), (5, 6))
  at = each(0..6)
  var inspection = inspect("abcdef")
  inspection.record(span(start, end), :hole)
  decide(edit inspection, 1, :remedy(:add_ink))
  inspection.protect(span(at, at + 1))
  expect steps(inspection).is_empty() == (start - 1 <= at <= end)
}

test "one answer closes both questions about a letter that's missing from a name" {
  var inspection = inspect(mezuzah.text)
  inspection.rulings[:missing] = :add_ink
  inspection.record(letters_at(1, 10), :missing)
  expect asked(inspection) == [(1, :ink_on_name), (1, :adds_out_of_order)]
  query = queries(inspection)[each(0, 1)]
  expect answer(edit inspection, Answer { query, decision: :remedy(:add_ink), by: signed("Levi") })
  expect asked(inspection) == [] and steps(inspection) == [1]
}

test "an answer doesn't count for a fault like it, even on the same letters" {
  var inspection = with_hole(2)
  inspection.remove(1)
  inspection.record(letters_at(21, 12), :hole)
  expect steps(inspection) == [] and asked(inspection) == [(2, :unruled)]
}

test "a remedy lapses while its fault is on other letters, even ones that are protected alike" {
  var inspection = example.inspection()
  decide(edit inspection, 3, :remedy(:scrape))
  inspection.move(3, each(letters_at(11, 6), letters_at(11, 5, count: 2), letters_at(2, 5)))
  expect steps(inspection) == [1, 5] and asked(inspection).has((3, :unruled))
  expect says(inspection, "has lapsed, since the fault has been moved.") == [true]

  decide(edit inspection, 3, :remedy(:add_ink))
  inspection.amend(3, :hole, "A new note", none)
  inspection.move(3, letters_at(11, 5))
  expect report_on(inspection).steps[1]
    == "Fault 3: Scrape at line 11, letter 5. Letter 5 is the shin in “בשדך”."
  expect says(inspection, "lapsed") == [false, true]
}

test "a remedy keeps to its letters through a change of wording, and not to their position" {
  var inspection = inspect("ab cd ef")
  inspection.record(span(2, 3), :hole)
  decide(edit inspection, 1, :remedy(:scrape))
  inspection.move(1, span(5, 6))
  decide(edit inspection, 1, :remedy(:add_ink))
  inspection.revise(Passage.read("xy ab cd ef"))
  expect says(inspection, "lapsed") == [true, false]
  inspection.move(1, span(2, 3))
  expect says(inspection, "lapsed") == [true, true]
  inspection.move(1, span(4, 5))
  expect says(inspection, "lapsed") == [false, true]

  // The word that the second answer was about is replaced.
  inspection.revise(Passage.read("xy ab cd gh"))
  inspection.move(1, span(7, 8))
  expect says(inspection, "lapsed") == [true, true]
}

test "a lapsed remedy is asked about whatever the ruling, unless the fault has another question" {
  var inspection = example.inspection()
  decide(edit inspection, 3, :remedy(:scrape))
  cases: List<(Remedy?, List<Topic>)> = [
    (:leave, [:lapsed]),
    (:add_ink, [:lapsed]),
    (:scrape, []),
    (:rewrite, [:held_rewriting]),
    (none, [:unruled]),
  ]

  for (ruling, topics) in cases {
    inspection.amend(3, :other, "", ruling)
    expect asked(inspection).filter(it => it.0 == 3).map(it => it.1) == topics
  }
}

test "a lapsed remedy is asked about within another's rewriting, until that's done" {
  var inspection = example.inspection()
  decide(edit inspection, 3, :remedy(:leave))
  inspection.amend(3, :cracked, "", none)
  inspection.move(3, letters_at(22, 1))
  expect steps(inspection) == [1, 5] and asked(inspection).has((3, :lapsed))
  expect try_repair(edit inspection, 5) and not asked(inspection).any(it => it.0 == 3)
}

test "the record gives the answer to a question that was asked again" {
  var inspection = example.inspection()
  decide(edit inspection, 3, :remedy(:rewrite))
  inspection.amend(3, :cracked, "", none)
  expect unexpected_words(report_on(inspection).questions[2].replace("Levi", "")) == []
  decide(edit inspection, 3, :remedy(:add_ink))
  expect record_of(inspection)[1]
    == "Fault 3 (cracked ink, line 11, letter 5): answered by Rabbi Levi on 2027-01-08. Asked: “Cracked ink. Its ruling differs from an earlier answer, which no longer applies. Which remedy applies now?” Decision: “Touch up: add ink”."
}

test "a parchment stays set aside when the fault is moved" {
  var inspection = example.inspection()
  decide(edit inspection, 4, :set_aside)
  inspection.move(4, letters_at(22, 1))
  expect report_on(inspection).set_aside is not none and says(inspection, "lapsed") == [false]
}

test "an answer is refused if its fault has changed since the question was read" {
  var inspection = with_hole(0)
  given = Answer { query: queries(inspection)[0], decision: :remedy(:scrape), by: signed("Levi") }
  match each(0..5) {
    0 => inspection.amend(1, :other, "", none)
    1 => inspection.amend(1, :hole, "", :leave)
    2 => inspection.declare_ordinary(letters_at(21, 8, count: 4))
    3 => inspection.move(1, letters_at(15, 29))
    else => inspection.remove(1)
  }

  expect not answer(edit inspection, given) and inspection.entries == []
}

test "the record gives an answer's place, what was asked, and the words as typed" {
  var inspection = example.inspection()
  expect not report_on(inspection).text().contains("ANSWERS AND REPAIRS")
  decide(edit inspection, 4, :remedy(:add_ink), words: " Square off\nthe corner ")
  inspection.revise(inspection.passage.with_word_down(letters_at(14, 33).start))
  expect steps(inspection) == [1, 4, 5]
  expect report_on(inspection)
    .text()
    .ends_with(
      "\n\nANSWERS AND REPAIRS\n- Fault 4 (misshapen letter, line 15, letter 9): answered by Rabbi Levi on 2027-01-08. Asked: “Misshapen letter. Rewriting in order would reach a protected name. Is there a remedy that erases no name, and if not, what should be done with the parchment?” Decision: “Touch up: add ink”. His words: “ Square off\nthe corner ”"
    )
}

test "an answer that has lapsed overrides nothing, and an earlier one governs again" {
  var inspection = with_hole(1)
  inspection.amend(1, :other, "", none)
  decide(edit inspection, 1, :remedy(:add_ink))
  expect totals(inspection) == (1, 0, 0, 1) and says(inspection, "lapsed") == [true, false]
  inspection.amend(1, :hole, "", none)
  expect totals(inspection) == (0, 28, 0, 28) and says(inspection, "lapsed") == [false, true]
  expect says(inspection, "overridden") == [false, false]
}

test "a fault's answers stay when it's removed, or lost to a change of wording" {
  var inspection = with_hole(2)
  if each(true, false) { inspection.remove(1) } else { inspection.revise(Passage.read("אב")) }
  expect says(inspection, "Fault 1, which was removed: answered by Rabbi Levi") == [true, true]
}

test "a parchment stays set aside, with nothing asked or proposed, until that's withdrawn" {
  var inspection = example.inspection()
  decide(edit inspection, 4, :set_aside)
  report = report_on(inspection)
  expect report.text().starts_with("This parchment was set aside by Rabbi Levi on 2027-01-08.\n")
  expect report.questions == [] and report.steps == [] and report.caution is none
  expect report.text().contains(warning) and not report.text().contains("QUESTIONS")
  expect report.faults.size == 6 and report.extent == "The corrections would reach 248 letters."
  expect report.faults[4].contains("would reach 15 letters and no protected name. The parchment is")

  inspection.amend(4, :other, "", none)
  expect report_on(inspection).set_aside is not none and says(inspection, "lapsed") == [false]
  inspection.remove(4)
  expect report_on(inspection).set_aside is not none and totals(inspection).3 == 18
  expect says(inspection, "Fault 4, which was removed") == [true]

  inspection.withdraw(0)
  expect totals(inspection) == (1, 15, 2, 18) and report_on(inspection).set_aside is none
  expect asked(inspection) == [(2, :held_scraping), (3, :unruled)]
  expect queries(inspection).last() == Query.fitness
}

test "a parchment is set aside on the question of fitness, once, and even with no faults" {
  var inspection = inspect("אב יהוה")
  given = Answer { query: :fitness, decision: :set_aside, by: signed("Rabbi Levi") }
  expect answer(edit inspection, given) and not answer(edit inspection, given)
  expect report_on(inspection).questions == []
  expect record_of(inspection) == [
    "On fitness: answered by Rabbi Levi on 2027-01-08. Asked: “In light of this report, and of any work that’s done, may the parchment be used?” Decision: “Set the parchment aside”.",
  ]
}

test "a step can't be marked done while its fault has an open question" {
  var questioned = with_hole(1), settled = with_hole(2)
  job = report_on(settled).jobs[0] else panic("fault 1's step can be marked")
  expect not try_repair(edit questioned, 1) and try_repair(edit settled, 1)
  expect not mark_done(edit questioned, Repair { job, by: signed("Ezra") })
}

test "a rewriting repairs the faults that start within it, and none that's recorded later" {
  var inspection = example.inspection()
  for number in [2, 3, 4, 6] { expect not try_repair(edit inspection, number) }
  expect try_repair(edit inspection, 5)
  expect repaired(inspection) == [5, 6] and totals(inspection) == (1, 0, 247, 248)
  expect report_on(inspection).caution is none

  expect inspection.record(letters_at(22, 3), :faded) == 7
  expect steps(inspection) == [1, 7] and totals(inspection) == (2, 0, 246, 248)
  inspection.remove(6)
  expect record_of(inspection) == [
    "Fault 5 (misshapen letter, line 21, letter 25): repaired by Ezra on 2027-01-08. Remedy: “Rewrite, in order”. This also repaired: Fault 6, which was removed.",
  ]
}

test "a rewriting repairs a fault whatever its ruling, but not one that starts before it" {
  var inspection = inspect("abcdef")
  add_ruled(edit inspection, span(1, 4), :add_ink)
  add_ruled(edit inspection, span(2, 3), none)
  add_ruled(edit inspection, span(2, 3), :rewrite)
  add_ruled(edit inspection, span(5, 6), :leave)
  expect try_repair(edit inspection, 3) and repaired(inspection) == [2, 3, 4]
  expect steps(inspection) == [1] and asked(inspection) == []
  expect report_on(inspection).conclusion.starts_with("Every fault is repaired or has a ruling")
}

test "a rewriting repairs every kind with every ruling, except a hole that has none or is left" {
  (kind, ruling) = (each(Kind.all), each([none] + Remedy.all.map(it => some(it))))
  var inspection = inspect("abcdef")
  add_ruled(edit inspection, span(0, 1), :rewrite)
  inspection.record(span(3, 4), kind)
  if each(true, false) {
    inspection.amend(2, kind, "", ruling)
  } else if ruling is some(remedy) {
    decide(edit inspection, 2, :remedy(remedy))
  }

  expect try_repair(edit inspection, 1)
  stays = kind == :hole and ruling is none | some(:leave)
  expect inspection.is_repaired(2) == not stays
  expect asked(inspection) == if stays and ruling is none { [(2, :unruled)] } else { [] }
}

test "a touch-up repairs only its own fault, which a later rewriting repairs too" {
  var inspection = inspect("abcdef")
  for _ in 0..2 { add_ruled(edit inspection, span(2, 4), :scrape) }
  expect try_repair(edit inspection, 1) and repaired(inspection) == [1]
  add_ruled(edit inspection, span(0, 1), :rewrite)
  expect try_repair(edit inspection, 3)
  inspection.withdraw(0)
  expect repaired(inspection) == [3, 1, 2]
}

test "repaired faults stay so whatever is ruled, and the report still doesn't approve" {
  var inspection = answered_example()
  for number in [1, 3, 4, 5] { expect try_repair(edit inspection, number) }
  inspection.rulings[:cracked] = each(:add_ink, :rewrite)
  report = report_on(inspection)
  expect totals(inspection) == (0, 0, 0, 0) and report.entries.size == 7
  expect report.questions == [last_question] and report.faults.size == 6
  expect report.conclusion
    == "Every recorded fault is repaired, or left as it is. There may be others."

  inspection.withdraw(6)
  expect steps(inspection) == [5] and totals(inspection) == (0, 15, 0, 15)
  expect report_on(inspection).caution is not none
  expect report_on(inspection).faults[5].contains("The rewriting for fault 5 takes this in")
}

test "a repaired fault moves within the rewriting, and no further until that's withdrawn" {
  var inspection = example.inspection()
  expect try_repair(edit inspection, 5)
  was = copy inspection
  expect not inspection.move(each(5, 6), letters_at(21, 24, count: 3)) and inspection == was

  // It's where the rewriting began that counts, and not where its fault is now.
  expect inspection.move(5, letters_at(22, 6)) and inspection.move(6, letters_at(21, 25))
  expect inspection.move(5, letters_at(21, 26)) and repaired(inspection) == [6, 5]

  inspection.withdraw(0)
  expect inspection.move(5, letters_at(21, 24)) and steps(inspection) == [1, 5]
}

test "a fault that was touched up moves only within the letters that it then had" {
  var inspection = inspect("ab cd ef")
  add_ruled(edit inspection, span(0, 1), :add_ink)
  expect inspection.move(1, span(2, 4)) and try_repair(edit inspection, 1)
  expect not inspection.move(1, each(span(0, 1), span(1, 3), span(3, 5)))
  expect inspection.move(1, span(3, 4))
  inspection.revise(Passage.read("xy ab cd ef"))
  expect not inspection.move(1, span(2, 4)) and inspection.move(1, span(4, 6))
  expect repaired(inspection) == [1]
}

test "a fault stays where it is once the fault whose rewriting repaired it is removed" {
  var inspection = example.inspection()
  expect try_repair(edit inspection, 5)
  inspection.remove(5)
  expect not inspection.move(6, letters_at(22, 1))
  expect inspection.move(6, letters_at(22, 3, count: 2))
}

test "a fault isn't repaired by being moved onto letters that were rewritten" {
  var inspection = example.inspection()
  expect try_repair(edit inspection, 5) and inspection.move(1, letters_at(22, 3))
  expect repaired(inspection) == [5, 6] and steps(inspection) == [1]
}

test "a repair is refused if its fault has been moved since the step was read" {
  var inspection = example.inspection()
  job = report_on(inspection).jobs[0] else panic("fault 1's step can be marked")
  inspection.move(1, letters_at(3, 14))
  expect not mark_done(edit inspection, Repair { job, by: signed("Ezra") })
}

test "a repair is refused if one of its faults has changed since the step was read" {
  var inspection = example.inspection()
  job = report_on(inspection).jobs[1] else panic("fault 5's step can be marked")
  match each(0..3) {
    0 => inspection.amend(5, :other, "", :rewrite)
    1 => inspection.amend(6, :cracked, "", none)
    else => inspection.move(6, letters_at(22, 1))
  }

  expect not mark_done(edit inspection, Repair { job, by: signed("Ezra") })
}

test "an entry's letters follow a change of wording, and it says so if they're lost" {
  var inspection = inspect("ab cd ef")
  inspection.record(span(2, 3), :faded)
  inspection.record(span(3, 4), :cracked)
  decide(edit inspection, 1, :remedy(:rewrite))
  expect try_repair(edit inspection, 1)
  for number in [1, 2] { expect inspection.move(number, span(5, 6)) }

  inspection.revise(Passage.read("xy ab cd ef"))
  expect says(inspection, "Fault 1 (faded ink, line 1, letter 5): ") == [true, true]
  expect says(inspection, "Fault 2 (cracked ink, line 1, letter 6).") == [false, true]

  inspection.revise(Passage.read("xy ab qr ef"))
  lost = "on letters that were lost when the text changed"
  expect says(inspection, "Fault 1 (faded ink, {lost}): ") == [true, true]
  expect says(inspection, "Fault 2 (cracked ink, {lost}).") == [false, true]
  expect says(inspection, "Fault 1 is now at line 1, letter 8.") == [true, true]
  expect record_of(inspection).flat_map(it => unexpected_words(it)) == ["levi", "ezra"]
}

// This was saved when a repair kept no kinds, and the site of only its own step.
const older_repair = [
  `{"heading":{},"passage":"ab cd ef","last_number":2,"faults":[`,
  `{"number":1,"span":{"start":4,"end":5},"kind":"other","former":[{"start":1,"end":2}]},`,
  `{"number":2,"span":{"start":5,"end":6},"kind":"cracked","former":[{"start":3,"end":4}]}],`,
  `"entries":[{"repair":{"job":{"number":1,"remedy":"rewrite","faults":[1,2],"site":0},`,
  `"by":{"name":"Ezra","date":"2027-01-08"}}}]}`,
]

test "an older repair gives where its step began, and the present details for the rest" {
  expect record_of(json.decode<Inspection>(older_repair.join(""))) == [
    "Fault 1 (other fault, line 1, letter 2): repaired by Ezra on 2027-01-08. Remedy: “Rewrite, in order”. This also repaired: Fault 2 (cracked ink, line 1, letter 6). Fault 1 is now at line 1, letter 5.",
  ]
}

test "letters that an edited file puts outside the text count as lost" {
  saved = older_repair.join("").replace(`"start":1,"end":2`, `"start":6,"end":7`)
  expect says(json.decode<Inspection>(saved), "(other fault, on letters that were lost") == [true]
}

// A heading and notes are printed as they were typed, so no vocabulary covers them.
fn example_without_typing() -> Inspection {
  var inspection = example.inspection()
  inspection.heading = Heading {}
  for fault in copy inspection.faults { inspection.amend(fault.number, fault.kind, "", none) }
  inspection
}

test "no answer or repair makes a report approve the parchment" (
  words: Words,
  acts: Acts,
  sequels: Sequels,
) {
  start = if each(true, false) { play(words, acts) } else { example_without_typing() }
  inspection = follow_up(start, sequels)
  text = report_on(inspection).text()
  expect unexpected_words(text) == [] and text.contains(warning)
  expect text.contains(". {last_question}\n") == (inspection.set_aside() is none)
}

test "any record reads back the same" (words: Words, acts: Acts, sequels: Sequels, said: Text) {
  inspection = follow_up(play(words, acts), sequels, words: said)
  expect json.try_decode<Inspection>(json.encode(inspection)) == inspection
}

test "any date reads back the same" (date: time.Date) {
  expect json.try_decode<time.Date>(json.encode(date)) == date
}

test "a corrected line break lapses no answer, unless it turns up a word that may be a name" (
  words: Words,
  acts: Acts,
  sequels: Sequels,
  at: u8,
  gap: Break,
) {
  was = follow_up(play(words, acts), sequels)
  var now = copy was
  now.revise(respaced(was.passage, at, gap))
  expect now.entries == was.entries and repaired(now) == repaired(was)
  if now.names() == was.names() { expect Plan.of(now) == Plan.of(was) }
}

test "a hole that an entered repair covers stays repaired" {
  saved = older_repair.join("").replace(`"cracked"`, `"hole"`)
  expect repaired(json.decode<Inspection>(saved)) == [1, 2]
}
