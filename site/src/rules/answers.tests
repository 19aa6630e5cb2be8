// What a rabbi's answer does, and when it lapses.
import ./approval { warning }
import ./entries { Answer, Query, Topic }
import ./example
import ./faults { Remedy }
import ./helpers {
  answered_example, asked, decide, enter_answer, inspect, letters_at, queries, record_of, repaired,
  report_on, says, signed, span, steps, totals, try_repair, with_hole,
}
import ./mezuzah
import ./plan { Plan }
import ./sessions { Acts, Break, Sequels, Words, follow_up, play, respaced }

test "a remedy closes its question, and comes ahead of the examiner's rulings" {
  var inspection = answered_example()
  expect totals(inspection) == (3, 15, 0, 18) and steps(inspection) == [1, 3, 4, 5]
  expect report_on(inspection).questions.size == 1 and inspection.entries.size == 3

  inspection.rulings[:misshapen] = :leave
  inspection.amend(4, :misshapen, "", each(none, some(:rewrite)))
  expect totals(inspection) == (5, 0, 0, 5) and steps(inspection) == [1, 3, 4, 6]
}

test "a remedy that would erase a name is still held, and the last answer governs" {
  var inspection = example.inspection()
  decide(edit inspection, 4, :remedy(:rewrite))
  expect totals(inspection) == (1, 15, 232, 248)
  expect asked(inspection) == [(2, :held_scraping), (3, :unruled), (4, :held_rewriting)]

  decide(edit inspection, 3, :remedy(:rewrite))
  expect totals(inspection) == (1, 15, 358, 374) and asked(inspection).has((3, :held_rewriting))

  decide(edit inspection, 4, :remedy(:add_ink))
  expect steps(inspection) == [1, 4, 5] and says(inspection, "overridden") == [true, false, false]
  expect asked(inspection) == [(2, :held_scraping), (3, :held_rewriting)]
}

test "a question that a remedy raises is asked, and stays closed once it's answered" {
  expect totals(with_hole(1)) == (0, 28, 0, 28)
  expect asked(with_hole(1)) == [(1, :rewrites_beside_name)]

  var inspection = with_hole(2)
  expect asked(inspection) == []
  inspection.protect_all(inspection.undecided())
  expect asked(inspection) == [] and steps(inspection) == [1]
}

test "one answer closes both questions about a letter that's missing from a name" {
  var inspection = inspect(mezuzah.text)
  inspection.rulings[:missing] = :add_ink
  inspection.add_fault(letters_at(1, 10), :missing)
  expect asked(inspection) == [(1, :ink_on_name), (1, :adds_out_of_order)]
  query = queries(inspection)[each(0, 1)]
  expect enter_answer(edit inspection, Answer {
    query,
    decision: :remedy(:add_ink),
    by: signed("Levi"),
  })

  expect asked(inspection) == [] and steps(inspection) == [1]
}

test "an answer doesn't count for a fault like it, even on the same letters" {
  var inspection = with_hole(2)
  inspection.remove(1)
  inspection.add_fault(letters_at(21, 12), :hole)
  expect steps(inspection) == [] and asked(inspection) == [(2, :unruled)]
}

test "answers lapse while the fault has another kind" {
  var inspection = with_hole(2)
  inspection.amend(1, :other, "", none)
  expect steps(inspection) == [] and asked(inspection) == [(1, :unruled)]
  expect says(inspection, "has lapsed, since the fault’s kind") == [true, true]
  inspection.amend(1, :hole, "A new note", none)
  expect says(inspection, "lapsed") == [false, false]
  expect steps(inspection) == [1] and asked(inspection) == []
}

test "answers lapse if the word beside the fault is declared ordinary, but not another word" {
  var beside = with_hole(2), elsewhere = with_hole(2)
  beside.declare_ordinary(letters_at(21, 8, count: 4))
  expect steps(beside) == [] and asked(beside) == [(1, :unruled)]
  expect says(beside, "has lapsed, since the protection") == [true, true]
  elsewhere.declare_ordinary(letters_at(7, 15, count: 2))
  expect says(elsewhere, "lapsed") == [false, false]
  expect steps(elsewhere) == [1] and asked(elsewhere) == []
}

test "an answer lapses just when a letter of its fault, or one beside it, is protected" {
  (start, end) = each((0, 1), (2, 4), (5, 6))
  at = each(0..6)
  var inspection = inspect("abcdef")
  inspection.add_fault(span(start, end), :hole)
  decide(edit inspection, 1, :remedy(:add_ink))
  inspection.protect(span(at, at + 1))
  expect steps(inspection).is_empty() == (start - 1 <= at <= end)
}

test "an answer that has lapsed overrides nothing, and an earlier one governs again" {
  var inspection = with_hole(1)
  inspection.amend(1, :other, "", none)
  decide(edit inspection, 1, :remedy(:add_ink))
  expect totals(inspection) == (1, 0, 0, 1) and says(inspection, "lapsed") == [true, false]
  inspection.amend(1, :hole, "", none)
  expect totals(inspection) == (0, 28, 0, 28) and says(inspection, "lapsed") == [false, true]
  expect says(inspection, "overridden") == [false, false]
}

test "a corrected line break lapses no answer, unless it turns up a word that may be a name" (
  words: Words,
  acts: Acts,
  sequels: Sequels,
  at: u8,
  gap: Break,
) {
  was = follow_up(play(words, acts), sequels)
  var now = copy was
  now.revise(respaced(was.passage, at, gap))
  expect now.entries == was.entries and repaired(now) == repaired(was)
  if now.names() == was.names() { expect Plan.of(now) == Plan.of(was) }
}

test "a lapsed remedy is asked about whatever the ruling, unless the fault has another question" {
  var inspection = example.inspection()
  decide(edit inspection, 3, :remedy(:scrape))
  cases: List<(Remedy?, List<Topic>)> = [
    (:leave, [:lapsed]),
    (:add_ink, [:lapsed]),
    (:scrape, []),
    (:rewrite, [:held_rewriting]),
    (none, [:unruled]),
  ]

  for (ruling, topics) in cases {
    inspection.amend(3, :other, "", ruling)
    expect asked(inspection).filter(it => it.0 == 3).map(it => it.1) == topics
  }
}

test "a lapsed remedy is asked about within another's rewriting, until that's done" {
  var inspection = example.inspection()
  decide(edit inspection, 3, :remedy(:leave))
  inspection.amend(3, :cracked, "", none)
  inspection.move(3, letters_at(22, 1))
  expect steps(inspection) == [1, 5] and asked(inspection).has((3, :lapsed))
  expect try_repair(edit inspection, 5) and not asked(inspection).any(it => it.0 == 3)
}

test "a parchment is set aside on the question of fitness, once, and even with no faults" {
  var inspection = inspect("אב יהוה")
  given = Answer { query: :fitness, decision: :set_aside, by: signed("Rabbi Levi") }
  expect enter_answer(edit inspection, given) and not enter_answer(edit inspection, given)
  expect report_on(inspection).questions == []
  expect record_of(inspection) == [
    "On fitness: answered by Rabbi Levi on 2027-01-08. Asked: “In light of this report, and of any work that’s done, may the parchment be used?” Decision: “Set the parchment aside”.",
  ]
}

test "a parchment stays set aside, with nothing asked or proposed, until that's withdrawn" {
  var inspection = example.inspection()
  decide(edit inspection, 4, :set_aside)
  report = report_on(inspection)
  expect report.text().starts_with("This parchment was set aside by Rabbi Levi on 2027-01-08.\n")
  expect report.questions == [] and report.steps == [] and report.caution is none
  expect report.text().contains(warning) and not report.text().contains("QUESTIONS")
  expect report.faults.size == 6 and report.extent == "The corrections would reach 248 letters."
  expect report.faults[4].contains("would reach 15 letters and no protected name. The parchment is")

  inspection.amend(4, :other, "", none)
  expect report_on(inspection).set_aside is not none and says(inspection, "lapsed") == [false]
  inspection.remove(4)
  expect report_on(inspection).set_aside is not none and totals(inspection).3 == 18
  expect says(inspection, "Fault 4, which was removed") == [true]

  inspection.withdraw(0)
  expect totals(inspection) == (1, 15, 2, 18) and report_on(inspection).set_aside is none
  expect asked(inspection) == [(2, :held_scraping), (3, :unruled)]
  expect queries(inspection).last() == Query.fitness
}
