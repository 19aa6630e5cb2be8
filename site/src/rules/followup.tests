import ./example
import ./helpers {
  enter_answer, enter_repair, letters_at, queries, report_on, signed, try_repair, with_hole,
}
import ./mezuzah
import ./passage { Passage }

test "an answer is refused if its fault has changed since the question was read" {
  var inspection = with_hole(0)
  given = Answer { query: queries(inspection)[0], decision: :remedy(:scrape), by: signed("Levi") }
  match each(0..5) {
    0 => inspection.amend(1, :other, "", none)
    1 => inspection.amend(1, :hole, "", :leave)
    2 => inspection.declare_ordinary(letters_at(21, 8, count: 4))
    3 => inspection.move(1, letters_at(15, 29))
    else => inspection.remove(1)
  }

  expect not enter_answer(edit inspection, given) and inspection.entries == []
}

test "a step can't be marked done while its fault has an open question" {
  var questioned = with_hole(1), settled = with_hole(2)
  job = report_on(settled).steps[0].job else panic("fault 1's step can be marked")
  expect not try_repair(edit questioned, 1) and try_repair(edit settled, 1)
  expect not enter_repair(edit questioned, Repair { job, by: signed("Ezra") })
}

test "a repair is refused if its fault has been moved since the step was read" {
  var inspection = example.inspection()
  job = report_on(inspection).steps[0].job else panic("fault 1's step can be marked")
  inspection.move(1, letters_at(3, 14))
  expect not enter_repair(edit inspection, Repair { job, by: signed("Ezra") })
}

test "a repair is refused if one of its faults has changed since the step was read" {
  var inspection = example.inspection()
  job = report_on(inspection).steps[1].job else panic("fault 5's step can be marked")
  match each(0..3) {
    0 => inspection.amend(5, :other, "", :rewrite)
    1 => inspection.amend(6, :cracked, "", none)
    else => inspection.move(6, letters_at(22, 1))
  }

  expect not enter_repair(edit inspection, Repair { job, by: signed("Ezra") })
}

test "an entry is refused if its fault is on other letters than were shown, though on the same site" {
  var shown = example.inspection(), now = example.inspection()
  for number in [1, 3] {
    shown.move(number, letters_at(3, 14))
    now.move(number, letters_at(3, 15))
  }

  given = Answer { query: queries(shown)[0], decision: :remedy(:leave), by: signed("Levi") }
  job = report_on(shown).steps[0].job else panic("fault 1's step can be marked")
  repair = Repair { job, by: signed("Ezra") }
  expect not answer(edit now, given, shown) and not mark_done(edit now, repair, shown)

  // The query and the job alone can't tell.
  expect enter_answer(edit now, given) and enter_repair(edit now, repair)
}

test "an entry is taken though the text has changed elsewhere since it was shown" {
  shown = example.inspection()
  var now = copy shown
  now.revise(Passage.read(each("אב {mezuzah.text}", mezuzah.text.replace(" ", "\n"))))
  given = Answer { query: queries(shown)[1], decision: :remedy(:leave), by: signed("Levi") }
  job = report_on(shown).steps[1].job else panic("fault 5's step can be marked")
  expect answer(edit now, given, shown)
    and mark_done(edit now, Repair { job, by: signed("Ezra") }, shown)
}
