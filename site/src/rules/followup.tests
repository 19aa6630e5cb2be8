import ./example
import ./helpers { letters_at, queries, report_on, signed, try_repair, with_hole }

test "an answer is refused if its fault has changed since the question was read" {
  var inspection = with_hole(0)
  given = Answer { query: queries(inspection)[0], decision: :remedy(:scrape), by: signed("Levi") }
  match each(0..5) {
    0 => inspection.amend(1, :other, "", none)
    1 => inspection.amend(1, :hole, "", :leave)
    2 => inspection.declare_ordinary(letters_at(21, 8, count: 4))
    3 => inspection.move(1, letters_at(15, 29))
    else => inspection.remove(1)
  }

  expect not answer(edit inspection, given) and inspection.entries == []
}

test "a step can't be marked done while its fault has an open question" {
  var questioned = with_hole(1), settled = with_hole(2)
  job = report_on(settled).jobs[0] else panic("fault 1's step can be marked")
  expect not try_repair(edit questioned, 1) and try_repair(edit settled, 1)
  expect not mark_done(edit questioned, Repair { job, by: signed("Ezra") })
}

test "a repair is refused if its fault has been moved since the step was read" {
  var inspection = example.inspection()
  job = report_on(inspection).jobs[0] else panic("fault 1's step can be marked")
  inspection.move(1, letters_at(3, 14))
  expect not mark_done(edit inspection, Repair { job, by: signed("Ezra") })
}

test "a repair is refused if one of its faults has changed since the step was read" {
  var inspection = example.inspection()
  job = report_on(inspection).jobs[1] else panic("fault 5's step can be marked")
  match each(0..3) {
    0 => inspection.amend(5, :other, "", :rewrite)
    1 => inspection.amend(6, :cracked, "", none)
    else => inspection.move(6, letters_at(22, 1))
  }

  expect not mark_done(edit inspection, Repair { job, by: signed("Ezra") })
}
