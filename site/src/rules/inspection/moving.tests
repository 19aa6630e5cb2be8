import ../example
import ../helpers {
  add_ruled, asked, decide, inspect, letters_at, repaired, report_on, says, span, steps, try_repair,
}

test "a moved fault keeps all but its letters, and nothing else changes" {
  var inspection = inspect("אב יהוה\nגד")
  inspection.protect(span(2, 6))
  for at in [0, 5] { inspection.add_fault(span(at, at + 1), :faded) }
  inspection.amend(1, :hole, "Small", :leave)
  was = copy inspection
  inspection.move(1, span(5, 7))
  expect inspection.faults.map(it => (it.number, it.span, it.kind, it.note, it.ruling))
    == [(1, span(5, 7), :hole, "Small", :leave), (2, span(5, 6), :faded, "", none)]
  expect inspection.passage == was.passage and inspection.names() == [span(2, 6)]
  expect inspection.add_fault(span(0, 1), :faded) == 3
}

test "moving a fault to where it is, or one that isn't there, changes nothing" {
  var inspection = inspect("abc")
  inspection.add_fault(span(0, 2), :faded)
  was = copy inspection
  inspection.move(1, span(0, 2))
  inspection.move(2, span(2, 3))
  expect inspection == was
}

test "a remedy lapses while its fault is on other letters, even ones that are protected alike" {
  var inspection = example.inspection()
  decide(edit inspection, 3, :remedy(:scrape))
  inspection.move(3, each(letters_at(11, 6), letters_at(11, 5, count: 2), letters_at(2, 5)))
  expect steps(inspection) == [1, 5] and asked(inspection).has((3, :unruled))
  expect says(inspection, "has lapsed, since the fault has been moved.") == [true]

  decide(edit inspection, 3, :remedy(:add_ink))
  inspection.amend(3, :hole, "A new note", none)
  inspection.move(3, letters_at(11, 5))
  expect report_on(inspection).steps[1].said
    == "Fault 3: Scrape at line 11, letter 5. Letter 5 is the shin in “בשדך”."
  expect says(inspection, "lapsed") == [false, true]
}

test "a remedy keeps to its letters through a change of wording, and not to their position" {
  var inspection = inspect("ab cd ef")
  inspection.add_fault(span(2, 3), :hole)
  decide(edit inspection, 1, :remedy(:scrape))
  inspection.move(1, span(5, 6))
  decide(edit inspection, 1, :remedy(:add_ink))
  inspection.revise(Passage.read("xy ab cd ef"))
  expect says(inspection, "lapsed") == [true, false]
  inspection.move(1, span(2, 3))
  expect says(inspection, "lapsed") == [true, true]
  inspection.move(1, span(4, 5))
  expect says(inspection, "lapsed") == [false, true]

  // The word that the second answer was about is replaced.
  inspection.revise(Passage.read("xy ab cd gh"))
  inspection.move(1, span(7, 8))
  expect says(inspection, "lapsed") == [true, true]
}

test "a parchment stays set aside when the fault is moved" {
  var inspection = example.inspection()
  decide(edit inspection, 4, :set_aside)
  inspection.move(4, letters_at(22, 1))
  expect report_on(inspection).set_aside is not none and says(inspection, "lapsed") == [false]
}

test "a repaired fault moves within the rewriting, and no further until that's withdrawn" {
  var inspection = example.inspection()
  expect try_repair(edit inspection, 5)
  was = copy inspection
  expect not inspection.move(each(5, 6), letters_at(21, 24, count: 3)) and inspection == was

  // It's where the rewriting began that counts, and not where its fault is now.
  expect inspection.move(5, letters_at(22, 6)) and inspection.move(6, letters_at(21, 25))
  expect inspection.move(5, letters_at(21, 26)) and repaired(inspection) == [6, 5]

  inspection.withdraw(0)
  expect inspection.move(5, letters_at(21, 24)) and steps(inspection) == [1, 5]
}

test "a fault that was touched up moves only within the letters that it then had" {
  var inspection = inspect("ab cd ef")
  add_ruled(edit inspection, span(0, 1), :add_ink)
  expect inspection.move(1, span(2, 4)) and try_repair(edit inspection, 1)
  expect not inspection.move(1, each(span(0, 1), span(1, 3), span(3, 5)))
  expect inspection.move(1, span(3, 4))
  inspection.revise(Passage.read("xy ab cd ef"))
  expect not inspection.move(1, span(2, 4)) and inspection.move(1, span(4, 6))
  expect repaired(inspection) == [1]
}

test "a fault stays where it is once the fault whose rewriting repaired it is removed" {
  var inspection = example.inspection()
  expect try_repair(edit inspection, 5)
  inspection.remove(5)
  expect not inspection.move(6, letters_at(22, 1))
  expect inspection.move(6, letters_at(22, 3, count: 2))
}

test "a fault isn't repaired by being moved onto letters that were rewritten" {
  var inspection = example.inspection()
  expect try_repair(edit inspection, 5) and inspection.move(1, letters_at(22, 3))
  expect repaired(inspection) == [5, 6] and steps(inspection) == [1]
}
