import ./approval { unexpected_words }
import ./example
import ./helpers {
  decide, inspect, letters_at, record_of, report_on, says, span, steps, try_repair, with_entries,
  with_hole,
}
import ./passage { Passage }

test "the record gives an answer's place, what was asked, and the words as typed" {
  var inspection = example.inspection()
  expect not report_on(inspection).text().contains("ANSWERS AND REPAIRS")
  decide(edit inspection, 4, :remedy(:add_ink), words: " Square off\nthe corner ")
  inspection.revise(inspection.passage.with_word_down(letters_at(14, 33).start))
  expect steps(inspection) == [1, 4, 5]
  expect report_on(inspection)
    .text()
    .ends_with(
      "\n\nANSWERS AND REPAIRS\n- Fault 4 (misshapen letter, line 15, letter 9): answered by Rabbi Levi on 2027-01-08. Asked: “Misshapen letter. Rewriting in order would reach a protected name. Is there a remedy that erases no name, and if not, what should be done with the parchment?” Decision: “Touch up: add ink”. His words: “ Square off\nthe corner ”"
    )
}

test "the record gives the answer to a question that was asked again" {
  var inspection = example.inspection()
  decide(edit inspection, 3, :remedy(:rewrite))
  inspection.amend(3, :cracked, "", none)
  expect unexpected_words(report_on(inspection).questions[2].said.replace("Levi", "")) == []
  decide(edit inspection, 3, :remedy(:add_ink))
  expect record_of(inspection)[1]
    == "Fault 3 (cracked ink, line 11, letter 5): answered by Rabbi Levi on 2027-01-08. Asked: “Cracked ink. Its ruling differs from an earlier answer, which no longer applies. Which remedy applies now?” Decision: “Touch up: add ink”."
}

test "a fault's answers stay when it's removed, or lost to a change of wording" {
  var inspection = with_hole(2)
  if each(true, false) { inspection.remove(1) } else { inspection.revise(Passage.read("אב")) }
  expect says(inspection, "Fault 1, which was removed: answered by Rabbi Levi") == [true, true]
}

test "an entry's letters follow a change of wording, and it says so if they're lost" {
  var inspection = inspect("ab cd ef")
  inspection.add_fault(span(2, 3), :faded)
  inspection.add_fault(span(3, 4), :cracked)
  decide(edit inspection, 1, :remedy(:rewrite))
  expect try_repair(edit inspection, 1)
  for number in [1, 2] { expect inspection.move(number, span(5, 6)) }

  inspection.revise(Passage.read("xy ab cd ef"))
  expect says(inspection, "Fault 1 (faded ink, line 1, letter 5): ") == [true, true]
  expect says(inspection, "Fault 2 (cracked ink, line 1, letter 6).") == [false, true]

  inspection.revise(Passage.read("xy ab qr ef"))
  lost = "on letters that were lost when the text changed"
  expect says(inspection, "Fault 1 (faded ink, {lost}): ") == [true, true]
  expect says(inspection, "Fault 2 (cracked ink, {lost}).") == [false, true]
  expect says(inspection, "Fault 1 is now at line 1, letter 8.") == [true, true]
  expect record_of(inspection).flat_map(it => unexpected_words(it)) == ["levi", "ezra"]
}

test "withdrawing an entry deletes just that one, and removing a fault deletes none" {
  var inspection = with_entries()
  all = copy inspection.entries
  inspection.remove(1)
  inspection.withdraw(1)
  expect inspection.entries == [all[0], all[2]]
}
