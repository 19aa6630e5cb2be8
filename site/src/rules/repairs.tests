// Which faults a repair covers.
import ./approval { last_question }
import ./example
import ./faults { Kind, Remedy }
import ./helpers {
  add_ruled, answered_example, asked, decide, inspect, letters_at, record_of, repaired, report_on,
  span, steps, totals, try_repair,
}

test "a rewriting repairs the faults that start within it, and none that's recorded later" {
  var inspection = example.inspection()
  for number in [2, 3, 4, 6] { expect not try_repair(edit inspection, number) }
  expect try_repair(edit inspection, 5)
  expect repaired(inspection) == [5, 6] and totals(inspection) == (1, 0, 247, 248)
  expect report_on(inspection).caution is none

  expect inspection.add_fault(letters_at(22, 3), :faded) == 7
  expect steps(inspection) == [1, 7] and totals(inspection) == (2, 0, 246, 248)
  inspection.remove(6)
  expect record_of(inspection) == [
    "Fault 5 (misshapen letter, line 21, letter 25): repaired by Ezra on 2027-01-08. Remedy: “Rewrite, in order”. This also repaired: Fault 6, which was removed.",
  ]
}

test "a rewriting repairs a fault whatever its ruling, but not one that starts before it" {
  var inspection = inspect("abcdef")
  add_ruled(edit inspection, span(1, 4), :add_ink)
  add_ruled(edit inspection, span(2, 3), none)
  add_ruled(edit inspection, span(2, 3), :rewrite)
  add_ruled(edit inspection, span(5, 6), :leave)
  expect try_repair(edit inspection, 3) and repaired(inspection) == [2, 3, 4]
  expect steps(inspection) == [1] and asked(inspection) == []
  expect report_on(inspection).conclusion.starts_with("Every fault is repaired or has a ruling")
}

test "a rewriting repairs every kind with every ruling, except a hole that has none or is left" {
  (kind, ruling) = (each(Kind.all), each([none] + Remedy.all.map(it => some(it))))
  var inspection = inspect("abcdef")
  add_ruled(edit inspection, span(0, 1), :rewrite)
  inspection.add_fault(span(3, 4), kind)
  if each(true, false) {
    inspection.amend(2, kind, "", ruling)
  } else if ruling is some(remedy) {
    decide(edit inspection, 2, :remedy(remedy))
  }

  expect try_repair(edit inspection, 1)
  stays = kind == :hole and ruling is none | some(:leave)
  expect inspection.is_repaired(2) == not stays
  expect asked(inspection) == if stays and ruling is none { [(2, :unruled)] } else { [] }
}

test "a touch-up repairs only its own fault, which a later rewriting repairs too" {
  var inspection = inspect("abcdef")
  for _ in 0..2 { add_ruled(edit inspection, span(2, 4), :scrape) }
  expect try_repair(edit inspection, 1) and repaired(inspection) == [1]
  add_ruled(edit inspection, span(0, 1), :rewrite)
  expect try_repair(edit inspection, 3)
  inspection.withdraw(0)
  expect repaired(inspection) == [3, 1, 2]
}

test "repaired faults stay so whatever is ruled, and the report still doesn't approve" {
  var inspection = answered_example()
  for number in [1, 3, 4, 5] { expect try_repair(edit inspection, number) }
  inspection.rulings[:cracked] = each(:add_ink, :rewrite)
  report = report_on(inspection)
  expect totals(inspection) == (0, 0, 0, 0) and report.entries.size == 7
  expect report.questions.map(it => it.said) == [last_question] and report.faults.size == 6
  expect report.conclusion
    == "Every recorded fault is repaired, or left as it is. There may be others."

  inspection.withdraw(6)
  expect steps(inspection) == [5] and totals(inspection) == (0, 15, 0, 15)
  expect report_on(inspection).caution is not none
  expect report_on(inspection).faults[5].contains("The rewriting for fault 5 takes this in")
}
