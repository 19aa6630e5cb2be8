import ./helpers { inspect, span }

test "a fault's own ruling comes before the one on its kind, and there's none to begin with" {
  var inspection = inspect("abc")
  number = inspection.add_fault(span(1, 2), :cracked)
  expect inspection.ruling_for(inspection.faults[0]) is none
  inspection.rulings[:cracked] = :add_ink
  expect inspection.ruling_for(inspection.faults[0]) == Remedy.add_ink
  inspection.amend(number, :cracked, "Right through", :rewrite)
  expect inspection.ruling_for(inspection.faults[0]) == Remedy.rewrite
}

test "a removed fault's number isn't used again" {
  var inspection = inspect("abc")
  inspection.add_fault(span(0, 1), :faded)
  inspection.remove(inspection.add_fault(span(1, 2), :faded))
  inspection.add_fault(span(2, 3), :faded)
  expect inspection.faults.map(fault => fault.number) == [1, 3]
}

test "removing a fault leaves the others, even one of the same kind on the same letter" {
  var inspection = inspect("abc")
  for at in [2, 0, 0, 1] { inspection.add_fault(span(at, at + 1), :faded) }
  inspection.remove(2)
  inspection.remove(9)
  expect inspection.faults.map(it => (it.number, it.span.start)) == [(1, 2), (3, 0), (4, 1)]
}
