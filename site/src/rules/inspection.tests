import ./helpers { inspect, span }
import ./mezuzah

test "twelve words of the mezuzah look like names, and none is protected for the examiner" {
  inspection = inspect(mezuzah.text)
  expect inspection.undecided().map(word => inspection.passage.spell(word)).join(" ")
    == "יהוה אלהינו יהוה יהוה אלהיך אל יהוה אלהיכם אלהים יהוה יהוה יהוה"
  expect inspection.protected.is_empty()
}

test "a word that looks like a name counts as one until it's declared ordinary" {
  var inspection = inspect("אל שמע יהוה")
  expect inspection.names() == [span(0, 2), span(5, 9)]
  inspection.declare_ordinary(span(0, 2))
  inspection.protect(span(5, 9))
  expect inspection.names() == [span(5, 9)] and inspection.undecided().is_empty()
}

test "any word can be protected, and protecting it twice makes one name" {
  var inspection = inspect("אל שמע")
  inspection.protect(span(2, 5))
  inspection.protect(span(2, 5))
  expect inspection.names() == [span(0, 2), span(2, 5)]
  inspection.declare_ordinary(span(2, 5))
  expect inspection.names() == [span(0, 2)] and inspection.ordinary.is_empty()
}

test "a fault's own ruling comes before the one on its kind, and there's none to begin with" {
  var inspection = inspect("abc")
  number = inspection.record(span(1, 2), :cracked)
  expect inspection.ruling_for(inspection.faults[0]) is none
  inspection.rulings[:cracked] = :add_ink
  expect inspection.ruling_for(inspection.faults[0]) == Remedy.add_ink
  inspection.amend(number, :cracked, "Right through", :rewrite)
  expect inspection.ruling_for(inspection.faults[0]) == Remedy.rewrite
}

test "a removed fault's number isn't used again" {
  var inspection = inspect("abc")
  inspection.record(span(0, 1), :faded)
  inspection.remove(inspection.record(span(1, 2), :faded))
  inspection.record(span(2, 3), :faded)
  expect inspection.faults.map(fault => fault.number) == [1, 3]
}

test "an inspection reads back from JSON, unless a fault is outside its text" {
  var inspection = inspect("ab\ncd")
  inspection.record(span(3, 4), :hole, "Small")
  inspection.rulings[:hole] = :leave
  saved = json.encode(inspection)
  expect json.try_decode<Inspection>(saved) == inspection
  expect json.try_decode<Inspection>(saved.replace("cd", "c")) is none
}
