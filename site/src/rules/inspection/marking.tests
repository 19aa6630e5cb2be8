import ../helpers { inspect, span }

test "a word that looks like a name counts as one until it's declared ordinary" {
  var inspection = inspect("אל שמע יהוה")
  expect inspection.names() == [span(0, 2), span(5, 9)]
  inspection.declare_ordinary(span(0, 2))
  inspection.protect(span(5, 9))
  expect inspection.names() == [span(5, 9)] and inspection.undecided().is_empty()
}

test "any word can be protected, and protecting it twice makes one name" {
  var inspection = inspect("אל שמע")
  inspection.protect(span(2, 5))
  inspection.protect(span(2, 5))
  expect inspection.names() == [span(0, 2), span(2, 5)]
  inspection.declare_ordinary(span(2, 5))
  expect inspection.names() == [span(0, 2)] and inspection.ordinary.is_empty()
}

test "two words that only look like a broken name can be ordinary while one is protected" {
  var inspection = inspect("כל\nאלהים")
  inspection.declare_ordinary(span(0, 7))
  inspection.protect(span(2, 7))
  expect inspection.names() == [span(2, 7)]
}

test "declaring half of a broken name ordinary leaves the name undecided" {
  var inspection = inspect("אב אלהינו")
  inspection.protect(span(2, 8))
  inspection.revise(Passage.read("אב אלה ינו"))
  inspection.declare_ordinary(span(5, 8))
  expect inspection.protected.is_empty() and inspection.undecided() == [span(2, 8)]
}

test "a look-alike inside another is asked about next, and both answers stand" {
  var inspection = inspect("אלהים")
  inspection.revise(Passage.read("אל הים"))
  for word in [span(0, 5), span(0, 2)] {
    expect inspection.undecided() == [word]
    inspection.declare_ordinary(word)
  }

  expect inspection.names().is_empty()
}
