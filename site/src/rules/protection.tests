import ./helpers { inspect, span }
import ./passage { Passage }

test "deciding on a word loses nothing, but unmarking one does, even if it's then undecided" {
  undecided = inspect("אב אל")
  var marked = copy undecided, ordinary = copy undecided
  marked.protect(span(2, 4))
  ordinary.declare_ordinary(span(2, 4))
  expect lost_names(undecided, marked) == [] and lost_names(undecided, ordinary) == []
  expect lost_names(marked, each(undecided, ordinary)) == [span(2, 4)]
}

test "a name that's misspelled is lost, and one that has only moved isn't" {
  was = inspect("יהוה אלהינו אחד")
  var now = copy was
  now.revise(Passage.read("שמע יהוה אלהנו אחד"))
  expect lost_names(was, now) == [span(4, 10)]
}
