import ./helpers { add_ruled, inspect, span }
import ./passage { Passage }
import ./plan { Plan }
import ./sessions { Acts, Words, play }

test "deciding on a word loses nothing, but unmarking one does, even if it's then undecided" {
  undecided = inspect("אב אל")
  var marked = copy undecided, ordinary = copy undecided
  marked.protect(span(2, 4))
  ordinary.declare_ordinary(span(2, 4))
  expect lost_names(undecided, marked) == [] and lost_names(undecided, ordinary) == []
  expect lost_names(marked, each(undecided, ordinary)) == [span(2, 4)]
}

test "a name that's misspelled is lost, and one that has only moved isn't" {
  was = inspect("יהוה אלהינו אחד")
  var now = copy was
  now.revise(Passage.read("שמע יהוה אלהנו אחד"))
  expect lost_names(was, now) == [span(4, 10)]
}

fn would_scrape(take inspection: Inspection, at: Size) -> Bool {
  add_ruled(edit inspection, span(at, at + 1), :scrape)
  Plan.of(inspection).findings.any(it => {
    it.fault.number == inspection.last_number and it.status == :proposed
  })
}

test "undoing a protection warns of just the letters that the form would newly propose scraping" (
  words: Words,
  acts: Acts,
  at: u8,
) {
  unmarked = play(words, acts)
  var marked = copy unmarked
  marked.protect_all([marked.passage.word_at(Int(at) % marked.passage.size())] + marked.undecided())

  exposed = exposed_parts(lost_names(marked, unmarked), marked, unmarked)
  for letter in 0..marked.passage.size() {
    is_freed = would_scrape(unmarked, letter) and not would_scrape(marked, letter)
    expect exposed.any(part => part.has(letter)) == is_freed
  }
}

test "a name that has moved is looked for at its new place, and one that's misspelled is exposed" {
  var was = inspect("יהוה אחד אלהינו")
  was.protect_all(was.undecided())
  now = inspect("שמע יהוה אחד אלהנו")
  expect lost_names(was, now) == [span(0, 4), span(7, 13)]
  expect exposed_parts(lost_names(was, now), was, now) == [span(7, 13)]
}
