import ./helpers { add_ruled, inspect, span }
import ./passage { Passage }

// Twelve letters, of which NAME is the fourth to the seventh.
fn with_name() -> Inspection {
  var inspection = inspect("abc NAME\ndefgh")
  inspection.protect(span(3, 7))
  inspection
}

table symbol(work: Work) -> Str {
  :untouched => "."
  :held      => "h"
  :add_ink   => "i"
  :scrape    => "s"
  :rewrite   => "R"
}

fn picture(inspection: Inspection) -> Text { Plan.of(inspection).work.map(symbol).join("") }

fn picture_of_one(letters: Span, ruling: Remedy?) -> Text {
  var inspection = with_name()
  add_ruled(edit inspection, letters, ruling)
  picture(inspection)
}

test "rewriting is proposed from just after the last name, and held from its last letter" {
  expect picture_of_one(span(7, 8), :rewrite) == ".......RRRRR"
  expect picture_of_one(span(6, 7), :rewrite) == "......hhhhhh"
  expect picture_of_one(span(0, 1), :rewrite) == "hhhhhhhhhhhh"
}

test "ink may be added to a name, but not scraped from it" {
  expect picture_of_one(span(2, 4), :add_ink) == "..ii........"
  expect picture_of_one(span(2, 4), :scrape) == "..hh........"
  expect picture_of_one(span(1, 3), :scrape) == ".ss........."
}

expect picture_of_one(span(8, 9), each(none, some(Remedy.leave))) == "............"

test "a name that the examiner overlooked holds a rewriting too" {
  var inspection = inspect("שמע יהוה")
  add_ruled(edit inspection, span(0, 1), :rewrite)
  expect picture(inspection) == "hhhhhhh"
}

test "a protected name inside an undecided word holds a rewriting, and is listed once" {
  var inspection = inspect("אב גד יהוה")
  inspection.protect(span(4, 8))
  add_ruled(edit inspection, span(0, 1), :rewrite)
  inspection.revise(Passage.read("אב גדיהוה"))
  expect picture(inspection) == "hhhhhhhh" and Plan.of(inspection).findings[0].names == [span(2, 8)]
}

test "overlapping corrections count each letter once, and a rewriting covers those within it" {
  var inspection = with_name()
  add_ruled(edit inspection, span(10, 11), :rewrite)
  add_ruled(edit inspection, span(9, 10), :rewrite)
  add_ruled(edit inspection, span(8, 10), :add_ink)
  add_ruled(edit inspection, span(9, 10), :scrape)
  add_ruled(edit inspection, span(1, 2), :rewrite)
  add_ruled(edit inspection, span(9, 10), :rewrite)

  plan = Plan.of(inspection)
  expect picture(inspection) == ".hhhhhhhiRRR"
  expect plan.tally() == Tally { rewritten: 3, touched_up: 1, held: 7, affected: 11 }
  expect plan.steps().map(step => step.fault.number) == [3, 2]
}

type Position = Int where 0 <= it < 12
type Length = Int where 1 <= it <= 3

fn span_from(start: Position, length: Length) -> Span { span(start, min(start + length, 12)) }

test "the plan matches a scribe who goes through the faults one at a time" (
  names: List<(Position, Length)>,
  faults: List<(Position, Length, Remedy?)>,
) {
  var inspection = inspect("abcdefghijkl"), sacred = Set<Int>()
  for (start, length) in names[..min(names.size, 2)] {
    inspection.protect(span_from(start, length))
    for at in start..min(start + length, 12) { sacred.add(at) }
  }

  var expected = List.filled(12, Work.untouched)
  for (start, length, ruling) in faults[..min(faults.size, 8)] {
    add_ruled(edit inspection, span_from(start, length), ruling)
    (end, wanted) = match ruling {
      some(:rewrite) => (12, Work.rewrite)
      some(:scrape) => (min(start + length, 12), Work.scrape)
      some(:add_ink) => (min(start + length, 12), Work.add_ink)
      else => continue
    }

    var work = wanted
    for at in start..end {
      if sacred.has(at) and wanted != :add_ink { work = :held }
    }

    for at in start..end {
      if Int(work) > Int(expected[at]) { expected[at] = work }
    }
  }

  plan = Plan.of(inspection)
  expect plan.work == expected

  // The steps alone do all the work that's proposed.
  for at, work in expected {
    expect plan.steps().any(step => step.reaches(at)) == (work is :add_ink | :scrape | :rewrite)
  }
}
