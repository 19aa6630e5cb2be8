// The inspection that a first visit shows. Its faults and its rulings are made up.
import ./faults { Kind }
import ./inspection { Heading, Inspection }
import ./mezuzah
import ./passage { Passage, Place }
import ./span { Span }

pub fn inspection() -> Inspection {
  heading = Heading {
    title: "Example mezuzah",
    ruled_by: "Nobody. They’re made up for this example",
  }

  var example = Inspection(heading, Passage.read(mezuzah.text) catch _ { panic("it has letters") })

  // The look-alikes in lines 7 and 12 mean "to" and "other gods".
  places = example.passage.places()
  for word in example.undecided() {
    if places[word.start].line is 7 | 12 {
      example.declare_ordinary(word)
    } else {
      example.protect(word)
    }
  }

  example.rulings[:cracked] = :add_ink
  example.rulings[:faded] = :add_ink
  example.rulings[:touching] = :scrape
  example.rulings[:misshapen] = :rewrite

  add(edit example, 3, 13, 1, :cracked, "A hairline crack along the roof, on the fold.")
  add(edit example, 8, 27, 2, :touching, "The yod touches the kaf.")
  add(edit example, 11, 5, 1, :hole, "A pinhole between the heads of the shin.")
  add(edit example, 15, 4, 1, :misshapen, "The dalet is rounded, and reads as a resh.")
  add(edit example, 21, 25, 1, :misshapen, "The kaf has a heel, and reads as a bet.")
  add(edit example, 22, 3, 2, :faded, "The ink has turned brown.")
  example
}

fn add(edit example: Inspection, line: Int, letter: Int, count: Size, kind: Kind, note: Str) {
  start = example.passage.places().find(Place { line, letter }) else panic("no such letter")
  example.add_fault(Span { start, end: start + count }, kind, note)
}

test "each of the example's faults is on the letters that its note names" {
  example = inspection()
  expect example.faults.map(fault => example.passage.spell(fault.span))
    == ["ר", "יכ", "ש", "ד", "כ", "הא"]
  expect (example.protected.size, example.ordinary.size) == (10, 2)
}
