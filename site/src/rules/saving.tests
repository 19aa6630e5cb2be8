// What's saved reads back, and so does what each earlier version saved.
import json
import time
import ./entries { Standing }
import ./helpers { decide, inspect, record_of, repaired, says, span, try_repair, with_entries }
import ./inspection { Heading, Inspection }
import ./sessions { Acts, Sequels, Words, follow_up, play }

test "an inspection reads back from JSON, unless a fault is outside its text" {
  var inspection = inspect("ab\ncd")
  inspection.add_fault(span(3, 4), :hole, "Small")
  inspection.rulings[:hole] = :leave
  saved = json.encode(inspection)
  expect json.try_decode<Inspection>(saved) == inspection
  expect json.try_decode<Inspection>(saved.replace("cd", "c")) is none
}

test "any inspection reads back as it was saved" (
  words: Words,
  acts: Acts,
  heading: Heading,
  note: Text,
) {
  var inspection = play(words, acts, note)
  inspection.heading = heading
  expect json.try_decode<Inspection>(json.encode(inspection)) == inspection
}

test "a saved inspection is refused if any kind of mark on a word is outside its text" {
  (marks, end) = (each("protected", "ordinary", "pending"), each(2, 3))
  saved = `{"heading":{},"passage":"ab","MARKS":[{"start":0,"end":END}]}`
    .replace("MARKS", marks)
    .replace("END", "{end}")
  expect (json.try_decode<Inspection>(saved) is none) == (end == 3)
}

test "any record reads back the same" (words: Words, acts: Acts, sequels: Sequels, said: Text) {
  inspection = follow_up(play(words, acts), sequels, words: said)
  expect json.try_decode<Inspection>(json.encode(inspection)) == inspection
}

test "any date reads back the same" (date: time.Date) {
  expect json.try_decode<time.Date>(json.encode(date)) == date
}

test "the record is saved, and isn't carried over to another parchment" {
  inspection = with_entries()
  expect json.try_decode<Inspection>(json.encode(inspection)) == inspection
  expect inspection.without_faults().entries == []
}

test "a file is refused for a blank name, a remedy for fitness, or a repair of a fault to come" {
  (good, bad) = each(
    (`"Ezra"`, `" "`),
    (`"set_aside"`, `{"remedy":"leave"}`),
    (`"faults":[1]`, `"faults":[1,2]`),
  )
  saved = json.encode(with_entries())
  expect saved.contains(good) and json.try_decode<Inspection>(saved.replace(good, bad)) is none
}

// This has an answer, and a rewriting that also repairs another fault, all on faults that had
// moved.
const present_layout = [
  `{"heading":{"title":"","examiner":"","ruled_by":""},"rulings":[],"passage":"ab cd",`,
  `"protected":[],"ordinary":[],"pending":[],"faults":[`,
  `{"number":1,"span":{"start":2,"end":3},"kind":"faded","note":"","former":[{"start":0,"end":1}]},`,
  `{"number":2,"span":{"start":2,"end":4},"kind":"other","note":"","former":[{"start":0,"end":1}]}],`,
  `"last_number":2,"entries":[{"answer":{"query":{"fault":["unruled",`,
  `{"number":2,"kind":"other","protection":[false,false,false,false],"site":1}]},`,
  `"decision":{"remedy":"rewrite"},"by":{"name":"Rabbi Levi","date":"2027-01-08"},"words":""}},`,
  `{"repair":{"job":{"number":2,"remedy":"rewrite","faults":[1,2],"site":1,"mentions":[`,
  `{"number":1,"kind":"faded","site":1},{"number":2,"kind":"other","site":1}]},`,
  `"by":{"name":"Ezra","date":"2027-01-08"}}}]}`,
]

test "a record is written and read in the layout that users' files have" {
  var inspection = inspect("ab cd")
  inspection.move(inspection.add_fault(span(0, 1), :faded), span(2, 3))
  inspection.move(inspection.add_fault(span(0, 1), :other), span(2, 4))
  decide(edit inspection, 2, :remedy(:rewrite))
  expect try_repair(edit inspection, 2)
  expect json.encode(inspection) == present_layout.join("")
  expect json.decode<Inspection>(present_layout.join("")) == inspection
}

test "a file from before undecided words were remembered has its marks on the same letters" {
  saved = [
    `{"heading":{"title":"Kitchen","examiner":"R. Adler","ruled_by":"","date":"2027-01-08"},`,
    `"rulings":[["faded","add_ink"]],"passage":"אל יהוה\nאלהינו אחד",`,
    `"protected":[{"start":2,"end":6}],"ordinary":[{"start":0,"end":2}],"faults":[{"number":2,`,
    `"span":{"start":13,"end":15},"kind":"touching","note":"Faint","ruling":"scrape"}],`,
    `"last_number":2}`,
  ]
  inspection = json.decode<Inspection>(saved.join(""))
  expect inspection.names().map(name => inspection.passage.spell(name)) == ["יהוה", "אלהינו"]
  expect inspection.faults.map(fault => inspection.passage.spell(fault.span)) == ["חד"]
}

test "an inspection that was saved before there was a record opens with an empty one" {
  saved = `{"heading":{},"passage":"אב גד","faults":[{"number":1,"span":{"start":1,"end":2},"kind":"hole"}],"last_number":1}`
  opened = json.decode<Inspection>(saved)
  expect opened.faults.size == 1 and opened.entries == []
}

test "a record that was saved before faults could move is about the letters that they were on" {
  saved = json.encode(with_entries())
    .replace(`,"former":[]`, "")
    .replace(`,"site":0`, "")
    .replace(`,"mentions":[]`, "")
  expect not saved.contains("former") and not saved.contains("site")
  var opened = json.decode<Inspection>(saved)
  expect opened == with_entries() and not opened.move(1, span(0, 1))

  opened.withdraw(1)
  expect entries.governing(opened.entries, Standing.of(opened.faults[0], [])) is not none
  expect opened.move(1, span(0, 1))
  expect entries.governing(opened.entries, Standing.of(opened.faults[0], [])) is none
}

// This was saved when a repair kept no kinds, and the site of only its own step.
const older_repair = [
  `{"heading":{},"passage":"ab cd ef","last_number":2,"faults":[`,
  `{"number":1,"span":{"start":4,"end":5},"kind":"other","former":[{"start":1,"end":2}]},`,
  `{"number":2,"span":{"start":5,"end":6},"kind":"cracked","former":[{"start":3,"end":4}]}],`,
  `"entries":[{"repair":{"job":{"number":1,"remedy":"rewrite","faults":[1,2],"site":0},`,
  `"by":{"name":"Ezra","date":"2027-01-08"}}}]}`,
]

test "an older repair gives where its step began, and the present details for the rest" {
  expect record_of(json.decode<Inspection>(older_repair.join(""))) == [
    "Fault 1 (other fault, line 1, letter 2): repaired by Ezra on 2027-01-08. Remedy: “Rewrite, in order”. This also repaired: Fault 2 (cracked ink, line 1, letter 6). Fault 1 is now at line 1, letter 5.",
  ]
}

test "an older repair is still one after it's saved again, and goes on giving the present details" {
  saved_again = json.encode(json.decode<Inspection>(older_repair.join("")))
  expect saved_again.contains(
    `{"number":1,"remedy":"rewrite","faults":[1,2],"site":0,"mentions":[]}`
  )

  var inspection = json.decode<Inspection>(saved_again)
  inspection.amend(1, :faded, "", none)
  expect inspection.move(2, span(1, 2)) and not inspection.move(2, span(0, 1))
  expect record_of(inspection) == [
    "Fault 1 (faded ink, line 1, letter 2): repaired by Ezra on 2027-01-08. Remedy: “Rewrite, in order”. This also repaired: Fault 2 (cracked ink, line 1, letter 2). Fault 1 is now at line 1, letter 5.",
  ]
}

test "a hole that an entered repair covers stays repaired" {
  saved = older_repair.join("").replace(`"cracked"`, `"hole"`)
  expect repaired(json.decode<Inspection>(saved)) == [1, 2]
}

test "letters that an edited file puts outside the text count as lost" {
  saved = older_repair.join("").replace(`"start":1,"end":2`, `"start":6,"end":7`)
  expect says(json.decode<Inspection>(saved), "(other fault, on letters that were lost") == [true]
}
