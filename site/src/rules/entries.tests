import json
import ./helpers { inspect, signed, span }
import ./inspection { Inspection }

fn with_entries() -> Inspection {
  var inspection = inspect("אב גד")
  number = inspection.record(span(1, 2), :hole)
  query = Query.fault(:unruled, Standing { number, kind: :hole, protection: [false, false, false] })
  inspection.enter(:answer(Answer {
    query,
    decision: :remedy(:add_ink),
    by: signed("Rabbi Levi"),
    words: " כן\n",
  }))

  job = Job { number, remedy: :add_ink, faults: [number] }
  inspection.enter(:repair(Repair { job, by: signed("Ezra") }))
  inspection.enter(:answer(Answer {
    query: :fitness,
    decision: :set_aside,
    by: signed("Rabbi Katz"),
  }))

  inspection
}

test "the record is saved, and isn't carried over to another parchment" {
  inspection = with_entries()
  expect json.try_decode<Inspection>(json.encode(inspection)) == inspection
  expect inspection.without_faults().entries == []
}

test "an inspection that was saved before there was a record opens with an empty one" {
  saved = `{"heading":{},"passage":"אב גד","faults":[{"number":1,"span":{"start":1,"end":2},"kind":"hole"}],"last_number":1}`
  opened = json.decode<Inspection>(saved)
  expect opened.faults.size == 1 and opened.entries == []
}

test "a file is refused for a blank name, a remedy for fitness, or a repair of a fault to come" {
  (good, bad) = each(
    (`"Ezra"`, `" "`),
    (`"set_aside"`, `{"remedy":"leave"}`),
    (`"faults":[1]`, `"faults":[1,2]`),
  )
  saved = json.encode(with_entries())
  expect saved.contains(good) and json.try_decode<Inspection>(saved.replace(good, bad)) is none
}

test "withdrawing an entry deletes just that one, and removing a fault deletes none" {
  var inspection = with_entries()
  all = copy inspection.entries
  inspection.remove(1)
  inspection.withdraw(1)
  expect inspection.entries == [all[0], all[2]]
}

test "a record that was saved before faults could move is about the letters that they were on" {
  saved = json.encode(with_entries())
    .replace(`,"former":[]`, "")
    .replace(`,"site":0`, "")
    .replace(`,"mentions":[]`, "")
  expect not saved.contains("former") and not saved.contains("site")
  var opened = json.decode<Inspection>(saved)
  expect opened == with_entries() and not opened.move(1, span(0, 1))

  opened.withdraw(1)
  expect governing(opened.entries, Standing.of(opened.faults[0], [])) is not none
  expect opened.move(1, span(0, 1))
  expect governing(opened.entries, Standing.of(opened.faults[0], [])) is none
}
