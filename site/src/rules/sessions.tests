// Generated inspections, made as an examiner would make them.
import ./entries { Answer, Repair }
import ./faults { Kind, Remedy }
import ./helpers { enter_answer, enter_repair, inspect, report_on, signed, span }
import ./inspection { Inspection }
import ./passage { Passage }

// These have names, halves of names, and letters that change when they're normalized.
pub table Word | typed: Str {
  plain        | "אשר"
  pointed      | "שְׁמַ֖ע"
  composed     | "\u{fb2a}ם"
  name         | "יהוה"
  long_name    | "אלהינו"
  first_half   | "אד"
  second_half  | "ני"
  ligature     | "\u{fb4f}"
  english      | "Lord"
  accented     | "ﬁé"
  ancient      | "\u{10900}\u{10901}"
}

pub table Break | typed: Str {
  space         | " "
  line          | "\n"
  lost          | ""
  hyphen        | "־"
  verse         | "׃ 12\r\n"
}

pub type Words = List<(Word, Break)> where 1 <= it.size <= 8

// A number picks a letter, a word or a fault, from however many there are.
pub type Act =
  | record(at: u8, length: u8, kind: Kind, ruling: Remedy?, is_for_kind: Bool)
  | remove(u8)
  | protect(u8)
  | declare_ordinary(u8)
  | respace(at: u8, gap: Break)
  | prepend(Word)
  | move(number: u8, at: u8, length: u8)

pub type Acts = List<Act> where it.size <= 12

pub fn play(words: Words, acts: Acts, note: Str = "") -> Inspection {
  var inspection = inspect(words.map(((word, gap)) => "{word.typed}{gap.typed}").join(""))
  for act in acts { take_act(edit inspection, act, note) }

  inspection
}

fn take_act(edit inspection: Inspection, act: Act, note: Str) {
  (passage, size) = (copy inspection.passage, inspection.passage.size())
  match act {
    :record(at, length, kind, ruling, is_for_kind) => {
      start = Int(at) % size
      number = inspection.add_fault(span(start, min(start + 1 + length % 3, size)), kind, note)
      if is_for_kind and ruling is some(remedy) {
        inspection.rulings[kind] = remedy
      } else {
        inspection.amend(number, kind, note, ruling)
      }
    }
    :remove(number) => inspection.remove(number % 4)
    :protect(at) => inspection.protect(passage.word_at(Int(at) % size))
    :declare_ordinary(at) => inspection.declare_ordinary(passage.word_at(Int(at) % size))
    :respace(at, gap) => inspection.revise(respaced(passage, at, gap))
    :prepend(word) => inspection.revise(Passage.read("{word.typed} {passage.text()}"))
    :move(number, at, length) => {
      start = Int(at) % size
      inspection.move(1 + number % 3, span(start, min(start + 1 + length % 3, size)))
    }
  }
}

// What comes after the first report. A number picks a question, a decision or a step.
pub type Sequel = answer(question: u8, decision: u8) | mark_done(u8) | act(Act)
pub type Sequels = List<Sequel> where it.size <= 8

// Everyone is called "a rabbi", which adds no word to a report's vocabulary.
pub fn follow_up(take inspection: Inspection, sequels: [Sequel], words: Str = "") -> Inspection {
  var now = inspection
  by = signed("a rabbi")
  for sequel in sequels {
    report = report_on(now)
    match sequel {
      :answer(question, choice) => {
        query = pick(report.questions.filter_map(it => it.query), question) else continue
        decision = pick(query.decisions(), choice) else panic("there's always a decision")
        expect enter_answer(edit now, Answer { query, decision, by, words })
      }
      :mark_done(step) => {
        job = pick(report.steps.filter_map(it => it.job), step) else continue
        expect enter_repair(edit now, Repair { job, by })
      }
      :act(act) => take_act(edit now, act, "")
    }
  }

  now
}

fn pick<T: Copy>(items: [T], number: u8) -> T? {
  if items.is_empty() { none } else { items[Int(number) % items.size] }
}

// The same letters, with this gap between two of them.
pub fn respaced(passage: Passage, at: u8, gap: Break) -> Passage {
  cut = 1 + Int(at) % (passage.size() - 1)
  (head, tail) = (passage.spell(span(0, cut)), passage.spell(span(cut, passage.size())))
  Passage.read("{head}{gap.typed}{tail}")
}
