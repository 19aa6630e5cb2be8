// A plain model of answers and repairs, which goes letter by letter and shares no code with the
// plan.
import ./faults { Kind, Remedy }
import ./helpers { inspect, report_on, span, try_answer, try_repair }
import ./inspection { Inspection }
import ./locating { describe }
import ./passage { Place }
import ./plan { Plan, Status }
import ./sessions { Break, respaced }

const size = 6
const kinds: List<Kind> = [:hole, :missing]

type Position = Int where 0 <= it < size
type Number = Int where 1 <= it <= 3
type Choice = Int where 0 <= it <= 1

type Deed =
  | record(start: Position, is_long: Bool)
  | amend(number: Number, kind: Choice, ruling: Remedy?)
  | move(number: Number, start: Position, is_long: Bool)
  | remove(Number)
  | rule(kind: Choice, remedy: Remedy)
  | toggle_protection(Position)
  | respace(at: u8, gap: Break)
  | answer(number: Number, remedy: Remedy)
  | set_aside(Number)
  | mark_done(Number)
  | withdraw(Choice)

type Deeds = List<Deed> where it.size <= 30

data Flaw { number: Int, start: Int, end: Int, kind: Kind = :hole, ruling: Remedy? = none }
data Reply { asked: Flaw, around: List<Bool>, remedy: Remedy, was_beside: Bool }
type Note = reply(Reply) | aside(Flaw) | mended(flaws: List<Flaw>, step: Flaw, end: Int)

data Model {
  sacred: Set<Int> = Set(),
  rulings: Map<Kind, Remedy> = Map(),
  flaws: List<Flaw> = [],
  notes: List<Note> = [],
}

fn Model.around(self, flaw: Flaw) -> List<Bool> {
  List.filled_by(flaw.end - flaw.start + 2, at => @sacred.has(flaw.start - 1 + at))
}

fn Model.applies(self, reply: Reply, flaw: Flaw) -> Bool {
  Flaw { ..reply.asked, ruling: flaw.ruling } == flaw and reply.around == @around(flaw)
}

fn Model.reply(self, flaw: Flaw) -> Reply? {
  var last: Reply? = none
  for note in @notes {
    :reply(it) = note else continue
    if @applies(it, flaw) { last = it }
  }

  last
}

fn Model.remedy(self, flaw: Flaw) -> Remedy? {
  if @reply(flaw) is some(it) { return it.remedy }
  if flaw.ruling is none { @rulings.get(flaw.kind) } else { flaw.ruling }
}

fn Model.has_name(self, start: Int, end: Int) -> Bool { @sacred.any(at => start <= at < end) }

fn Model.is_set_aside(self) -> Bool { @notes.any(it => it is :aside(_)) }

fn is_among(flaw: Flaw, flaws: [Flaw]) -> Bool { flaws.any(it => it.number == flaw.number) }

fn Model.status(self, flaw: Flaw) -> Status {
  if @notes.any(it => it is :mended(flaws, _, _) and is_among(flaw, flaws)) { return :repaired }

  remedy = @remedy(flaw) else return :unruled
  if remedy == :leave { return :left }
  if @is_set_aside() { return :set_aside }
  end = if remedy == :rewrite { size } else { flaw.end }
  if remedy != :add_ink and @has_name(flaw.start, end) { :held } else { :proposed }
}

fn Model.is_step(self, flaw: Flaw) -> Bool {
  first = @flaws
    .filter(it => @status(it) == :proposed and @remedy(it) == Remedy.rewrite)
    .min_by(it => (it.start, it.number))
  @status(flaw) == :proposed and (first is not some(it) or it == flaw or flaw.start < it.start)
}

fn Model.is_beside(self, flaw: Flaw) -> Bool {
  @is_step(flaw)
    and @remedy(flaw) != Remedy.add_ink
    and (@sacred.has(flaw.start - 1) or @sacred.has(flaw.end))
}

fn Model.goes_against_rabbi(self, flaw: Flaw) -> Bool {
  var last: Remedy? = none
  for note in @notes {
    if note is :reply(it) and it.asked.number == flaw.number { last = it.remedy }
  }

  @reply(flaw) is none and last is not none and last != @remedy(flaw) and @status(flaw) != :repaired
}

fn Model.is_asked(self, flaw: Flaw) -> Bool {
  not @is_set_aside() and (@has_own_question(flaw) or @goes_against_rabbi(flaw))
}

fn Model.has_own_question(self, flaw: Flaw) -> Bool {
  if @status(flaw) is :held | :unruled { return true }
  if @is_beside(flaw) { return not (@reply(flaw)?.was_beside else false) }
  if @status(flaw) != :proposed or flaw.ruling is not none or @reply(flaw) is not none {
    return false
  }

  is_added = flaw.kind == :missing and @remedy(flaw) == Remedy.add_ink and flaw.end < size
  @has_name(flaw.start, flaw.end) or (is_added and @is_step(flaw))
}

fn Model.flaw(self, number: Int) -> Flaw? { @flaws.first_where(it => it.number == number) }

fn Model.can_move(self, flaw: Flaw, start: Int, end: Int) -> Bool {
  if (flaw.start, flaw.end) == (start, end) { return true }
  for note in @notes {
    :mended(flaws, step, step_end) = note else continue
    is_inside = @flaw(step.number) is not none and step.start <= start and end <= step_end
    if is_among(flaw, flaws) and not is_inside { return false }
  }

  true
}

fn do_deed(edit inspection: Inspection, edit model: Model, deed: Deed) {
  match deed {
    :record(start, is_long) => {
      end = min(start + if is_long { 2 } else { 1 }, size)
      model.flaws.push(Flaw { number: inspection.add_fault(span(start, end), :hole), start, end })
    }
    :amend(number, kind, ruling) => {
      inspection.amend(number, kinds[kind], "", ruling)
      for edit flaw in model.flaws {
        if flaw.number == number { (flaw.kind, flaw.ruling) = (kinds[kind], ruling) }
      }
    }
    :move(number, start, is_long) => {
      end = min(start + if is_long { 2 } else { 1 }, size)
      can_move = model.can_move(model.flaw(number) else return, start, end)
      expect inspection.move(number, span(start, end)) == can_move
      for edit flaw in model.flaws {
        if can_move and flaw.number == number { (flaw.start, flaw.end) = (start, end) }
      }
    }
    :remove(number) => {
      inspection.remove(number)
      model.flaws.retain(it => it.number != number)
    }
    :rule(kind, remedy) => {
      inspection.rulings[kinds[kind]] = remedy
      model.rulings[kinds[kind]] = remedy
    }
    :toggle_protection(at) => if model.sacred.has(at) {
      inspection.declare_ordinary(span(at, at + 1))
      _ = model.sacred.swap_remove(at)
    } else {
      inspection.protect(span(at, at + 1))
      model.sacred.add(at)
    }
    :respace(at, gap) => inspection.revise(respaced(inspection.passage, at, gap))
    :answer(number, remedy) => {
      flaw = model.flaw(number) else return
      expect try_answer(edit inspection, number, :remedy(remedy)) == model.is_asked(flaw)
      (around, was_beside) = (model.around(flaw), model.is_beside(flaw))
      if model.is_asked(flaw) {
        model.notes.push(:reply(Reply { asked: flaw, around, remedy, was_beside }))
      }
    }
    :set_aside(number) => if try_answer(edit inspection, number, :set_aside) {
      model.notes.push(:aside(model.flaw(number) else panic("the model has no such fault")))
    }
    :mark_done(number) => {
      flaw = model.flaw(number) else return
      is_ready = model.is_step(flaw) and not model.is_asked(flaw)
      expect try_repair(edit inspection, number) == is_ready
      is_rewritten = model.remedy(flaw) == Remedy.rewrite
      mended = model.flaws.filter(it => {
        stays = it.kind == :hole and (model.remedy(it) else Remedy.leave) == :leave
        it == flaw or (is_rewritten and it.start >= flaw.start and not stays)
      })

      end = if is_rewritten { size } else { flaw.end }
      if is_ready { model.notes.push(:mended(mended, flaw, end)) }
    }
    :withdraw(from_end) => if from_end < model.notes.size {
      inspection.withdraw(model.notes.size - 1 - from_end)
      _ = model.notes.remove(model.notes.size - 1 - from_end)
    }
  }
}

// An entry gives each of its faults as it was when that was entered, and adds just what differs
// now.
fn expect_account(said: Str, note: Note, model: Model, places: [Place]) {
  flaws: List<Flaw> = match note {
    :reply(it) => [it.asked]
    :aside(it) => [it]
    :mended(all, _, _) => all
  }

  for was in flaws {
    name = "Fault {was.number}"
    now = model.flaw(was.number) else {
      expect said.contains("{name}, which was removed") and not said.contains("{name} is now")
      continue
    }

    expect said.contains(
      "{name} ({was.kind.label.lower_ascii()}, {describe(places, span(was.start, was.end))})"
    )
    added = said.cut_text("{name} is now ").1.map(it => "{it.cut('.').0}") else ""
    (is_moved, is_changed) = ((was.start, was.end) != (now.start, now.end), was.kind != now.kind)
    expect added.starts_with("at {describe(places, span(now.start, now.end))}") == is_moved
    expect added.ends_with(now.kind.label.lower_ascii()) == is_changed
    expect added.is_empty() == not (is_moved or is_changed)
  }
}

test "answers and repairs do what a plain model does" (
  name: Position,
  starts: (Position, Position),
  remedies: (Remedy, Remedy),
  deeds: Deeds,
) {
  // Few lists of deeds would get as far as an answer by themselves.
  opening: List<Deed> = [
    :toggle_protection(name),
    :record(starts.0, false),
    :record(starts.1, true),
    :answer(1, remedies.0),
    :answer(2, remedies.1),
  ]

  var inspection = inspect("qrstuv"), model = Model {}
  for deed in opening + deeds {
    do_deed(edit inspection, edit model, deed)
    (plan, report) = (Plan.of(inspection), report_on(inspection))
    expect plan.findings.size == model.flaws.size and report.entries.size == model.notes.size
    for finding in plan.findings {
      number = finding.fault.number
      flaw = model.flaw(number) else panic("the model has no such fault")
      expect finding.fault.span == span(flaw.start, flaw.end)
      expect finding.status == model.status(flaw) and finding.remedy == model.remedy(flaw)
      expect report.steps.any(it => it.said.starts_with("Fault {number}:")) == model.is_step(flaw)
      expect report.questions.any(it => it.said.starts_with("Fault {number} ("))
        == model.is_asked(flaw)

      is_asked_again = model.is_asked(flaw) and not model.has_own_question(flaw)
      expect report.questions.count(it => {
        it.said.starts_with("Fault {number} (") and it.said.ends_with("Which remedy applies now?")
      }) == if is_asked_again { 1 } else { 0 }
    }

    for index, note in model.notes {
      expect_account(report.entries[index].said, note, model, inspection.passage.places())
      :reply(reply) = note else continue
      flaw = model.flaw(reply.asked.number) else continue
      applies = model.applies(reply, flaw)
      has_later = Model { ..model, notes: model.notes[index + 1..] }.reply(flaw) is not none
      expect report.entries[index].said.contains("lapsed") == not applies
      expect report.entries[index].said.contains("overridden") == (applies and has_later)
    }
  }
}
