// Traces how far each correction would reach, and decides which of them the form may propose.
import ./entries { Answer, Signature, Standing, governs, is_standing }
import ./faults { Fault, Remedy }
import ./inspection { Inspection }
import ./span { Span, are_staggered, outermost }

// A correction is `held` when it would erase some of a name. It's reported, and never proposed.
// While the parchment is `set_aside`, so is every correction.
pub type Status = unruled | left | proposed | held | set_aside | repaired

// What follows from one fault.
pub data Finding {
  fault: Fault,
  standing: Standing,
  // The rabbi's answer that governs it.
  answer: Answer?,
  remedy: Remedy?,
  reach: Span?,
  // The names within its reach, in the order of the text.
  names: List<Span>,
  status: Status,
}

// Whether the ruling on its kind decides what's done about it.
pub fn Finding.follows_kind(self) -> Bool {
  @answer is none and @fault.ruling is none and @status != :repaired
}

// What the plan does to one letter. A `held` letter is reached only by corrections that are held or
// set aside.
pub type Work = untouched | held | add_ink | scrape | rewrite

// The findings are in the order of the text, and `work` has an entry for each letter.
pub type Plan {
  pub readonly findings: List<Finding>,
  pub readonly work: List<Work>,
  pub readonly set_aside: Signature?,
}
  // A parchment that's set aside has no work to do, and none that waits for a rabbi.
  claim every finding in @findings {
    if @set_aside is none {
      finding.status != :set_aside
    } else {
      finding.status is not :proposed | :held
    }
  }
  claim every later in 0..@findings.size {
    every earlier in 0..later {
      @findings[earlier].fault.span.start <= @findings[later].fault.span.start
    }
  }
  claim every finding in @findings {
    if finding.status == :proposed { is_correction(finding, @work.size) }
  }
  claim every at, work in @work {
    work_done(@findings, at) == if work == :held { Work.untouched } else { work }
  }

// A touch-up reaches its fault's letters, and a rewriting goes on from them to the end.
pub spec fn is_correction(finding: Finding, text_size: Int) -> Bool {
  finding.reach is some(reach)
    and reach.start == finding.fault.span.start
    and reach.end <= text_size
    and match finding.remedy {
      some(:add_ink | :scrape) => reach.end == finding.fault.span.end
      some(:rewrite) => reach.end == text_size
      some(:leave) | none => false
    }
}

// What happens to a letter if a scribe carries out those of these corrections that are proposed.
pub spec fn work_done(corrections: [Finding], at: Int) -> Work {
  if does(corrections, :rewrite, at) { return :rewrite }
  if does(corrections, :scrape, at) { return :scrape }
  if does(corrections, :add_ink, at) { :add_ink } else { :untouched }
}

spec fn does(corrections: [Finding], remedy: Remedy, at: Int) -> Bool {
  any it in corrections {
    it.status == :proposed and it.remedy == remedy and takes_in(it, at)
  }
}

pub data Tally { rewritten: Int, touched_up: Int, held: Int, affected: Int }

// A letter can't be written after one that follows it, so rewriting runs to the end of the text.
pub fn rewriting_reach(span: Span, text_size: Size) -> Span {
  require span.end <= text_size

  Span { start: span.start, end: text_size }
}

fn reach_of(span: Span, remedy: Remedy?, text_size: Size) -> Span? {
  require span.end <= text_size

  match try remedy {
    :leave => none
    :add_ink | :scrape => span
    :rewrite => rewriting_reach(span, text_size)
  }
}

// A name that's inside an undecided word isn't listed beside it, or it would be counted twice.
pub fn names_within(reach: Span, names: [Span]) -> List<Span> {
  outermost(names.filter(name => name.overlaps(reach)))
}

fn trace_fault(fault: Fault, inspection: Inspection, names: [Span]) -> Finding {
  require fault.span.end <= inspection.passage.size()
  claim follows_answer(result, inspection, names) and follows_ruling(result, inspection, names)
  claim result.fault == fault and lists_names(result, names)

  standing = Standing.of(fault, names)
  answer = entries.governing(inspection.entries, standing)
  remedy = if answer is some(given) { given.remedy() } else { inspection.ruling_for(fault) }
  if inspection.is_repaired(fault.number) {
    return Finding { fault, standing, answer, remedy, reach: none, names: [], status: :repaired }
  }

  reach = reach_of(fault.span, remedy, inspection.passage.size())
  reached = if reach is some(span) { names_within(span, names) } else { List<Span>() }
  status: Status = match remedy {
    none => :unruled
    some(:leave) => :left
    some(_) if inspection.set_aside() is not none => :set_aside
    some(ruled) => if ruled.erases and not reached.is_empty() { :held } else { :proposed }
  }

  Finding { fault, standing, answer, remedy, reach, names: reached, status }
}

pub fn Finding.reaches(self, at: Int) -> Bool { @reach is some(span) and span.has(at) }

fn Finding.proposes(self, remedy: Remedy, at: Int) -> Bool {
  @status == :proposed and @remedy == remedy and @reaches(at)
}

// Where corrections overlap, the letter goes to the most thorough one that's proposed.
fn work_at(findings: [Finding], at: Int) -> Work {
  if findings.any(it => it.proposes(:rewrite, at)) { return :rewrite }
  if findings.any(it => it.proposes(:scrape, at)) { return :scrape }
  if findings.any(it => it.proposes(:add_ink, at)) { return :add_ink }
  if findings.any(it => it.reaches(at)) { :held } else { :untouched }
}

pub fn Plan.of(inspection: Inspection) -> Plan {
  spec size = inspection.passage.letters.size
  claim result.work.size == size and result.set_aside == inspection.set_aside()
  claim is_permutation(result.findings.map(it => it.fault), inspection.faults)

  // Faults that start on the same letter are listed by number.
  claim every at in 1..result.findings.size {
    (first, second) = (result.findings[at - 1].fault, result.findings[at].fault)
    if first.span.start == second.span.start { first.number <= second.number }
  }

  claim every finding in result.findings { follows_answer(finding, inspection, inspection.names()) }
  claim every finding in result.findings { follows_ruling(finding, inspection, inspection.names()) }
  claim every finding in result.findings { lists_names(finding, inspection.names()) }

  // No letter of a protected name, or of a word that may be one, is ever to be erased.
  claim every name in inspection.protected { is_spared(name, result) }
  claim every word in inspection.undecided() { is_spared(word, result) }

  // No letter is rewritten while one after it stays.
  claim every at in 1..size {
    if result.work[at - 1] == :rewrite { result.work[at] == :rewrite }
  }

  // A letter is affected just when some correction reaches it.
  claim every at in 0..size {
    (result.work[at] != :untouched) == any finding in result.findings { takes_in(finding, at) }
  }

  // There's work to do on it just when one of those is proposed, and rewriting comes first.
  claim every at in 0..size {
    (result.work[at] is :add_ink | :scrape | :rewrite)
      == any finding in result.findings { finding.status == :proposed and takes_in(finding, at) }
  }

  claim every at in 0..size {
    (result.work[at] == :rewrite) == any finding in result.findings {
      finding.status == :proposed and finding.remedy == Remedy.rewrite and takes_in(finding, at)
    }
  }

  (names, text_size) = (inspection.names(), inspection.passage.size())
  findings = inspection.faults
    .sorted_by(fault => (fault.span.start, fault.number))
    .map(fault => { trace_fault(fault, inspection, names) })

  work = List.filled_by(text_size, at => work_at(findings, at))
  Plan { findings, work, set_aside: inspection.set_aside() }
}

spec fn takes_in(finding: Finding, at: Int) -> Bool {
  finding.reach is some(reach) and reach.start <= at < reach.end
}

// It lists only names that are in reach, and each of those is listed or inside one that is. They're
// in the order of the text, and none is the same as another or inside it, so none is counted twice.
spec fn lists_names(finding: Finding, names: [Span]) -> Bool {
  (every listed in finding.names { names.has(listed) and meets(finding, listed) })
    and (every name in names {
      if meets(finding, name) {
        any listed in finding.names { listed.covers(name) }
      }
    })
    and are_staggered(finding.names)
}

spec fn meets(finding: Finding, name: Span) -> Bool {
  finding.reach is some(reach) and name.start < reach.end and reach.start < name.end
}

// Neither the marks on the letters nor any proposed correction takes ink from this name.
spec fn is_spared(name: Span, plan: Plan) -> Bool {
  (every at in name.start..name.end { plan.work.get(at) is not some(:scrape | :rewrite) })
    and every finding in plan.findings {
      if finding.status == :proposed and finding.remedy != Remedy.add_ink {
        finding.reach is some(reach) and (reach.end <= name.start or name.end <= reach.start)
      }
    }
}

// An answer counts only for the fault that it was about, and only while that stands as it did.
spec fn follows_answer(finding: Finding, inspection: Inspection, names: [Span]) -> Bool {
  is_standing(finding.standing, finding.fault, names)
    and governs(finding.answer, inspection.entries, finding.standing)
}

// This says what each ruling leads to, so that holding everything back wouldn't pass.
spec fn follows_ruling(finding: Finding, inspection: Inspection, names: [Span]) -> Bool {
  if inspection.is_repaired(finding.fault.number) {
    return finding.status == :repaired and finding.reach is none
  }

  (start, end) = (finding.fault.span.start, finding.fault.span.end)
  ruling: Remedy? = if finding.answer?.decision is some(:remedy(answered)) {
    answered
  } else if finding.fault.ruling is none {
    inspection.rulings.get(finding.fault.kind)
  } else {
    finding.fault.ruling
  }

  is_set_aside = inspection.set_aside() is not none
  finding.remedy == ruling and match ruling {
    none => finding.status == :unruled and finding.reach is none
    some(:leave) => finding.status == :left and finding.reach is none
    some(:add_ink) => finding.reach == finding.fault.span
      and finding.status == if is_set_aside { Status.set_aside } else { Status.proposed }
    some(:scrape) => is_erasure(finding, start, end, names, is_set_aside)
    some(:rewrite) =>
      is_erasure(finding, start, inspection.passage.letters.size, names, is_set_aside)
  }
}

spec fn is_erasure(
  finding: Finding,
  start: Int,
  end: Int,
  names: [Span],
  is_set_aside: Bool,
) -> Bool {
  meets_name = any name in names { name.start < end and start < name.end }
  finding.reach is some(reach)
    and reach.start == start
    and reach.end == end
    and finding.status
      == if is_set_aside {
        Status.set_aside
      } else if meets_name {
        Status.held
      } else {
        Status.proposed
      }
}

// What follows from the fault that has this number.
pub fn Plan.finding(self, number: Int) -> read Finding? {
  @findings.first_where(it => it.fault.number == number)
}

pub fn Plan.tally(self) -> Tally {
  // Each affected letter is counted once, under one heading.
  claim result.affected == @work.count(it => it != :untouched)
  claim result.affected == result.rewritten + result.touched_up + result.held
  claim result.rewritten == @work.count(it => it == :rewrite)
  claim result.held == @work.count(it => it == :held)

  rewritten = @work.count(it => it == :rewrite)
  touched_up = @work.count(it => it is :add_ink | :scrape)
  held = @work.count(it => it == :held)
  Tally { rewritten, touched_up, held, affected: rewritten + touched_up + held }
}

// For each letter, whether it has faults and all of them are repaired.
pub fn Plan.repaired_letters(self) -> List<Bool> {
  claim result.size == @work.size
  claim every at, is_repaired in result {
    is_repaired
      == ((any it in @findings { it.fault.span.has(at) }) and every it in @findings {
        if it.fault.span.has(at) { it.status == :repaired }
      })
  }

  done = @findings.filter(it => it.status == :repaired)
  List.filled_by(@work.size, at => {
    done.any(it => it.fault.span.has(at))
      and not @findings.any(it => it.status != :repaired and it.fault.span.has(at))
  })
}

// The earliest rewriting that's proposed. It takes in all the others.
pub fn Plan.rewriting(self) -> Finding? {
  @findings.first_where(it => it.status == :proposed and it.remedy == Remedy.rewrite)
}

// The number of the fault whose rewriting makes this one's own correction needless.
pub fn Plan.covered_by(self, finding: Finding) -> Int? {
  fault = (try @rewriting()).fault
  is_covered =
    finding.status is :proposed | :unruled and fault.span.start <= finding.fault.span.start
  if is_covered and fault.number != finding.fault.number { fault.number } else { none }
}

// The corrections to carry out, in the order of the text.
pub fn Plan.steps(self) -> List<Finding> {
  claim every step in result { step.status == :proposed and @findings.has(step) }

  // The steps alone do all of the proposed work, and no other.
  claim every at, work in @work {
    work_done(result, at) == if work == :held { Work.untouched } else { work }
  }

  // They're in the order of the text, and none begins among the letters that another rewrites.
  claim every later in 0..result.size {
    every earlier in 0..later {
      result[earlier].fault.span.start <= result[later].fault.span.start
    }
  }

  claim every step in result {
    every other in result {
      if other.remedy == Remedy.rewrite and takes_in(other, step.fault.span.start) {
        other.fault.number == step.fault.number
      }
    }
  }

  @findings.filter(it => it.status == :proposed and @covered_by(it) is none)
}
