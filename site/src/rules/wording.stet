// Puts findings into words, for the page and for the report.
import ./entries { Signature }
import ./faults { Kind }
import ./locating { describe }
import ./passage { Place }
import ./plan { Finding, Plan }
import ./span { Span }

pub fn letters(count: Int) -> Text { count.with_noun("letter", "letters") }

pub fn names(count: Int) -> Text { count.with_noun("protected name", "protected names") }

pub fn names_or_none(count: Int) -> Text {
  if count == 0 { "no protected name" } else { names(count) }
}

// A span's place, for the start of a sentence or a heading.
pub fn heading(places: [Place], span: Span) -> Text { "L{describe(places, span)[1..]}" }

pub fn subject(finding: Finding, places: [Place]) -> Text {
  fault = finding.fault
  fault_at(fault.number, fault.kind, describe(places, fault.span))
}

pub fn fault_at(number: Int, kind: Kind, place: Str) -> Text {
  "Fault {number} ({kind.label.lower_ascii()}, {place})"
}

pub fn outcome(finding: Finding, plan: Plan) -> Text {
  if finding.status == :proposed and plan.covered_by(finding) is some(number) {
    return "Covered by {number}"
  }

  match finding.status {
    :unruled => "No ruling"
    :left => "Left as it is"
    :held => "Held"
    :set_aside => "Set aside"
    :repaired => "Repaired"
    :proposed => if finding.remedy is some(:rewrite) { "Rewriting" } else { "Touch-up" }
  }
}

pub fn explanation(finding: Finding, plan: Plan, places: [Place]) -> Text {
  reached = letters(finding.reach?.size() else 0)
  match finding.status {
    :unruled => "There’s no ruling on this yet, so nothing is proposed."
    :left => "The ruling is to leave this as it is."
    :held => "{obstacle(finding, places)} This isn’t proposed, and goes to a rabbi."
    :set_aside => "Its correction would reach {reached} and {names_or_none(finding.names.size)}. The parchment is set aside, so nothing is proposed."
    :repaired => "Its repair is in the record, so it has no reach or step."
    :proposed => if plan.covered_by(finding) is some(number) {
      "The rewriting for fault {number} takes this in, so it needs no work of its own."
    } else if finding.remedy is some(:rewrite) {
      "Rewriting runs from here to the end. It reaches {reached}, and no protected name."
    } else if finding.names.is_empty() {
      "A touch-up stays where it is. It reaches {reached}, and no protected name."
    } else {
      "This touch-up reaches a protected name, but only adds ink."
    }
  }
}

// Why a correction is held.
pub fn obstacle(finding: Finding, places: [Place]) -> Text {
  first = describe(places, finding.names[0])
  if finding.remedy is not some(:rewrite) {
    return scraping_would_take_from("the protected name at {first}")
  }

  reached = letters(finding.reach?.size() else 0)
  which = if finding.names.size == 1 { "at" } else { "the first at" }
  rewriting_would_reach("{reached} and {names(finding.names.size)}, {which} {first}")
}

pub fn scraping_would_take_from(what: Str) -> Text { "Scraping would take ink from {what}." }

pub fn rewriting_would_reach(what: Str) -> Text { "Rewriting in order would reach {what}." }

pub fn by(signature: Signature) -> Text { "by {signature.name} on {signature.date}" }

pub fn set_aside(signature: Signature) -> Text { "This parchment was set aside {by(signature)}." }

// The ruling that a finding follows, and whether it's an answer or was given for that fault alone.
pub fn ruling(finding: Finding) -> Text {
  remedy = finding.remedy else return "No ruling"
  if finding.answer is some(answer) { return "Answered {by(answer.by)}: “{remedy.label}”" }
  scope = if finding.fault.ruling is none { "its kind" } else { "this fault" }
  "Ruled for {scope}: “{remedy.label}”"
}
