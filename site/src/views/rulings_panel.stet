// Entering what has been ruled about each kind of fault.
import ../rules/faults { Kind, Remedy }
import ../rules/inspection { Heading }
import ../state/desk

pub view RulingsPanel() {
  <section class="card stack">
    <h2>"Rulings"</h2>
    <p class="muted">
      "The form has none of its own. Enter those that you follow, and any fault without one becomes a question for a rabbi. A touch-up stays where it is, but rewriting runs to the end of the text."
    </p>
    <label>
      "Whose rulings"
      <input
        dir="auto"
        placeholder="A rabbi, or a book and its section"
        value={desk.inspection.heading.ruled_by}
        on.input={desk.set_heading(
          Heading { ..desk.inspection.heading, ruled_by: value },
          "ruled by",
        )}
      />
    </label>
    <div class="rulings">
      for kind in Kind.all { <Ruling kind={kind}/> }
    </div>
  </section>
}

view Ruling(kind: Kind) {
  live ruling: Remedy? = desk.inspection.rulings.get(kind)
  live governed = desk.plan.findings.count(it => it.fault.kind == kind and it.follows_kind())

  <label class.is-needed={@governed > 0 and @ruling is none}>
    <span>
      {kind.label} if @governed > 0 {
        " " <small>{@governed.with_noun("fault", "faults")}</small>
      }
    </span>
    <select aria-label="Ruling on {kind.label}" value={@ruling} on.change={desk.rule(kind, value)}>
      <option value="">"No ruling"</option>
      for remedy in Remedy.all { <option value={remedy.name}>{remedy.label}</option> }
    </select>
  </label>
}
