// Recording faults, and the list of those that have been recorded.
import icons { Icon }
import ../rules/faults { Fault, Kind, Remedy }
import ../rules/plan { Finding }
import ../rules/wording
import ../state/cursor
import ../state/desk
import ./locator { Locator, Outlook }
import ./move_form { MoveForm }
import ./reach { Outcome, ReachBar }

pub view FaultsPanel() {
  <section class="card stack" id="inspector" tabindex="-1" aria-label="Selected letters">
    <Locator/>
    if cursor.finding is some(finding) {
      <FaultDetail finding={finding} key={finding.fault.number}/>
    } else {
      <NewFault/>
    }
  </section>
  <FaultList/>
}

// What's been filled in stays until it's recorded, since the first click may have missed, or the
// examiner may look at something else first.
var new_kind: Kind? = none
var new_note = ""

fn empty_form() { (@new_kind, @new_note) = (none, "") }

task empty_for_another_inspection {
  restart on desk.id

  empty_form()
}

view NewFault() {
  fn record_fault() {
    (some(span), some(chosen)) = (cursor.selection, @new_kind) else return
    desk.add_fault(span, chosen, @new_note.trim())
    empty_form()
    cursor.open(desk.inspection.faults.last()?.number else return)
    Window.focus("inspector")
  }

  if cursor.selection is none {
    <p class="muted">
      "Pick a letter on the parchment, or type its line and letter, to record a fault there. Hold Shift to pick several."
    </p>
    return
  }

  <Outlook/>
  <form class="stack" on.submit={record_fault()}>
    <label>
      "Fault"
      <select value={edit @new_kind}>
        <option value="">"Choose what’s wrong…"</option>
        for choice in Kind.all { <option value={choice.name}>{choice.label}</option> }
      </select>
    </label>
    if @new_kind is some(chosen) { <small class="muted">{chosen.hint}</small> }
    <label>
      "Note" <input dir="auto" placeholder="What you saw (optional)" value={edit @new_note}/>
    </label>
    <button class="primary" disabled={@new_kind is none}>"Record fault"</button>
  </form>
}

view FaultDetail(finding: Finding) {
  var is_moving = false

  live fault = finding.fault
  live usual = desk.inspection.rulings.get(@fault.kind)?.label else "no ruling yet"

  <header class="fault-title">
    <span class="fault-number">"{@fault.number}"</span>
    <h2>{@fault.kind.label}</h2>
    <Outcome finding={finding}/>
  </header>
  <p class="explanation" role="status">{wording.explanation(finding, desk.plan, desk.places)}</p>
  if finding.answer is some(answer) {
    <p class="governing">
      "The answer {wording.by(answer.by)} governs this fault, ahead of any ruling: “{answer.decision.label()}”."
    </p>
  }
  <div class="pair">
    <label>
      "Fault"
      <select value={@fault.kind} on.change={desk.amend(Fault { ..@fault, kind: value })}>
        for choice in Kind.all { <option value={choice.name}>{choice.label}</option> }
      </select>
    </label>
    <label>
      "Ruling on this fault"
      <select value={@fault.ruling} on.change={desk.amend(Fault { ..@fault, ruling: value })}>
        <option value="">"As for its kind"</option>
        for choice in Remedy.all { <option value={choice.name}>{choice.label}</option> }
      </select>
    </label>
  </div>
  <small class="muted usual">"For its kind: {@usual}."</small>
  <label>
    "Note"
    <input
      dir="auto"
      value={@fault.note}
      on.input={desk.amend(Fault { ..@fault, note: value }, field: "note {@fault.number}")}
    />
  </label>
  <div class="row">
    <button class="small" on.click={cursor.select(@fault.span)}>
      <Icon name={icons.plus}/>"Another fault here"
    </button>
    <button class="small" on.click={@is_moving = true}><Icon name={icons.move}/>"Move"</button>
    <button class="small ghost end" on.click={desk.remove(@fault.number)}>
      <Icon name={icons.trash_2}/>"Remove fault"
    </button>
  </div>
  if @is_moving {
    <MoveForm finding={finding} on.close={@is_moving = false}/>
  }
}

view FaultList() {
  <section class="card stack">
    <h2>{desk.plan.findings.size.with_noun("fault", "faults")}</h2>
    if desk.plan.findings.is_empty() {
      <p class="muted">"None has been recorded. That doesn’t mean that the parchment has none."</p>
    }
    <ul class="fault-list">
      for finding in desk.plan.findings key finding.fault.number { <FaultRow finding={finding}/> }
    </ul>
    if not desk.plan.findings.is_empty() {
      <small class="muted">
        "Each strip is the whole text. The dot is the fault, the band is its reach, and the ticks are names."
      </small>
    }
  </section>
}

view FaultRow(finding: Finding) {
  live fault = finding.fault

  <li>
    <button
      class="plain fault-row"
      data-fault={@fault.number}
      aria-current={if cursor.finding?.fault.number == @fault.number { "true" }}
      on.click={
        cursor.open(@fault.number)
        Window.scroll_into_view("inspector")
      }
    >
      <span class="fault-title">
        <span class="fault-number">"{@fault.number}"</span>
        <span class="what">
          <strong>{@fault.kind.label}</strong>
          <small>{wording.heading(desk.places, @fault.span)}</small>
        </span>
        <Outcome finding={finding}/>
      </span>
      <ReachBar finding={finding}/>
    </button>
  </li>
}
