// Figures and small drawings of how far corrections reach.
import ../rules/plan { Finding, Work }
import ../rules/wording
import ../state/desk

pub view Totals() {
  live tally = desk.plan.tally()

  <dl class="totals">
    if not desk.is_set_aside {
      <div><dt><i data-work="add_ink"></i>"To touch up"</dt><dd>"{@tally.touched_up}"</dd></div>
      <div><dt><i data-work="rewrite"></i>"To rewrite"</dt><dd>"{@tally.rewritten}"</dd></div>
      <div><dt><i data-work="held"></i>"Held for a rabbi"</dt><dd>"{@tally.held}"</dd></div>
    }
    <div>
      <dt>"Letters affected"</dt>
      <dd>"{@tally.affected}" <small>" of {desk.passage.size()}"</small></dd>
    </div>
  </dl>
}

fn color_of(finding: Finding) -> Work {
  match finding.status {
    :unruled | :left | :repaired => :untouched
    :held | :set_aside => :held
    :proposed => if finding.remedy is some(:rewrite) { :rewrite } else { :add_ink }
  }
}

fn is_covered(finding: Finding) -> Bool {
  finding.status == :proposed and desk.plan.covered_by(finding) is not none
}

pub view Outcome(finding: Finding) {
  <span
    class="badge outcome"
    data-work={if is_covered(finding) { Work.rewrite } else { color_of(finding) }}
  >
    {wording.outcome(finding, desk.plan)}
  </span>
}

// The whole text as one strip, in the direction of writing, with a unit for each letter.
pub view ReachBar(finding: Finding) {
  live size = desk.passage.size()

  <svg
    class="reach-bar"
    class.mirrored={desk.passage.is_hebrew()}
    viewBox="0 0 {@size} 14"
    preserveAspectRatio="none"
    aria-hidden="true"
  >
    <rect class="track" y="5" width={@size} height="4"/>
    if finding.reach is some(reach) {
      <rect
        class="reach {color_of(finding).name}"
        x={reach.start}
        y="3"
        width={reach.size()}
        height="8"
      />
    }
    for index, name in desk.names key index {
      <rect
        class="name"
        class.reached={finding.names.has(name)}
        x={name.start}
        y="1"
        width={name.size()}
        height="12"
      />
    }
    <path class="origin" d="M{finding.fault.span.start} 7h0.01"/>
  </svg>
}
