// The report's table of faults.
import fields
import extra/data_table
import ../rules/plan { Finding }
import ../rules/wording
import ../state/desk
import ./reach { Outcome, ReachBar }

data Row { number: Int, position: Text, kind: Text, outcome: Text, reach: Int }
pub Row is fields.Fields

fn row_for(finding: Finding) -> Row {
  Row {
    number: finding.fault.number,
    // This sorts in the order of the text, and as text, its column is aligned like the others.
    position: finding.fault.span.start.zero_pad(4),
    kind: finding.fault.kind.label,
    outcome: wording.outcome(finding, desk.plan),
    reach: finding.reach?.size() else 0,
  }
}

pub view FaultTable() {
  // Every row is on one page, since a printout can't be paged through or scrolled.
  var query = data_table.Query { page_size: 1_000_000 }

  live columns = [
    data_table.column("number", "No.", width: 56),
    data_table.column("kind", "Fault", cell_class: "wrap"),
    data_table.column("position", "Place"),
    data_table.column("outcome", "Outcome", cell_class: "wrap"),
    data_table.column("reach", "Reach"),
  ]
  live rows = desk.plan.findings.map(it => row_for(it))
  live table = data_table.table(
    @rows,
    row => "{row.number}",
    @columns,
    @query,
    default_sort: "position",
    on.query: @query = value,
  )

  <data_table.Table table={@table} label="Faults" class="fault-table">
    view cell(row, field) { <Cell number={row.number} field={field}/> }
  </data_table.Table>
}

view Cell(number: Int, field: Str) {
  finding = desk.plan.finding(number) else return
  fault = finding.fault

  match field {
    "number" => "{number}"
    "kind" => <div><strong>{fault.kind.label}</strong><small dir="auto">{fault.note}</small></div>
    "position" => <div class="place">{wording.heading(desk.places, fault.span)}</div>
    "outcome" => <div>
      <Outcome finding={finding}/>
      if finding.remedy is not none and finding.status != :repaired {
        <small><Ruling finding={finding}/></small>
      }
    </div>
    else => <div class="reach">
      if finding.reach is some(reach) {
        {wording.letters(reach.size())}
      } else if finding.status == :unruled {
        "Not known"
      } else {
        "None"
      }
      <ReachBar finding={finding}/>
    </div>
  }
}

// An answer's date is kept whole, since a line could otherwise break at its hyphens.
view Ruling(finding: Finding) {
  said = wording.ruling(finding)

  if finding.answer is some(answer) {
    date = "{answer.by.date}"
    for index, part in said.split_text(date).list() key index {
      if index > 0 { <span class="date">{date}</span> }
      {part}
    }
  } else {
    {said}
  }
}
