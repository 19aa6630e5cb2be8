// The forms that add to the record.
import time
import widgets/dialog
import ../rules/entries { Answer, Job, Query, Repair, Signature }
import ../state/desk
import ./draft_dialog { DraftDialog }

fn signature(name: Str, date: time.Date?) -> Signature? {
  if name.is_blank() { none } else { Signature { name: name.trim(), date: try date } }
}

// The date isn't filled in, since it's seldom today's, and an entry can't be edited.
view SignatureFields(label: Str, edit name: Text, edit date: time.Date?) {
  <div class="pair">
    <label>{label} <input dir="auto" autofocus value={edit @name}/></label>
    <label>"Date" <input type="date" value={edit @date}/></label>
  </div>
}

// Another tab may close the question, or change its fault, while this is being filled in.
pub view AnswerForm(query: Query, question: Str, on.close) {
  var shown = desk.inspection
  var name = ""
  var date: time.Date? = none
  var choice = ""
  var words = ""

  live decisions = query.decisions()
  live is_open = desk.can_answer(query, @shown)

  fn filled_in() -> Answer? {
    decision = try @decisions.first_where(it => it.label() == @choice)
    Answer { query, decision, by: try signature(@name, @date), words: @words }
  }

  <DraftDialog label="Enter an answer" is_changed={not @words.is_blank()} on.close={on.close()}>
    <form on.submit={if desk.answer(filled_in() else return, @shown) { on.close() }}>
      <h2>"Enter an answer"</h2>
      <p class="muted">{question}</p>
      <SignatureFields label="Rabbi" name={edit @name} date={edit @date}/>
      <label>
        "Decision"
        <select value={edit @choice}>
          <option value="">"Choose what he decided…"</option>
          for decision in @decisions key decision.label() {
            <option value={decision.label()}>{decision.label()}</option>
          }
        </select>
      </label>
      <label>
        "His words" <textarea dir="auto" placeholder="Optional" value={edit @words}></textarea>
      </label>
      if not @is_open {
        <p class="alert danger" role="alert">
          "The inspection has changed, and this question is no longer open as it was asked."
        </p>
      }
      <footer>
        <button type="button" on.click={on.close()}>"Cancel"</button>
        <button class="primary" disabled={not @is_open or filled_in() is none}>
          "Enter answer"
        </button>
      </footer>
    </form>
  </DraftDialog>
}

pub view RepairForm(job: Job, step: Str, on.close) {
  var shown = desk.inspection
  var name = ""
  var date: time.Date? = none

  live is_ready = desk.can_mark_done(job, @shown)
  live repair: Repair? = signature(@name, @date).map(by => Repair { job, by })
  live others = job.others().map(it => "{it.number}")

  <dialog.AlertDialog class="text-dialog" aria-label="Mark a step done" on.close={on.close()}>
    <form on.submit={if desk.mark_done(@repair else return, @shown) { on.close() }}>
      <h2>"Mark a step done"</h2>
      <p class="muted">
        {step}
        if not @others.is_empty() {
          " This also repairs {if @others.size == 1 { "fault" } else { "faults" }} {@others.join(", ")}."
        }
      </p>
      <SignatureFields label="Scribe" name={edit @name} date={edit @date}/>
      if not @is_ready {
        <p class="alert danger" role="alert">
          "The inspection has changed, and this step can no longer be marked done as it was."
        </p>
      }
      <footer>
        <button type="button" on.click={on.close()}>"Cancel"</button>
        <button class="primary" disabled={not @is_ready or @repair is none}>"Enter repair"</button>
      </footer>
    </form>
  </dialog.AlertDialog>
}
