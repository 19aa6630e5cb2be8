// The form that moves a fault to other letters.
import widgets/dialog
import ../rules/plan { Finding }
import ../state/cursor { Fields }
import ../state/desk
import ./locator { Loupe, PlaceFields }

pub view MoveForm(finding: Finding, on.close) {
  var typed: Fields? = none

  live fault = finding.fault

  // Until something is typed, the fields follow the fault, which another tab may move.
  live fields: Fields = @typed else cursor.fields_for(@fault.span)
  live lookup = cursor.look_up(@fields)
  live can_move = @lookup is :found(span) and desk.inspection.can_move(@fault.number, span)

  <dialog.AlertDialog class="move-dialog" aria-label="Move a fault" on.close={on.close()}>
    <form on.submit={if @lookup is :found(span) and desk.move(@fault.number, span) { on.close() }}>
      <h2>"Move fault {@fault.number}"</h2>
      <PlaceFields fields={@fields} on.type={@typed = value}/>
      match @lookup {
        :blank => {}
        :refused(message) => <p class="alert danger" role="alert">{message}</p>
        :found(span) => {
          <Loupe span={span} picked={span.start} is_preview/>
          if not @can_move {
            <p class="alert danger" role="alert">
              "This fault’s repair isn’t known to cover those letters. To move it there, first withdraw the repair in the report."
            </p>
          } else if finding.answer is some(answer) and span != @fault.span {
            <p class="alert warning">
              "The answer by {answer.by.name} will lapse, since it was about other letters."
            </p>
          }
        }
      }
      <footer>
        <button type="button" on.click={on.close()}>"Cancel"</button>
        <button class="primary" disabled={not @can_move}>"Move fault"</button>
      </footer>
    </form>
  </dialog.AlertDialog>
}
