// Supplying the text, and correcting it or its line breaks.
import icons { Icon }
import ../rules/inspection { Inspection }
import ../rules/locating
import ../rules/passage { Passage, max_letters }
import ../rules/protection
import ../rules/span { Span }
import ../rules/wording
import ../state/cursor
import ../state/desk
import ./draft_dialog { DraftDialog }

pub view TextTools() {
  var is_editing = false

  live moved_up: Passage? = cursor.picked.map(it => desk.passage.with_word_up(it))
  live moved_down: Passage? = cursor.picked.map(it => desk.passage.with_word_down(it))

  <div class="row text-tools">
    <button class="small ghost" on.click={@is_editing = true}>
      <Icon name={icons.pencil}/>"Edit text"
    </button>
    <WordButton
      passage={@moved_up}
      data-tip="Moves the selected word, and those before it, to the line above"
    >
      <Icon name={icons.arrow_up_to_line}/>"Word up"
    </WordButton>
    <WordButton
      passage={@moved_down}
      data-tip="Moves the selected word, and those after it, to the next line"
    >
      <Icon name={icons.arrow_down_to_line}/>"Word down"
    </WordButton>
  </div>
  if @is_editing { <EditText on.close={@is_editing = false}/> }
}

// Word up or Word down, which would give this text.
view WordButton(passage: Passage?, children: view(), ...button) {
  <button
    class="small ghost"
    disabled={passage is none or passage == desk.passage}
    on.click={await desk.revise(passage else return)}
    ...
  >
    children()
  </button>
}

pub fn try_read(text: Str) -> Passage? {
  Passage.read(text) catch _ { return none }
}

fn summary_of(text: Str) -> Text {
  passage = Passage.read(text) catch refusal {
    return match refusal {
      :no_letters => "Type or paste the text. It needs at least one letter."
      :too_long => "That’s too long. The form takes up to {max_letters.with_commas()} letters."
      :abbreviation(line) => "Line {line} has an abbreviated name. Type the name in full, or a four-letter stand-in such as יקוק."
    }
  }

  "{wording.letters(passage.size())} in {passage.lines().size.with_noun("line", "lines")}."
}

pub view TextField(edit text: Text) {
  <label>
    "Text"
    <textarea class="passage-field" dir="auto" spellcheck="false" value={edit @text}></textarea>
  </label>
  <p class="text-summary">
    <strong role="status">{summary_of(@text)}</strong>
    <span class="muted">
      " Write it as it should read, with the parchment’s own line breaks. Vowel points, numbers and punctuation are left out."
    </span>
  </p>
}

fn revised_with(text: Str) -> Inspection? {
  var revised = desk.inspection
  revised.revise(try try_read(text))
  revised
}

// What saving would do to each fault whose place changes.
fn new_places(revised: Inspection) -> List<Text> {
  places = revised.passage.places()
  desk.inspection.faults.filter_map(fault => {
    moved = try revised.fault(fault.number)
    (was, now) = (locating.describe(desk.places, fault.span), locating.describe(places, moved.span))
    if was == now {
      none
    } else {
      "Fault {fault.number} keeps its letters, which will be at {now}."
    }
  })
}

fn why_lost(letters: Span, revised: Passage) -> Str {
  (first, last) = (desk.passage.word_at(letters.start), desk.passage.word_at(letters.end - 1))
  words = Span { start: first.start, end: last.end }
  if revised.copies(desk.passage, words, 0, revised.size()).is_empty() {
    "its words have changed"
  } else {
    "it isn’t certain where its words have gone"
  }
}

fn losses(revised: Inspection) -> List<Text> {
  var lost = desk.inspection.faults
    .filter(fault => revised.fault(fault.number) is none)
    .map(
      fault => "Fault {fault.number} will be removed, since {why_lost(fault.span, revised.passage)}."
    )

  unmarked = protection.lost_names(desk.inspection, revised).size
  if unmarked > 0 {
    lost.push(
      "{wording.names(unmarked)} will be unmarked, since the words have changed. Review the names afterward."
    )
  }

  lost
}

view EditText(on.close) {
  var original = desk.passage
  var text = desk.passage.text()

  live revised = revised_with(@text)
  live lost: List<Text> = @revised.map(it => losses(it)) else []
  live moved: List<Text> = @revised.map(it => new_places(it)) else []

  action save() {
    skip if running

    if await desk.revise(try_read(@text) else return) { await on.close() }
  }

  <DraftDialog label="Edit the text" is_changed={@text != @original.text()} on.close={on.close()}>
    <form on.submit={save()}>
      <h2>"Edit the text"</h2>
      <TextField text={edit @text}/>
      <ul class="effects">
        if desk.passage != @original {
          <li class="danger">
            "The text has been changed in another tab since you opened this. Saving will replace that change."
          </li>
        }
        for effect in @lost { <li class="danger">{effect}</li> }
        for effect in @moved { <li>{effect}</li> }
      </ul>
      <footer>
        <button type="button" on.click={on.close()}>"Cancel"</button>
        if @lost.is_empty() {
          <button class="primary" disabled={@revised is none}>"Save text"</button>
        } else {
          <button class="danger">"Save and remove marks"</button>
        }
      </footer>
    </form>
  </DraftDialog>
}
