// Finds a letter by its line and its count, and shows its word close up.
import ../rules/letter_names
import ../rules/plan
import ../rules/span { Span }
import ../rules/wording
import ../state/cursor { Fields }
import ../state/desk
import ./sheet { Letter }

pub view Locator() {
  <PlaceFields fields={cursor.fields} on.type={cursor.type_in(value)}/>
  if cursor.problem is some(problem) { <p class="alert danger" role="alert">{problem}</p> }
  if (cursor.selection, cursor.picked) is (some(span), some(picked)) {
    <Loupe span={span} picked={picked}/>
  }
}

pub view PlaceFields(fields: Fields, on.type: Fields) {
  <div class="locator">
    <Field label="Line" text={fields.line} on.type={on.type(Fields { ..fields, line: value })}/>
    <Field
      label="Letter"
      text={fields.letter}
      on.type={on.type(Fields { ..fields, letter: value })}
    />
    <Field
      label="How many"
      text={fields.count}
      placeholder="1"
      on.type={on.type(Fields { ..fields, count: value })}
    />
  </div>
}

view Field(label: Str, text: Text, on.type: Text, ...input) {
  <label>
    {label}
    <input inputmode="numeric" autocomplete="off" value={text} on.input={on.type(value)} .../>
  </label>
}

// The letters are large enough here for a finger to pick one.
pub view Loupe(span: Span, picked: Size, is_preview: Bool = false) {
  live word = desk.passage.word_at(picked)

  <figure class="loupe">
    <div class="glass" dir={desk.direction}>
      for at in @word.start..@word.end {
        <Letter at={at} preview={if is_preview { span } else { none }}/>
      }
    </div>
    <figcaption aria-live="polite">
      <strong>{wording.heading(desk.places, span)}</strong>
      <span>{name_letters(span)}</span>
    </figcaption>
  </figure>
}

fn name_letters(span: Span) -> Text {
  if span.size() > 3 { return wording.letters(span.size()) }
  desk.passage.letters[span.start..span.end]
    .map(letter => letter_names.name_of(letter).map(name => "{name}") else "{letter}")
    .join(", ")
}

// Says what a rewriting from the selection would take, before any fault is recorded there.
pub view Outlook() {
  reach = cursor.traced else return
  reached = plan.names_within(reach, desk.names).size

  <p class="outlook muted">
    "Rewriting from here would reach {wording.letters(reach.size())} and "
    if reached == 0 { "no protected name." } else { <strong>"{wording.names(reached)}."</strong> }
  </p>
}
