// Finds a letter by its line and its count, and shows its word close up.
import ../rules/plan
import ../rules/span { Span }
import ../rules/wording
import ../state/cursor { Entry }
import ../state/desk
import ./alphabet
import ./sheet { Letter }

pub view Locator() {
  <div class="locator">
    <Field
      label="Line"
      text={cursor.entry.line}
      on.type={cursor.type_in(Entry { ..cursor.entry, line: value })}
    />
    <Field
      label="Letter"
      text={cursor.entry.letter}
      on.type={cursor.type_in(Entry { ..cursor.entry, letter: value })}
    />
    <Field
      label="How many"
      text={cursor.entry.count}
      placeholder="1"
      on.type={cursor.type_in(Entry { ..cursor.entry, count: value })}
    />
  </div>
  if cursor.problem is some(problem) { <p class="alert danger" role="alert">{problem}</p> }
  if (cursor.selection, cursor.picked) is (some(span), some(picked)) {
    <Loupe span={span} picked={picked}/>
  }
}

view Field(label: Str, text: Text, on.type: Text, ...input) {
  <label>
    {label}
    <input inputmode="numeric" autocomplete="off" value={text} on.input={on.type(value)} .../>
  </label>
}

// The letters are large enough here for a finger to pick one.
view Loupe(span: Span, picked: Size) {
  live word = desk.passage.word_at(picked)

  <figure class="loupe">
    <div class="glass" dir={desk.direction}>
      for at in @word.start..@word.end { <Letter at={at}/> }
    </div>
    <figcaption aria-live="polite">
      <strong>{wording.heading(desk.places, span)}</strong>
      <span>{name_letters(span)}</span>
    </figcaption>
  </figure>
}

fn name_letters(span: Span) -> Text {
  if span.size() > 3 { return wording.letters(span.size()) }
  desk.passage.letters[span.start..span.end].map(alphabet.name_of).join(", ")
}

// Says what a rewriting from the selection would take, before any fault is recorded there.
pub view Outlook() {
  reach = cursor.traced else return
  reached = plan.names_within(reach, desk.names).size

  <p class="outlook muted">
    "Rewriting from here would reach {wording.letters(reach.size())} and "
    if reached == 0 { "no protected name." } else { <strong>"{wording.names(reached)}."</strong> }
  </p>
}
