// Marking which words are protected names.
import icons { Icon }
import ../rules/span { Span, once_each }
import ../rules/wording
import ../state/cursor
import ../state/desk

// Each word has one row, even if a line break or a space has since been put inside it.
live listed = once_each(desk.inspection.listed_words(desk.names))

fn is_protected(word: Span) -> Bool { desk.inspection.is_marked(word) }

pub view NamesPanel() {
  <section class="card stack">
    <h2>{wording.names(desk.inspection.protected.size)}</h2>
    <p class="muted">
      "Words that are spelled like a divine name are listed here, and count as protected until you decide. To protect any other word, pick it on the parchment."
    </p>
    if cursor.picked is some(at) and not @listed.any(word => word.has(at)) {
      word = desk.passage.word_at(at)
      <button on.click={desk.protect([word])}>
        <Icon name={icons.shield}/>
        "Protect "
        <bdi class="script-word">{desk.passage.spell(word)}</bdi>
      </button>
    }
    if not desk.undecided.is_empty() {
      <button class="primary" on.click={desk.protect(desk.undecided)}>
        "Protect the {desk.undecided.size} undecided"
      </button>
    }
    <ul class="names" tabindex="-1">
      for word in @listed key (word.start, word.end) { <NameRow word={word}/> }
    </ul>
  </section>
}

view NameRow(word: Span) {
  live is_undecided = desk.undecided.has(word)
  live place = wording.heading(desk.places, word)

  <li
    data-word={word.start}
    aria-current={if cursor.picked is some(at) and word.has(at) { "true" }}
  >
    <button class="plain word" on.click={cursor.select(word)}>
      <bdi class="script-word">{desk.passage.spell(word)}</bdi>
      <small>
        {@place} if @is_undecided { <span class="warning">" · undecided"</span> }
      </small>
    </button>
    <div class="segmented" role="group" aria-label={@place}>
      <button
        class="small protect"
        aria-pressed={is_protected(word)}
        on.click={if not is_protected(word) { desk.protect([word]) }}
      >
        "Protected"
      </button>
      <button
        class="small ordinary"
        aria-pressed={not @is_undecided and not is_protected(word)}
        on.click={desk.declare_ordinary(word)}
      >
        "Ordinary"
      </button>
    </div>
  </li>
}
