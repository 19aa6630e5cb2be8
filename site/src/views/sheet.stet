// The parchment, with its names, its faults and the reach of their corrections.
import ../rules/passage { Passage }
import ../rules/plan { Work }
import ../rules/span { Span }
import ../state/cursor
import ../state/desk
import ./alphabet { Glyph }

// These are in ems. The letters are sized so that the longest line fits, unless it's so long that
// they'd be too small to read, and then it wraps.
const space_width = 0.36
const least_width = 16.0
const most_width = 36.0

data Mark {
  work: Work,
  is_name: Bool = false,
  is_undecided: Bool = false,
  is_faulty: Bool = false,
  is_repaired: Bool = false,
  numbers: List<Int> = [],
}

live marks = mark_letters()
live words = desk.passage.words()

fn mark_letters() -> List<Mark> {
  var all = desk.plan.work.map(work => Mark { work })
  for name in desk.names {
    for at in name.start..name.end { all[at].is_name = true }
  }

  for word in desk.undecided {
    for at in word.start..word.end { all[at].is_undecided = true }
  }

  for fault in desk.inspection.faults {
    all[fault.span.start].numbers.push(fault.number)
    for at in fault.span.start..fault.span.end { all[at].is_faulty = true }
  }

  for at, is_repaired in desk.repaired_letters { all[at].is_repaired = is_repaired }

  all
}

fn width_in_ems(passage: Passage, line: Span) -> F64 {
  ink = passage.letters[line.start..line.end].sum(alphabet.width_of)
  spaces = passage.gaps[line.start..line.end].count(gap => gap == :space)
  F64(ink) / alphabet.units_per_em + F64(spaces) * space_width
}

fn move_by_key(event: KeyEvent) {
  if event.alt or event.ctrl or event.meta { return }

  leftward = if desk.passage.is_hebrew() { 1 } else { -1 }
  match event.key {
    "ArrowLeft" => cursor.advance(leftward, 0, event.shift)
    "ArrowRight" => cursor.advance(-leftward, 0, event.shift)
    "ArrowUp" => cursor.advance(0, -1, event.shift)
    "ArrowDown" => cursor.advance(0, 1, event.shift)
    else => return
  }

  event.prevent_default()
}

fn is_within(span: Span?, at: Int) -> Bool { span is some(letters) and letters.has(at) }

pub view Sheet() {
  live lines = desk.passage.lines()
  live widest = @lines.map(line => width_in_ems(desk.passage, line)).max() else least_width

  <div
    class="sheet"
    dir={desk.direction}
    role="application"
    aria-label="Parchment. The arrow keys pick a letter."
    tabindex="0"
    on.keydown={move_by_key(event)}
  >
    <div class="lines" style.--ems={@widest.clamp(least_width, most_width)}>
      for index, line in @lines key index { <Line number={index + 1} line={line}/> }
    </div>
  </div>
}

view Line(number: Int, line: Span) {
  <div class="line">
    <span class="line-number">"{number}"</span>
    <span class="script">
      for word in @words.filter(it => line.covers(it)) key word.start {
        if word.start > line.start { <Space before={word.start}/> }
        <span class="word">
          for at in word.start..word.end { <Letter at={at}/> }
        </span>
      }
    </span>
  </div>
}

// A space is colored like its neighbors when they agree, so that a reach reads as one band.
view Space(before: Size) {
  live work = @marks.get(before)?.work

  <span
    class="space"
    class.traced={is_within(cursor.traced, before - 1) and is_within(cursor.traced, before)}
    data-work={if @marks.get(before - 1)?.work == @work { @work }}
  ></span>
}

// A `preview` is shown in place of the selection, and a letter can't then be picked.
pub view Letter(at: Size, preview: Span? = none) {
  mark = @marks.get(at) else return

  <span
    class="letter"
    role="presentation"
    class.name={mark.is_name}
    class.undecided={mark.is_undecided}
    class.faulty={mark.is_faulty}
    class.repaired={mark.is_repaired}
    class.preview={preview is not none}
    class.selected={is_within(if preview is none { cursor.selection } else { preview }, at)}
    class.traced={is_within(cursor.traced, at)}
    data-at={at}
    data-work={mark.work}
    on.click={
      if preview is not none { return }
      cursor.click(at, event.shift)
      Window.scroll_into_view("inspector")
    }
  >
    <Glyph letter={desk.passage.letters[at]}/>
    if not mark.numbers.is_empty() {
      <span class="pin">{mark.numbers.map(number => "{number}").join(",")}</span>
    }
  </span>
}

pub view Legend() {
  <ul class="legend" aria-label="Key to the colors">
    <li><i class="name"></i>"Protected name"</li>
    if not desk.undecided.is_empty() { <li><i class="undecided"></i>"Undecided"</li> }
    <li><i class="faulty"></i>"Fault"</li>
    if desk.repaired_letters.has(true) { <li><i class="repaired"></i>"Repaired"</li> }
    if desk.is_set_aside {
      <li><i data-work="held"></i>"Affected"</li>
    } else {
      <li><i data-work="add_ink"></i>"Touch-up"</li>
      <li><i data-work="rewrite"></i>"Rewriting"</li>
      <li><i data-work="held"></i>"Held"</li>
    }
    <li><i class="traced"></i>"Reach"</li>
  </ul>
}
