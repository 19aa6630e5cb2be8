// A form for inspecting a scribe's parchment. The rules are in rules/, what the page remembers is
// in state/, and what it draws is in views/.
import widgets/dialog
import widgets/tabs
import widgets/toasts
import widgets/tooltips
import ./rules/example
import ./rules/followup
import ./rules/inspection { Inspection }
import ./rules/protection
import ./rules/wording
import ./state/desk
import ./state/shelf
import ./views/alphabet { Glyph }
import ./views/commands { UndoButtons }
import ./views/faults_panel { FaultsPanel }
import ./views/library { Library }
import ./views/names_panel { NamesPanel }
import ./views/reach { Totals }
import ./views/report_page { ReportPage }
import ./views/rulings_panel { RulingsPanel }
import ./views/sheet { Legend, Sheet }
import ./views/text_editor { TextTools }

// Deleting an inspection can't be undone, so it's only done once the examiner has agreed.
claim before desk.delete(_) { dialog.confirm returned true }

// No handler takes away a name's protection, unless the examiner was asked about it and agreed.
claim before desk.save(was, now) {
  protection.keeps_names(was, now) or any desk.agrees_to_lose(lost, exposed, text) returned true {
    text == was.passage
      and exposed == protection.exposed_parts(lost, was, now)
      and every name in was.names() { lost.has(name) or protection.is_kept(name, was, now) }
  }
}

// An entry is only withdrawn once the examiner has agreed.
claim before Inspection.withdraw(_, _) { dialog.confirm returned true }

// The record takes only what the report has asked or proposed.
claim never uses Inspection.enter except [followup.answer, followup.mark_done]

// No handler frees a fault's number for another fault.
claim before desk.save(was, now) { now.last_number >= was.last_number }

// There's no other way to change what's saved.
claim never uses shelf.put except [desk.save, desk.add]
claim never uses shelf.remove except [desk.delete]

// An undecided word needs no confirmation to become ordinary, but only its own row can do that.
claim never uses Inspection.declare_ordinary except [names_panel.NameRow, example.inspection]

table Part | label: Str {
  faults   | "Faults"
  names    | "Names"
  rulings  | "Rulings"
  report   | "Report"
}

var part = Part.faults

view Page() {
  <div class="app" on.keydown={commands.hear(event)}>
    <header class="top">
      <h1>
        <span class="emblem"><Glyph letter={'ש'}/></span>
        <span class="brand-name">"Parchment Inspection"</span>
      </h1>
      <div class="row tools"><Library on.start={@part = :faults}/><UndoButtons/></div>
      <tabs.Tabs
        id="parts"
        aria-label="Parts of the form"
        items={Part.all}
        selected={@part}
        on.select={@part = value}
      >
        view label(item) { {item.label} }
      </tabs.Tabs>
    </header>
    <main>
      if shelf.unreadable_count > 0 {
        <p class="alert warning">
          "{shelf.unreadable_count.with_noun("saved inspection", "saved inspections")} couldn’t be read, and can’t be shown."
        </p>
      }
      if not shelf.is_loading {
        <tabs.Panel id="parts">
          if @part == :report { <ReportPage key={desk.id}/> } else { <Workspace key={desk.id}/> }
        </tabs.Panel>
      }
    </main>
    <dialog.ConfirmDialog/>
    <toasts.ToastList/>
    <tooltips.Tooltips/>
  </div>
}

view Workspace() {
  <div class="workspace">
    if desk.id == desk.example_id { <Welcome/> }
    <div class="bench">
      <TextTools/>
      <Sheet/>
      <Legend/>
    </div>
    <div class="panel">
      if desk.plan.set_aside is some(by) {
        <p class="alert danger set-aside">{wording.set_aside(by)}</p>
      }
      <section class="card summary" aria-label="Letters affected"><Totals/></section>
      if @part != :names and not desk.undecided.is_empty() { <UndecidedNotice/> }
      match @part {
        :faults => <FaultsPanel/>
        :names => <NamesPanel/>
        :rulings => <RulingsPanel/>
        :report => {}
      }
      <p class="reminder muted">
        "This form never says that a parchment may be used. Only a rabbi can."
      </p>
    </div>
  </div>
}

view Welcome() {
  <p class="welcome">
    <strong>
      "A mezuzah is written in order, so rewriting one letter means erasing all that follow, and a divine name may never be erased."
    </strong>
    " Pick any letter of this made-up example to see how far its correction would reach, or press New to inspect your own."
  </p>
}

view UndecidedNotice() {
  <p class="alert warning undecided-notice">
    <span>
      "{desk.undecided.size.with_noun("word is", "words are")} spelled like a divine name, and treated as one until you decide. "
      <button class="link" on.click={@part = :names}>"Review the names"</button>
    </span>
  </p>
}
