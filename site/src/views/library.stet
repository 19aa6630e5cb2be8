// Starting, opening and deleting inspections, and keeping them in files.
import browser
import icons { Icon }
import json
import locale
import uploads
import widgets/dialog
import widgets/menus
import widgets/toasts
import ../rules/inspection { Heading, Inspection }
import ../rules/mezuzah
import ../state/desk
import ../state/shelf
import ./draft_dialog { DraftDialog }
import ./text_editor { TextField, try_read }

action ask_to_delete() {
  skip if running

  (id, title) = (desk.id, desk.inspection.heading.shown_title())
  is_example = id == desk.example_id
  is_sure = await dialog.confirm(
    if is_example { "Put the example back as it was?" } else { "Delete “{title}”?" },
    detail: "This can’t be undone.",
    accept: if is_example { "Reset" } else { "Delete" },
    is_destructive: true,
  )

  if is_sure { desk.delete(id) }
}

fn save_file() {
  name = "{desk.inspection.heading.shown_title()}.json"
  Files.download(File([json.encode(desk.inspection)], name))
}

pub view Library(on.start) {
  var is_starting = false

  <menus.Menu class="ghost library" aria-label="Inspections" disabled={shelf.is_loading}>
    view label() {
      <Icon name={icons.scroll_text}/>
      <span class="open-title">
        if not shelf.is_loading { {desk.inspection.heading.shown_title()} }
      </span>
      <Icon name={icons.chevron_down}/>
    }
    for item in desk.listed {
      <menus.RadioItem checked={item.id == desk.id} on.click={desk.open(item.id)}>
        {item.title} <SetAsideMark id={item.id}/>
      </menus.RadioItem>
    }
    <menus.RadioItem checked={desk.id == desk.example_id} on.click={desk.open(desk.example_id)}>
      "The example" <SetAsideMark id={desk.example_id}/>
    </menus.RadioItem>
    <hr/>
    <menus.MenuItem on.click={save_file()}>"Save to a file"</menus.MenuItem>
    <menus.MenuItem on.click={ask_to_delete()}>
      if desk.id == desk.example_id { "Reset the example…" } else { "Delete this inspection…" }
    </menus.MenuItem>
  </menus.Menu>
  <button
    class="small"
    aria-label="New inspection"
    disabled={shelf.is_loading}
    on.click={@is_starting = true}
  >
    <Icon name={icons.plus}/>"New"
  </button>
  if @is_starting {
    <NewInspection
      on.close={@is_starting = false}
      on.create={
        @is_starting = false
        desk.add(value)
        on.start()
      }
    />
  }
}

view SetAsideMark(id: Str) {
  if shelf.all.get(id) is some(kept) and kept.set_aside() is not none {
    " " <span class="badge danger">"Set aside"</span>
  }
}

view NewInspection(on.create: Inspection, on.close) {
  var title = ""
  var text: Text = mezuzah.text
  var wants_copy = false

  // The example's rulings are made up, so they mustn't find their way into real work.
  live can_copy = desk.id != desk.example_id
  live is_copy = @wants_copy and @can_copy

  fn create() {
    var started = if @is_copy {
      desk.inspection.without_faults()
    } else {
      Inspection(Heading {}, try_read(@text) else return)
    }

    started.heading.title = @title.trim()
    started.heading.date = locale.local_date(Clock.now())
    on.create(started)
  }

  action open_file(file: File) {
    skip if running

    saved = await Files.read_text(file) else ""
    if json.try_decode<Inspection>(saved) is some(opened) {
      await on.create(opened)
    } else {
      toasts.show("That file isn’t an inspection that this form saved.", kind: :error)
    }
  }

  <DraftDialog label="Start an inspection" is_changed={@text != mezuzah.text} on.close={on.close()}>
    <form on.submit={create()}>
      <h2>"Start an inspection"</h2>
      <label>
        "Parchment"
        <input
          dir="auto"
          placeholder="Such as: Levy house, front door"
          autofocus
          value={edit @title}
        />
      </label>
      if @can_copy {
        <label>
          <input type="checkbox" checked={edit @wants_copy}/>
          "Keep the open inspection’s text, names and rulings"
        </label>
      }
      if not @is_copy {
        <TextField text={edit @text}/>
        if @text == mezuzah.text {
          <p class="muted">
            "This is the customary text of a mezuzah. Check it against one that you trust, or replace it."
          </p>
        }
      }
      <footer>
        <uploads.FileButton
          class="ghost"
          accept=".json"
          multiple={false}
          on.files={for file in value { open_file(file) }}
        >
          "Open a saved file"
        </uploads.FileButton>
        <button type="button" on.click={on.close()}>"Cancel"</button>
        <button class="primary" disabled={not @is_copy and try_read(@text) is none}>"Start"</button>
      </footer>
    </form>
  </DraftDialog>
}
