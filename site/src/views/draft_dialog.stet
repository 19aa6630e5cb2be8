// The dialog around a form in which a long text may be typed.
import widgets/dialog

// Escape is easily pressed by mistake, so it asks before it throws away a changed text.
pub view DraftDialog(label: Str, is_changed: Bool, on.close, children: view()) {
  action escape() {
    skip if running

    if is_changed {
      is_sure = await dialog.confirm(
        "Discard your changes to the text?",
        accept: "Discard",
        decline: "Keep editing",
        is_destructive: true,
      )

      if not is_sure {
        // Chromium may pass the Escape that declined on to this dialog. Waiting has it skipped.
        await sleep(0ms)
        return
      }
    }

    await on.close()
  }

  <dialog.AlertDialog class="text-dialog" aria-label={label} on.close={escape()}>
    children()
  </dialog.AlertDialog>
}
