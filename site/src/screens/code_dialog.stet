// A dialog for pasting or correcting some code.
import extra/code_view
import widgets/dialog
import widgets/shortcuts
import widgets/toasts
import ../desk
import ../review/assignment { Refusal }

pub data Draft { name: Text = "", code: Text = "" }

// Tab indents in the code field, so it never gets to Save.
const save_keys = "mod+enter"

// There's a field for the name only if it has a label. Any children go below the heading.
pub view CodeDialog(
  heading: Str,
  name_label: Str = "",
  first: Draft,
  on.save: Draft,
  on.close,
  edit refusal: Refusal?,
  children: view(),
) {
  var draft = first

  action cancel() {
    skip if running

    if @draft == first
        or await dialog.confirm(
          "Discard your changes?",
          accept: "Discard",
          decline: "Keep editing",
          is_destructive: true,
        ) {
      @refusal = none
      await on.close()
    }
  }

  // A drop zone may be round this dialog, and would take any file for a student's homework.
  <dialog.Dialog
    class="for-code"
    aria-label={heading}
    on.close={cancel()}
    on.dragover.prevent={event.stop_propagation()}
    on.drop={
      if event.files.is_empty() { return }
      event.prevent_default()
      event.stop_propagation()
      toasts.show("Open the file, and paste its code here.")
    }
  >
    <form
      on.submit={on.save(@draft)}
      on.input={@refusal = none}
      on.keydown={
        if shortcuts.keys_of(event) != save_keys { return }
        event.prevent_default()
        on.save(@draft)
      }
    >
      <h2>{heading}</h2>
      children()
      if not name_label.is_empty() {
        <label>{name_label} <input value={edit @draft.name}/></label>
      }
      <code_view.CodeField
        aria-label="Code"
        language={desk.material.language.name}
        value={edit @draft.code}
      />
      <small class="keys muted">
        "To save from the keyboard, press " <shortcuts.KeyCaps keys={save_keys}/>
      </small>
      if @refusal is some(refusal) { <p role="alert" class="danger">{refusal.message}</p> }
      <footer>
        <button type="button" on.click={cancel()}>"Cancel"</button>
        <button class="primary">"Save"</button>
      </footer>
    </form>
  </dialog.Dialog>
}
