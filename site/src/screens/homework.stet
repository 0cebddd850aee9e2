// Where the teacher describes an assignment, and pastes in its code.
import extra/code_view
import widgets/toasts
import ../desk
import ../reading/language { Language }
import ../review/assignment { Refusal }
import ./code_dialog { CodeDialog, Draft }
import ./file_drop { FileDrop }
import ./roster { Roster }

// This is kept outside the form, so that a look at another section doesn't lose it.
var draft = Draft {}

pub view Homework() {
  <FileDrop>
    <div class="homework">
      <div class="stack"><Details/><NewSubmission/></div>
      <Roster/>
    </div>
  </FileDrop>
}

view Details() {
  var is_editing_starter = false
  var refusal: Refusal? = none

  live starter = desk.material.starter

  fn save_starter(code: Str) {
    @refusal = desk.attempt(it => it.set_starter(code))
    @is_editing_starter = @refusal is not none
  }

  <section class="panel stack">
    <h2>"The assignment"</h2>
    <div class="details">
      <label>
        "Title"
        <input
          placeholder="Week 6, Tuesday group"
          value={desk.assignment.title}
          on.input={desk.change(it => it.set_title(value))}
        />
      </label>
      <label>
        "Language"
        <select
          value={desk.material.language}
          on.change={desk.change(it => it.set_language(value))}
        >
          for language in Language.all { <option value={language.name}>{language.label}</option> }
        </select>
      </label>
    </div>
    <div class="row">
      <p class="muted starter">
        if @starter.is_blank() {
          "Any code that you handed out won't count."
        } else {
          "Starter code: {@starter.trim_end().lines().size.with_noun("line", "lines")}, which won't count."
        }
      </p>
      <button class="end" on.click={@is_editing_starter = true}>
        if @starter.is_blank() { "Add starter code" } else { "Edit starter code" }
      </button>
    </div>
  </section>
  if @is_editing_starter {
    <CodeDialog
      heading="Starter code"
      first={Draft { code: @starter }}
      refusal={edit @refusal}
      on.save={save_starter(value.code)}
      on.close={@is_editing_starter = false}
    >
      <p class="advice">
        "Write each blank as " <code>"___"</code> ". "
        "A line with a blank that the page doesn't recognize counts as the student's."
      </p>
    </CodeDialog>
  }
}

view NewSubmission() {
  var refusal: Refusal? = none

  fn add() {
    Draft { name, code } = @draft
    @refusal = desk.attempt(it => it.add_submission(name, code))
    if @refusal is not none { return }

    toasts.show("Added {name.trim()}.", kind: :success, duration: 2s)
    @draft = Draft {}
    Window.focus("student")
  }

  <form class="panel" on.submit={add()} on.input={@refusal = none}>
    <h2>"Add a submission"</h2>
    <label>
      "Student's name" <input id="student" autocomplete="off" value={edit @draft.name}/>
    </label>
    <code_view.CodeField
      aria-label="Their code"
      placeholder="Paste their {desk.material.language.label} code here"
      language={desk.material.language.name}
      value={edit @draft.code}
    />
    if @refusal is some(refusal) { <p role="alert" class="danger">{refusal.message}</p> }
    <div class="row">
      <button class="primary" disabled={@draft == Draft {}}>"Add submission"</button>
    </div>
  </form>
}
