// The table of submissions, with how much of each one counts, and how much is rare shared code.
import fields
import icons { Icon }
import extra/data_table
import widgets/dialog
import ../desk
import ../review/assignment { Refusal, Submission }
import ./code_dialog { CodeDialog, Draft }

data Entry {
  id: Int,
  student: Text,
  own: Int,
  starter: Int,
  taught: Int,
  // The column shows the first of these, and sorts by the second.
  rare_shared: Text,
  rare_percent: Int,
}

pub Entry is fields.Fields

pub view Roster() {
  var editing: Submission? = none
  var refusal: Refusal? = none

  live entries = desk.analysis.papers.map(paper => Entry {
    id: paper.id,
    student: paper.student,
    own: paper.count(:own),
    starter: paper.count(:starter),
    taught: paper.count(:taught),
    rare_shared: desk.shares.of_student(paper.id).brief(),
    rare_percent: desk.shares.of_student(paper.id).percent(),
  })

  live columns = [
    data_table.column("student", "Student", cell_class: "wrap"),
    data_table.column("own", "Tokens that count", width: 156, numeric: true),
    data_table.column("starter", "Starter", width: 88, numeric: true),
    data_table.column("taught", "Taught", width: 88, numeric: true),
    data_table.column("rare_percent", "Rare shared", width: 124, numeric: true, cell_class: "wrap"),
    data_table.actions_column("Actions", width: 88),
  ]

  live table = data_table.table(@entries, entry => "{entry.id}", @columns, is_paged: false)

  fn save(id: Int, draft: Draft) {
    @refusal = desk.attempt(it => it.revise_submission(id, draft.name, draft.code))
    if @refusal is none { @editing = none }
  }

  <section class="panel stack">
    <div class="row">
      <h2>"Submissions"</h2>
      if @entries.size >= 2 {
        <button class="end" on.click={desk.show(:pairs)}>
          "See the pairs"<Icon name={icons.arrow_right}/>
        </button>
      }
    </div>
    <data_table.Table
      table={@table}
      label="Submissions"
      empty="Nobody's homework is here yet."
      style.max-height="75vh"
    >
      view cell(entry, field) {
        if field == "actions" {
          <Actions
            entry={entry}
            on.revise={@editing = desk.material.submissions.first_where(it => it.id == entry.id)}
          />
        } else if field == "rare_percent" {
          {entry.rare_shared}
        } else {
          "{@table.cell_text(entry, field)}"
        }
      }
    </data_table.Table>
    <small class="muted">
      "“Rare shared” is how many of a student's tokens that count are shared and rare in any of "
      "their pairs, and it doesn't tell who copied from whom, or whether anyone did."
    </small>
    <small class="muted">"A token is a word, a number, a string or a punctuation mark."</small>
  </section>
  if @editing is some(submission) {
    <CodeDialog
      heading="Edit submission"
      name_label="Name"
      first={Draft { name: submission.student, code: submission.code }}
      refusal={edit @refusal}
      on.save={save(submission.id, value)}
      on.close={@editing = none}
    />
  }
}

view Actions(entry: Entry, on.revise) {
  <span class="row-buttons">
    <button
      class="ghost icon small"
      aria-label="Edit {entry.student}"
      data-tip="Edit"
      on.click={on.revise()}
    >
      <Icon name={icons.pencil}/>
    </button>
    <button
      class="ghost icon small"
      aria-label="Remove {entry.student}"
      data-tip="Remove"
      on.click={ask_to_remove(entry)}
    >
      <Icon name={icons.trash_2}/>
    </button>
  </span>
}

action ask_to_remove(entry: Entry) {
  skip if running

  detail = "Your verdicts and notes on their pairs go too."
  if await dialog.confirm(
    "Remove {entry.student}?",
    detail: detail,
    accept: "Remove",
    is_destructive: true,
  ) {
    desk.change(it => it.remove_submission(entry.id))
  }
}
