// The passages that were taught in class, and who used each one.
import locale
import extra/code_view
import widgets/toasts
import ../desk
import ../review/assignment { Lesson, Refusal }
import ../review/lessons { is_partly_taught, students_with }
import ../shelf
import ./code_dialog { CodeDialog, Draft }

pub view Taught() {
  var is_pasting = false
  var refusal: Refusal? = none

  fn save(draft: Draft) {
    @refusal = desk.attempt(it => it.teach_code(draft.name, draft.code))
    @is_pasting = @refusal is not none
  }

  <div class="sheets stack">
    <div class="row">
      <p class="muted">"These passages count for nothing, in anyone's work and under any names."</p>
      <button class="primary end" on.click={@is_pasting = true}>"Paste code from class"</button>
    </div>
    for lesson in desk.material.lessons { <LessonCard lesson={lesson}/> }
    if desk.material.lessons.is_empty() {
      <div class="empty panel">
        <h2>"Nothing is marked as taught"</h2>
        <p>
          "When a pair shares something that you showed them, press “Taught in class” on that passage."
        </p>
      </div>
    }
  </div>
  if @is_pasting {
    <CodeDialog
      heading="Code from class"
      name_label="Name it, if you like"
      first={Draft {}}
      refusal={edit @refusal}
      on.save={save(value)}
      on.close={@is_pasting = false}
    />
  }
}

view LessonCard(lesson: Lesson) {
  live title = if lesson.title.is_empty() { "A passage from class" } else { lesson.title }
  live students = students_with(desk.analysis, lesson.versions)

  <section class="lesson panel stack">
    <div class="row">
      <hgroup>
        <h2>{@title}</h2>
        <p>"Used by {if @students.is_empty() { "nobody" } else { locale.list(@students) }}."</p>
      </hgroup>
      <button class="end" aria-label="Count it again: {@title}" on.click={count_again(lesson)}>
        "Count it again"
      </button>
    </div>
    <code_view.Lines text={lesson.versions[0].code} language={desk.material.language.name}/>
  </section>
}

action count_again(lesson: Lesson) {
  overlap if running

  (key, language) = (copy desk.open_key, copy desk.material.language)
  desk.change(it => it.forget_lesson(lesson.id))
  news = if is_partly_taught(desk.analysis, lesson.versions) {
    "Some of that passage still doesn't count, since another one has it too."
  } else {
    "That passage counts again."
  }

  if await toasts.show_with_button(news, "Undo") {
    shelf.change(key, it => it.restore_lesson(lesson, language))
  }
}
