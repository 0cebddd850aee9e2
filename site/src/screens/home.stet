// The first screen, which says what the page is for and lists the saved assignments.
import icons { Icon }
import widgets/dialog
import ../desk
import ../review/analysis { Analysis }
import ../review/assignment { Assignment, Material, Submission, first_quorum }
import ../review/census { Census }
import ../review/passages { passages }
import ../review/rarity { Rarity }
import ../sample/sample { sample_class }
import ../shelf
import ./code { Evidence }

pub view Home() {
  <main>
    <p class="name"><img src="/icon.svg" alt=""/>"Lookalike Homework Pairs"</p>
    <div class="hero">
      <div class="stack">
        <h1>"Who needs a " <mark>"conversation"</mark> " about copying?"</h1>
        <p class="lead">
          "Paste in your students' programs, and see which pairs share code once names, spacing and "
          "comments are set aside. The page finds the evidence, and you decide what it means."
        </p>
        <div class="row">
          <button class="primary" on.click={desk.start(Assignment(""))}>
            "Start an assignment"
          </button>
          <button on.click={desk.start(sample_class())}>"Try a sample class"</button>
        </div>
        <small class="row muted"><Icon name={icons.lock}/>"Nothing leaves this browser."</small>
      </div>
      <Demonstration/>
    </div>
    if shelf.all.is_empty() { <Steps/> } else { <Shelf/> }
  </main>
}

const original = """
  def average(marks):
      total = 0
      for mark in marks:
          total += mark
      return total / len(marks)
  """

const disguised = """
  def ortacha(baholar):
      jami=0
      # hammasini qo'shamiz
      for b in baholar:
          jami+=b
      return jami/len(baholar)
  """

view Demonstration() {
  live analysis = Analysis(Material {
    submissions: [
      Submission { id: 1, student: "Aziz", code: original },
      Submission { id: 2, student: "Bekzod", code: disguised },
    ],
  })

  live pair = @analysis.pairs[0]
  live rarity = Rarity(Census(@analysis.papers), @analysis.pairs, first_quorum)

  <figure>
    <figcaption>"New names and a new comment" <b>"{@pair.score}% alike"</b></figcaption>
    <Evidence pair={@pair} passage={passages(@pair, @rarity)[0]}/>
  </figure>
}

view Steps() {
  <ol class="steps">
    <li>
      <h2>"Paste the homework"</h2>
      <p>
        "Python, JavaScript, Java, C or C++. The starter code that you handed out counts for nothing."
      </p>
    </li>
    <li>
      <h2>"Go through the pairs"</h2>
      <p>
        "If a shared passage came from your own whiteboard, mark it as taught, and every pair is scored again."
      </p>
    </li>
    <li>
      <h2>"Leave with your notes"</h2>
      <p>
        "Only your verdict puts a student on the list. Print the evidence, and take it to the conversation."
      </p>
    </li>
  </ol>
}

view Shelf() {
  <section class="panel stack">
    <h2>"Your assignments"</h2>
    <ul class="list shelf">
      for (key, assignment) in shelf.all key key {
        <ShelfRow id={key} assignment={assignment}/>
      }
    </ul>
  </section>
}

view ShelfRow(id: Str, assignment: Assignment) {
  live title = "{assignment.shown_title()}"
  live submissions = assignment.material.submissions.size.with_noun("submission", "submissions")

  <li>
    <div>
      <b>{@title}</b>
      <small>
        "{assignment.material.language.label} · {@submissions} · {assignment.discussion_list().size} to talk to"
      </small>
    </div>
    <button aria-label="Open {@title}" on.click={desk.open(id)}>"Open"</button>
    <button
      class="ghost icon"
      aria-label="Delete {@title}"
      data-tip="Delete"
      on.click={ask_to_delete(id, @title)}
    >
      <Icon name={icons.trash_2}/>
    </button>
  </li>
}

action ask_to_delete(key: Text, title: Text) {
  skip if running

  detail = "Its submissions, verdicts and notes will be gone for good."
  if await dialog.confirm(
    "Delete “{title}”?",
    detail: detail,
    accept: "Delete",
    is_destructive: true,
  ) {
    shelf.delete(key)
  }
}
