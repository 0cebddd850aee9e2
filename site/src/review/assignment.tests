import json

fn three_students() -> Assignment {
  var assignment = Assignment("Loops")
  for name in ["Aziz", "Лола", "Temur"] { assignment.add_submission(name, "x = 1") }
  assignment
}

fn listed(assignment: Assignment) -> List<Text> {
  assignment.discussion_list().map(it => it.student)
}

test "only Worth discussing puts students on the list, until it's taken back" {
  var assignment = three_students()
  assignment.decide(PairId { left: 1, right: 2 }, :teamwork)
  assignment.decide(PairId { left: 2, right: 3 }, :coincidence)
  expect listed(assignment) == []

  assignment.decide(PairId { left: 1, right: 3 }, :discuss)
  expect listed(assignment) == ["Aziz", "Temur"]

  assignment.decide(PairId { left: 1, right: 3 }, none)
  expect listed(assignment) == []
}

test "a student who is removed and added again starts with a clean record" {
  var assignment = three_students()
  pair = PairId { left: 1, right: 3 }
  assignment.decide(pair, :discuss)
  assignment.set_note(pair, "Ask about line 1.")
  assignment.remove_submission(3)
  assignment.add_submission("Temur", "x = 1")
  assignment.decide(pair, :discuss)
  expect listed(assignment) == [] and assignment.note(pair) == ""
}

test "a submission needs a name of its own, and some code" {
  var assignment = three_students()
  expect assignment.add_submission(" ", "x") fails Refusal.no_name
  expect assignment.add_submission(" лола ", "x") fails Refusal.name_taken
  expect assignment.add_submission("Bek", "\n") fails Refusal.no_code
  expect assignment.add_submission("Bek", "x".repeat(60_001)) fails Refusal.too_long
  expect assignment.revise_submission(1, "Temur", "x") fails Refusal.name_taken
  expect assignment == three_students()

  assignment.revise_submission(1, "AZIZ ", "a\r\nb\rc")
  expect assignment.material.submissions[0]
    == Submission { id: 1, student: "AZIZ", code: "a\nb\nc" }
}

test "a name is taken whether its й is one character or two, as in a Mac's file names" {
  var assignment = three_students()
  assignment.add_submission("Андрей", "x")
  expect assignment.add_submission("Андреи\u{306}", "x") fails Refusal.name_taken
  expect assignment.revise_submission(1, "андреи\u{306}", "x") fails Refusal.name_taken
  expect assignment.add_submission("Андреи", "x") succeeds
}

test "lessons are read again in a new language" {
  var assignment = three_students()
  assignment.teach("", [Excerpt { code: "int a", symbols: [:name, :name] }])
  assignment.set_language(:c)
  expect assignment.material.lessons[0].versions[0].symbols == [:exact("int"), :name]
}

test "a lesson that's brought back reads as if it had never gone" (
  before: List<Language>,
  meanwhile: List<Language>,
  after: List<Language>,
) {
  var kept = three_students()
  kept.teach_code("", "int a = new b; // c # d\n'e' + 1")
  for language in before { kept.set_language(language) }

  var restored = copy kept
  (lesson, then) = (copy kept.material.lessons[0], copy kept.material.language)
  restored.forget_lesson(lesson.id)
  for language in meanwhile { restored.set_language(language) }
  restored.restore_lesson(lesson, then)
  for language in after { restored.set_language(language) }

  for language in meanwhile + after { kept.set_language(language) }
  expect restored.material.lessons[0].versions[0].symbols
    == kept.material.lessons[0].versions[0].symbols
}

test "the quorum is a whole number from 3 to 100, and the last good one holds" {
  var assignment = three_students()
  for (typed, quorum) in [("3", 3), ("100", 100), (" 8 ", 8)] {
    assignment.set_quorum(typed)
    expect assignment.quorum == quorum
  }

  for typed in ["2", "101", "4.5", "4,5", "", " ", "-4", "1e1", "five", "99999999999999999999"] {
    expect assignment.set_quorum(typed) fails Refusal.not_a_quorum
    expect assignment.quorum == 8
  }
}

test "an assignment that was saved before there was a quorum has one of 4" {
  saved = json.decode<Assignment>(
    `{"title":"Loops","material":{"submissions":[{"id":1,"student":"Aziz","code":"x"}]},"next_id":2}`
  )
  expect saved.quorum == 4 and saved.material.submissions.size == 1
}
