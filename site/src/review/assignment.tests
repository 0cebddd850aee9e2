import json

fn three_students() -> Assignment {
  var assignment = Assignment("Loops")
  for name in ["Aziz", "Лола", "Temur"] { assignment.add_submission(name, "x = 1") }
  assignment
}

fn listed(assignment: Assignment) -> List<Text> {
  assignment.discussion_list().map(it => it.student)
}

test "only Worth discussing puts students on the list, until it's taken back" {
  var assignment = three_students()
  assignment.decide(PairId { left: 1, right: 2 }, :teamwork)
  assignment.decide(PairId { left: 2, right: 3 }, :coincidence)
  expect listed(assignment) == []

  assignment.decide(PairId { left: 1, right: 3 }, :discuss)
  expect listed(assignment) == ["Aziz", "Temur"]

  assignment.decide(PairId { left: 1, right: 3 }, none)
  expect listed(assignment) == []
}

test "a student who is removed and added again starts with a clean record" {
  var assignment = three_students()
  pair = PairId { left: 1, right: 3 }
  assignment.decide(pair, :discuss)
  assignment.set_note(pair, "Ask about line 1.")
  assignment.remove_submission(3)
  assignment.add_submission("Temur", "x = 1")
  assignment.decide(pair, :discuss)
  expect listed(assignment) == [] and assignment.note(pair) == ""
}

test "a submission needs a name of its own, and some code" {
  var assignment = three_students()
  expect assignment.add_submission(" ", "x") fails Refusal.no_name
  expect assignment.add_submission(" лола ", "x") fails Refusal.name_taken
  expect assignment.add_submission("Bek", "\n") fails Refusal.no_code
  expect assignment.add_submission("Bek", "x".repeat(60_001)) fails Refusal.too_long
  expect assignment.revise_submission(1, "Temur", "x") fails Refusal.name_taken
  expect assignment == three_students()

  assignment.revise_submission(1, "AZIZ ", "a\r\nb\rc")
  expect assignment.material.submissions[0]
    == Submission { id: 1, student: "AZIZ", code: "a\nb\nc" }
}

test "a name is taken whether its й is one character or two, as in a Mac's file names" {
  var assignment = three_students()
  assignment.add_submission("Андрей", "x")
  expect assignment.add_submission("Андреи\u{306}", "x") fails Refusal.name_taken
  expect assignment.revise_submission(1, "андреи\u{306}", "x") fails Refusal.name_taken
  expect assignment.add_submission("Андреи", "x") succeeds
}

test "lessons are read again in a new language" {
  var assignment = three_students()
  assignment.teach("", [Excerpt { code: "int a", symbols: [:name, :name] }])
  assignment.set_language(:c)
  expect assignment.material.lessons[0].versions[0].symbols == [:exact("int"), :name]
}

test "a lesson that's brought back reads as if it had never gone" (
  before: List<Language>,
  meanwhile: List<Language>,
  after: List<Language>,
) {
  var kept = three_students()
  kept.teach_code("", "int a = new b; // c # d\n'e' + 1")
  for language in before { kept.set_language(language) }

  var restored = copy kept
  (lesson, then) = (copy kept.material.lessons[0], copy kept.material.language)
  restored.forget_lesson(lesson.id)
  for language in meanwhile { restored.set_language(language) }
  restored.restore_lesson(lesson, then)
  for language in after { restored.set_language(language) }

  for language in meanwhile + after { kept.set_language(language) }
  expect restored.material.lessons[0].versions[0].symbols
    == kept.material.lessons[0].versions[0].symbols
}

test "the quorum is a whole number from 3 to 100, and the last good one holds" {
  var assignment = three_students()
  for (typed, quorum) in [("3", 3), ("100", 100), (" 8 ", 8)] {
    assignment.set_quorum(typed)
    expect assignment.quorum == quorum
  }

  for typed in ["2", "101", "4.5", "4,5", "", " ", "-4", "1e1", "five", "99999999999999999999"] {
    expect assignment.set_quorum(typed) fails Refusal.not_a_quorum
    expect assignment.quorum == 8
  }
}

test "an assignment that was saved before there was a quorum has one of 4" {
  saved = json.decode<Assignment>(
    `{"title":"Loops","material":{"submissions":[{"id":1,"student":"Aziz","code":"x"}]},"next_id":2}`
  )
  expect saved.quorum == 4 and saved.material.submissions.size == 1
}

type Few = Int where 0 <= it <= 3

// A number picks a student, a lesson or what she types.
type Step =
  | title(Few)
  | language(Language)
  | starter(Few)
  | quorum(Few)
  | add(Few)
  | revise(Few, Few)
  | remove(Few)
  | teach(Few)
  | forget(Few)
  | decide(Few, Few, Verdict?)
  | note(Few, Few, Few)

fn Assignment.perform(edit self, step: Step) {
  (ids, lessons) = (@material.submissions.map(it => it.id), @material.lessons.map(it => it.id))
  match step {
    :title(n) => @set_title("Week {n}")
    :language(language) => @set_language(language)
    :starter(n) => @set_starter("x = {n}")
    :quorum(n) => @set_quorum("{n + 3}")
    :add(n) => _ = @add_submission("New {n}", "x") catch _ {}
    :revise(who, n) => _ = @revise_submission(
      ids.get(who) else return,
      "New {n}",
      "y = {n}",
    ) catch _ {}
    :remove(who) => @remove_submission(ids.get(who) else return)
    :teach(n) => @teach_code("", "int a = new b + {n}; // c")
    :forget(which) => @forget_lesson(lessons.get(which) else return)
    :decide(one, other, verdict) => @decide(pair_of(ids, one, other) else return, verdict)
    :note(one, other, n) => @set_note(pair_of(ids, one, other) else return, "?".repeat(n))
  }
}

fn pair_of(ids: [Int], one: Few, other: Few) -> PairId? {
  if one < other { PairId { left: try ids.get(one), right: try ids.get(other) } } else { none }
}

// What a tab has after some steps, and the changes that it saved.
fn worked_on(start: Assignment, steps: [Step], skipped: u32) -> (Assignment, List<Change>) {
  var now = copy start, changes = List<Change>()
  now.skip_ids(skipped)
  for step in steps {
    before = copy now
    now.perform(step)
    fresh = now.changes_since(before)
    changes.retain(old => not fresh.any(it => it.thing() == old.thing()))
    changes += fresh
  }

  (now, changes)
}

// All that she can see of an assignment, but for the students' names.
fn facts(assignment: Assignment) -> Map<Thing, Text> {
  Material { language, starter, submissions, lessons } = assignment.material
  var all = Map<Thing, Text>()
  all[:title] = assignment.title
  all[:language] = language.label
  all[:starter] = starter
  all[:quorum] = "{assignment.quorum}"
  for it in submissions { all[:item(it.id)] = it.code }
  for it in lessons { all[:item(it.id)] = it.versions[0].code }
  for pair, verdict in assignment.verdicts { all[:verdict(pair)] = verdict.label }
  for pair in assignment.noted_pairs() { all[:note(pair)] = assignment.note(pair) }
  all
}

fn reloaded(changes: [Change]) -> List<Change> {
  json.decode<List<Change>>(json.encode(changes.list()))
}

test "an assignment's saved changes give back all that one tab did" (
  earlier: List<Step>,
  steps: List<Step>,
) {
  start = worked_on(three_students(), earlier, 0).0
  (wanted, changes) = worked_on(start, steps, 1_000)

  // The sample class, or an assignment from an earlier version, has been saved whole as well.
  found = each(start, wanted).after(reloaded(changes)) else panic("it wasn't deleted")
  expect facts(found) == facts(wanted) and losses_in(changes) == []
  expect found.material.submissions == wanted.material.submissions
  expect found.material.lessons.map(it => it.versions[0].symbols)
    == wanted.material.lessons.map(it => it.versions[0].symbols)
}

test "what a tab did is kept or reported, unless another later changed the same thing" (
  earlier: List<Step>,
  steps: (List<Step>, List<Step>),
) {
  start = worked_on(three_students(), earlier.first_items(8), 0).0
  (first, first_changes) = worked_on(start, steps.0.first_items(8), 1_000)
  (second, second_changes) = worked_on(start, steps.1.first_items(8), 2_000)
  changes = first_changes + second_changes
  both = each(start, first, second).after(changes) else panic("it wasn't deleted")
  (was, kept, lost) = (facts(start), facts(both), losses_in(changes).map(it => it.thing))
  for (did, later) in [(facts(first), copy second_changes), (facts(second), List<Change>())] {
    for thing in was.keys() + did.keys() {
      if did.get(thing) == was.get(thing) or later.any(it => it.thing() == thing) { continue }
      expect (kept.get(thing) == did.get(thing)) != lost.has(thing)
    }
  }

  expect Set.of(both.material.submissions.map(it => it.student)).size
    == both.material.submissions.size
  for lesson in both.material.lessons {
    version = lesson.versions[0]
    expect version.symbols == excerpt_symbols(both.material.language, version.code)
  }
}

test "two tabs that add the same name both keep theirs" {
  changes =
    [1_000, 2_000].flat_map(skipped => worked_on(three_students(), [:add(0)], u32(skipped)).1)
  both = three_students().after(changes) else panic("it wasn't deleted")
  expect both.material.submissions[3..].map(it => it.student) == ["New 0", "New 0 (2)"]
}
