// An assignment is all that the teacher enters and decides. Scores aren't kept here, and this file
// can't see them, so no score can ever put a student on the discussion list.
import json { Json }
import unicode
import ../reading/excerpts { excerpt_symbols }
import ../reading/language { Language }
import ../reading/pieces { Symbol }

part changes, old_lessons

// This is some 2,000 lines. A file that's larger is more likely to be data than homework.
pub const max_code_bytes = 60_000

// A lesson of fewer tokens, such as `x = 0`, would be found all over every submission.
pub const shortest_lesson = 6

// Code is common if at least this many students have it. With 2, all shared code would be.
pub type Quorum = Int where 3 <= it <= 100

pub const first_quorum: Quorum = 4

pub data Submission { key id: Int, student: Text, code: Text }

// A passage that was taught in class. If starter code runs through it, it has a version with that
// and one without. The first is the one that's shown.
pub data Lesson { key id: Int, title: Text, versions: List<Excerpt> }

// An excerpt may begin in the middle of a statement, so it keeps the symbols that it had there.
pub data Excerpt { code: Text, symbols: List<Symbol>, as_taught: Reading? = none }

// Once the language has been changed, this keeps those symbols in case it's changed back.
pub data Reading { language: Language, symbols: List<Symbol> }

// Everything that a score depends on.
pub data Material {
  language: Language = :python,
  starter: Text = "",
  submissions: List<Submission> = [],
  lessons: List<Lesson> = [],
}

// The ids of two submissions.
pub data PairId { left: Int, right: Int }

pub fn PairId.has(self, id: Int) -> Bool { @left == id or @right == id }

pub table Verdict | label: Str {
  coincidence     | "Coincidence"
  teamwork        | "Allowed teamwork"
  discuss         | "Worth discussing"
}

pub table Refusal | message: Str {
  no_name         | "Give the student's name."
  name_taken      | "There's already a submission under that name."
  no_code         | "There's no code here."
  too_long        | "That's too long to be homework. The limit is 60 kB."
  too_short       | "That's too little code to recognize."
  not_a_quorum    | "Give a whole number from 3 to 100."
  removed         | "This can't be saved, since the submission was removed in another tab."
}

pub type Assignment {
  pub readonly title: Text,
  pub readonly material: Material = Material {},
  pub readonly quorum: Quorum = first_quorum,
  pub readonly verdicts: Map<PairId, Verdict> = Map(),
  notes: Map<PairId, Text> = Map(),
  next_id: Int = 1,
}
  // An id is never used again, so a new student can't inherit a verdict.
  claim every submission in @material.submissions { submission.id < @next_id }
  // allow(slow-guard): a class is small, and its every pair is compared anyway.
  claim every later in 0..@material.submissions.size {
    every earlier in 0..later {
      @material.submissions[earlier].id != @material.submissions[later].id
    }
  }
  claim every pair, _ in @verdicts { pair.left < @next_id and pair.right < @next_id }
  // Nothing but a verdict puts a student on the discussion list.
  claim every method except [decide] {
    every submission in @material.submissions {
      if @is_flagged(submission.id) {
        (old self).has_student(submission.id) and (old self).is_flagged(submission.id)
      }
    }
  }
  // A verdict stands until the teacher changes it or removes a student.
  claim every method except [decide, remove_submission] { identical(@verdicts, old @verdicts) }
  // So does a note.
  claim every method except [set_note, remove_submission] { identical(@notes, old @notes) }
  // What was given stays given, until the teacher says otherwise.
  claim every method except [set_starter] { @material.starter == old @material.starter }
  claim every method except [teach, teach_code, forget_lesson, restore_lesson, set_language] {
    @material.lessons == old @material.lessons
  }
  claim every method except [set_quorum] { @quorum == old @quorum }

pub Assignment is Json

pub fn Assignment.new(title: Str) -> Assignment {
  claim result.verdicts.is_empty() and result.quorum == 4

  Assignment { title }
}

pub fn Assignment.set_title(edit self, title: Str) { @title = title }

pub fn Assignment.set_quorum(edit self, typed: Str) {
  claim succeeds == (typed.trim().to_int() is some(number) and 3 <= number <= 100)
  claim if fails { @quorum == old @quorum } else { typed.trim().to_int() == some(Int(@quorum)) }

  // It changes no verdict or note, and nothing that a score depends on.
  claim identical(self, Assignment { ..old self, quorum: @quorum })

  number = typed.trim().to_int() else fail Refusal.not_a_quorum
  @quorum = Quorum.of(number) else fail Refusal.not_a_quorum
}

pub fn Assignment.shown_title(self) -> Str {
  if @title.is_blank() { "Untitled assignment" } else { @title.trim() }
}

fn Assignment.has_student(self, id: Int) -> Bool { @material.submissions.any(it => it.id == id) }

fn Assignment.is_flagged(self, id: Int) -> Bool {
  @verdicts.any((pair, verdict) => verdict == :discuss and pair.has(id))
}

pub fn Assignment.discussion_list(self) -> List<Submission> {
  claim every student: Submission {
    result.has(student)
      == (@material.submissions.has(student) and any pair, verdict in @verdicts {
        verdict == :discuss and (pair.left == student.id or pair.right == student.id)
      })
  }

  @material.submissions.filter(submission => @is_flagged(submission.id))
}

// Records the teacher's verdict on a pair, or takes it back.
pub fn Assignment.decide(edit self, pair: PairId, verdict: Verdict?) {
  claim every other: PairId {
    other == pair or @verdicts.get(other) == (old @verdicts).get(other)
  }

  claim if @has_student(pair.left) and @has_student(pair.right) { @verdicts.get(pair) == verdict }
  claim if not (@has_student(pair.left) and @has_student(pair.right)) { identical(self, old self) }
  claim @material == old @material

  if not @has_student(pair.left) or not @has_student(pair.right) { return }
  if verdict is some(chosen) { @verdicts[pair] = chosen } else { _ = @verdicts.swap_remove(pair) }
}

pub fn Assignment.note(self, pair: PairId) -> Text { @notes.get(pair) else "" }

pub fn Assignment.set_note(edit self, pair: PairId, note: Str) {
  claim @note(pair) == note
  claim every other: PairId { other == pair or @note(other) == (old self).note(other) }

  @notes[pair] = note
}

pub fn Assignment.noted_pairs(self) -> Set<PairId> {
  claim every pair: PairId { result.has(pair) == not @note(pair).is_blank() }

  Set.of(@notes.keys().filter(pair => not @note(pair).is_blank()))
}

pub fn Assignment.add_submission(edit self, student: Str, code: Str) {
  submission = checked(@material.submissions, @next_id, student, code)
  @next_id += 1
  @material.submissions.push(submission)
}

// Corrects a name or the code. The teacher's verdicts stand.
pub fn Assignment.revise_submission(edit self, id: Int, student: Str, code: Str) {
  position = @material.submissions.find_where(it => it.id == id) else fail Refusal.removed
  @material.submissions[position] = checked(@material.submissions, id, student, code)
}

fn checked(submissions: [Submission], id: Int, student: Str, code: Str) -> Submission {
  name = unicode.trim(student)
  if name.is_empty() { fail Refusal.no_name }
  if submissions.any(it => it.id != id and is_same_name(it.student, name)) {
    fail Refusal.name_taken
  }

  if code.is_blank() { fail Refusal.no_code }
  Submission { id, student: name, code: tidied(code) }
}

fn is_same_name(one: Str, other: Str) -> Bool { unicode.name_key(one) == unicode.name_key(other) }

// Code is kept with plain line breaks, whichever system it came from.
fn tidied(code: Str) -> Text {
  if code.size > max_code_bytes { fail Refusal.too_long }
  code.replace("\r\n", "\n").replace("\r", "\n")
}

// The verdicts and notes about this student go too.
pub fn Assignment.remove_submission(edit self, id: Int) {
  claim every pair: PairId {
    @verdicts.get(pair)
      == if pair.left == id or pair.right == id { none } else { (old @verdicts).get(pair) }
  }

  claim every pair: PairId {
    @notes.get(pair)
      == if pair.left == id or pair.right == id { none } else { (old @notes).get(pair) }
  }

  @material.submissions.retain(it => it.id != id)
  @verdicts.retain((pair, _) => not pair.has(id))
  @notes.retain((pair, _) => not pair.has(id))
}

pub fn Assignment.set_starter(edit self, code: Str) { @material.starter = tidied(code) }

pub fn Assignment.set_language(edit self, language: Language) { @material.set_language(language) }

fn Material.set_language(edit self, language: Language) {
  @lessons = @lessons.map(lesson => lesson.read_in(@language, language))
  @language = language
}

fn Lesson.read_in(take self, from: Language, to: Language) -> Lesson {
  if from != to { read_again(edit @versions, from, to) }
  self
}

fn read_again(edit versions: List<Excerpt>, from: Language, to: Language) {
  for edit version in versions {
    if version.as_taught is none {
      version.as_taught = Reading { language: from, symbols: version.symbols }
    }

    version.symbols = match version.as_taught {
      some(first) if first.language == to => first.symbols
      else => excerpt_symbols(to, version.code)
    }
  }
}

// Returns the lesson's id.
pub fn Assignment.teach(edit self, title: Str, versions: [Excerpt]) -> ignorable Int {
  claim @material.lessons.last() is some(lesson)
    and lesson.id == result
    and lesson.versions == versions
  claim @material.lessons[..@material.lessons.size - 1] == old @material.lessons

  id = @next_id
  @next_id += 1
  @material.lessons.push(Lesson { id, title: unicode.trim(title), versions })
  id
}

pub fn Assignment.teach_code(edit self, title: Str, pasted: Str) {
  claim @material.lessons.size == old @material.lessons.size + if succeeds { 1 } else { 0 }
  claim @material.lessons.starts_with(old @material.lessons)
  claim if succeeds {
    @material.lessons.last() is some(lesson)
      and lesson.versions.size == 1
      and lesson.versions[0].code == tidied(pasted)
      and lesson.versions[0].symbols == excerpt_symbols(@material.language, lesson.versions[0].code)
  }

  code = tidied(pasted)
  symbols = excerpt_symbols(@material.language, code)
  if symbols.size < shortest_lesson { fail Refusal.too_short }
  @teach(title, [Excerpt { code, symbols }])
}

pub fn Assignment.forget_lesson(edit self, id: Int) {
  claim every lesson: Lesson {
    @material.lessons.has(lesson) == ((old @material.lessons).has(lesson) and lesson.id != id)
  }

  @material.lessons.retain(it => it.id != id)
}

// Brings back a lesson that was forgotten while the assignment was in that language.
pub fn Assignment.restore_lesson(edit self, lesson: Lesson, language: Language) {
  claim @material.lessons.size == old @material.lessons.size + 1
  claim @material.lessons.starts_with(old @material.lessons)

  @teach(lesson.title, lesson.read_in(language, @material.language).versions)
}
