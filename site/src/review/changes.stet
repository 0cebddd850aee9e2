// Each change to an assignment is saved by itself, and names just the thing that it changed. So a
// tab that hasn't yet heard of another's change can't undo it by saving its own.
part of assignment

// Only this file can make one, so nothing gets a verdict into an assignment but by `decide`.
pub type Change { what: What }
pub Change is Json

type What =
  | title(Text)
  | language(Language)
  | starter(Text)
  | quorum(Quorum)
  | submission(Submission)
  // Its symbols are as they were read in that language.
  | lesson(lesson: Lesson, language: Language)
  // A submission or a lesson, which never have the same id.
  | removed(Int)
  | verdict(pair: PairId, verdict: Verdict?)
  | note(pair: PairId, note: Text)
  | deleted

// Of two changes to the same thing, the later wins.
pub type Thing =
  | title
  | language
  | starter
  | quorum
  | item(Int)
  | verdict(PairId)
  | note(PairId)
  | whole

pub fn Change.thing(self) -> Thing {
  match @what {
    :title(_) => :title
    :language(_) => :language
    :starter(_) => :starter
    :quorum(_) => :quorum
    :submission(submission) => :item(submission.id)
    :lesson(lesson, _) => :item(lesson.id)
    :removed(id) => :item(id)
    :verdict(pair, _) => :verdict(pair)
    :note(pair, _) => :note(pair)
    :deleted => :whole
  }
}

pub fn Change.deletion() -> Change { Change { what: :deleted } }

// Two tabs may add something at once, so each skips a random number of ids first.
pub fn Assignment.skip_ids(edit self, count: u32) { @next_id += count }

pub fn Assignment.changes_since(self, before: Assignment) -> List<Change> {
  claim every change in result {
    if change.what is :verdict(pair, verdict) { verdict == @verdicts.get(pair) }
  }

  (now, was) = (@material, before.material)
  var found = List<What>()
  if @title != before.title { found.push(:title(@title)) }
  if now.language != was.language { found.push(:language(now.language)) }
  if now.starter != was.starter { found.push(:starter(now.starter)) }
  if @quorum != before.quorum { found.push(:quorum(@quorum)) }

  (ids, old_ids) = (now.ids(), was.ids())
  found += now.submissions.filter(it => not was.submissions.has(it)).map(it => What.submission(it))
  found += now.lessons.filter(it => not old_ids.has(it.id)).map(it => What.lesson(it, now.language))
  found += old_ids.filter(id => not ids.has(id)).map(id => What.removed(id))
  found += pairs_in(@verdicts, before.verdicts)
    .filter(pair => @verdicts.get(pair) != before.verdicts.get(pair))
    .map(pair => What.verdict(pair, @verdicts.get(pair)))
  found += pairs_in(@notes, before.notes)
    .filter(pair => @note(pair) != before.note(pair))
    .map(pair => What.note(pair, @note(pair)))
  found.map(what => Change { what })
}

fn Material.ids(self) -> List<Int> { @submissions.map(it => it.id) + @lessons.map(it => it.id) }

fn pairs_in<T>(one: Map<PairId, T>, other: Map<PairId, T>) -> List<PairId> {
  one.keys() + other.keys().filter(pair => not one.has(pair))
}

// The assignment after some changes, with the oldest first, or none if it has been deleted.
pub fn Assignment.after(self, changes: [Change]) -> Assignment? {
  claim (result is none) == changes.any(change => change.what is :deleted)

  // Every verdict is one that she gave, on that very pair.
  claim if result is some(after) {
    every pair, verdict in after.verdicts {
      @verdicts.get(pair) == verdict
        or any change in changes { change.what == :verdict(pair, verdict) }
    }
  }

  if changes.any(change => change.what is :deleted) { return none }

  var replay = Replay {
    title: @title,
    material: @material,
    quorum: @quorum,
    verdicts: @verdicts,
    notes: @notes,
    next_id: @next_id,
  }

  for change in changes { replay.apply(change) }
  replay.put_in_order()
  tell_apart(edit replay.material.submissions)
  replay.drop_broken_pairs()
  Replay { title, material, quorum, verdicts, notes, next_id } = take replay
  Assignment { title, material, quorum, verdicts, notes, next_id }
}

// An assignment partway through its changes. It can't be an Assignment yet, since a verdict may
// come before its student's latest change, and since only `decide` may add a verdict to one.
type Replay {
  title: Text,
  material: Material,
  quorum: Quorum,
  verdicts: Map<PairId, Verdict>,
  notes: Map<PairId, Text>,
  next_id: Int,
}

fn Replay.apply(edit self, change: Change) {
  if change.thing() is :item(id) {
    @material.submissions.retain(it => it.id != id)
    @material.lessons.retain(it => it.id != id)
    @next_id = max(@next_id, id + 1)
  }

  match change.what {
    :title(text) => @title = text
    :language(language) => @material.set_language(language)
    :starter(code) => @material.starter = code
    :quorum(number) => @quorum = number
    :submission(submission) => @material.submissions.push(submission)
    :lesson(lesson, language) =>
      @material.lessons.push(lesson.read_in(language, @material.language))
    :verdict(pair, some(verdict)) => @verdicts[pair] = verdict
    :verdict(pair, none) => _ = @verdicts.swap_remove(pair)
    :note(pair, note) => @notes[pair] = note
    :removed(_) | :deleted => return
  }
}

// Every tab has to agree on which of a pair comes first.
fn Replay.put_in_order(edit self) {
  @material.submissions.sort_by(it => it.id)
  @material.lessons.sort_by(it => it.id)
}

// Another tab may have removed one of a pair's students. `losses_in` reports what goes here.
fn Replay.drop_broken_pairs(edit self) {
  ids = Set.of(@material.submissions.map(it => it.id))
  @verdicts.retain((pair, _) => ids.has(pair.left) and ids.has(pair.right))
  @notes.retain((pair, _) => ids.has(pair.left) and ids.has(pair.right))
}

// Two tabs may each have taken the same name.
fn tell_apart(edit submissions: List<Submission>) {
  claim submissions.map(it => it.id) == (old submissions).map(it => it.id)

  var taken = Set<Text>()
  for edit submission in submissions {
    var name = copy submission.student, number = 1
    while not taken.add(unicode.name_key(name)) {
      number += 1
      name = "{submission.student} ({number})"
    }

    submission.student = name
  }
}

// A change that another tab left no place for.
pub data Loss { thing: Thing, message: Text }

// A tab that removes a student takes back the verdicts and notes that it knows of, so any that are
// left were made without its knowing. So is anything that's left of a deleted assignment.
pub fn losses_in(changes: [Change]) -> List<Loss> {
  latest = Map.of(changes, change => (change.thing(), change.what))
  var losses = List<Loss>()
  for thing, what in latest {
    if latest.has(:whole) and thing != :whole {
      work = what.work() else "A change"
      losses.push(Loss { thing, message: "{work}: its assignment was deleted." })
    } else if what.work() is some(work)
        and thing is :verdict(pair) | :note(pair)
        and [pair.left, pair.right].any(id => latest.get(:item(id)) is some(:removed(_))) {
      losses.push(Loss { thing, message: "{work}: one of its students was removed." })
    }
  }

  losses
}

// What she entered, or none if she took something away.
fn What.work(self) -> Text? {
  match self {
    :title(title) => "The title “{title}”"
    :language(language) => "The language {language.label}"
    :starter(_) => "The starter code"
    :quorum(quorum) => "The setting of {quorum} students"
    :submission(submission) => "{submission.student}'s submission"
    :lesson(_, _) => "A passage from class"
    :verdict(_, some(verdict)) => "Your verdict “{verdict.label}”"
    :note(_, note) if not note.is_blank() => "Your note “{note}”"
    :verdict(_, none) | :note(_, _) | :removed(_) | :deleted => none
  }
}
