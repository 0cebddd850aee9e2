import ../sample/sample { sample_class }
import ./analysis { Analysis }
import ./assignment { Assignment, Submission }
import ./helpers { assignment_of, disguised, four_students, idiom, odd, own, rarity_of }

fn rows(assignment: Assignment) -> (List<Text>, List<Text>) {
  analysis = Analysis(assignment.material)
  rarity = rarity_of(analysis, quorum: assignment.quorum)
  noted = assignment.noted_pairs()
  groups = Groups(analysis.queue(assignment.verdicts, noted), rarity, assignment.verdicts, noted)
  (groups.first.map(it => row(it, rarity)), groups.rest.map(it => row(it, rarity)))
}

fn row(pair: Pair, rarity: Rarity) -> Text { "{pair.names()} {pair.score}% {rarity.in_pair(pair)}" }

const six_pairs = ["A & B", "A & C", "A & D", "B & C", "B & D", "C & D"]

test "in the sample, the three pairs who copied come first" {
  (first, rest) = rows(sample_class())
  expect first == ["Aziz & Bekzod 81% 131", "Dilnoza & Kamola 63% 61", "Nodira & Timur 28% 57"]
  expect rest.size == 19 and rest[0] == "Jasur & Malika 68% 0"
}

test "the sort that seven students have is rare at a quorum of 8" {
  var sample = sample_class()
  for (quorum, rare) in [(3, 128), (7, 133)] {
    sample.set_quorum("{quorum}")
    expect rows(sample).0[0] == "Aziz & Bekzod 81% {rare}"
  }

  sample.set_quorum("8")
  (first, rest) = rows(sample)
  expect first.size == 22 and rest == []
  expect first[..4] == [
    "Aziz & Bekzod 81% 203",
    "Dilnoza & Kamola 63% 133",
    "Aziz & Kamola 31% 75",
    "Bekzod & Kamola 31% 75",
  ]
}

test "16 rare tokens put a pair first, and ties go by score" {
  var assignment = assignment_of(four_students())
  others = six_pairs[1..5].map(it => "{it} 40%")
  expect rows(assignment) == (["A & B 64% 16"], ["C & D 48% 0"] + others.map(it => "{it} 0"))
  assignment.set_quorum("5")
  expect rows(assignment) == (["A & B 64% 34", "C & D 48% 18"] + others.map(it => "{it} 18"), [])
}

test "15 don't, and nor does code that was taught" {
  var assignment = assignment_of(four_students())
  assignment.revise_submission(2, "B", idiom + odd.replace("7", "8") + own(2))
  (first, rest) = rows(assignment)
  expect first == [] and rest.size == 6 and rest[0] == "A & B 62% 15"

  assignment.revise_submission(2, "B", idiom + odd + own(2))
  assignment.teach_code("", odd)
  expect rows(assignment) == ([], six_pairs.map(it => "{it} 48% 0"))
}

test "the idiom is rare once only three have it, though one has it twice" {
  var assignment = assignment_of(four_students())
  assignment.remove_submission(4)
  assignment.revise_submission(3, "C", idiom + idiom + own(3))
  expect rows(assignment) == (["A & B 64% 34", "A & C 33% 18", "B & C 33% 18"], [])
}

test "the end of the idiom isn't rare, though one of the two has only its end" {
  var assignment = assignment_of(four_students() + [idiom + own(5)])
  assignment.revise_submission(2, "B", "    total += m * 2\nprint(total)\n" + odd + own(2))
  expect rows(assignment).0 == ["A & B 53% 16"]
}

test "a score of 80 puts a pair first, with no rare token" {
  ends = ["1, 1,", "2, 2, 2", "3, 3, 3", "4, 4, 4"]
  expect rows(assignment_of(ends.map(end => idiom + end)))
    == (six_pairs[..3].map(it => "{it} 80% 0"), six_pairs[3..].map(it => "{it} 78% 0"))
}

test "so does a note or Worth discussing, even with nothing shared, and no other verdict does" {
  var assignment = assignment_of([own(1), own(2)])
  pair = PairId { left: 1, right: 2 }
  (verdict, note) = (each(Verdict.coincidence, Verdict.teamwork, Verdict.discuss), each(" ", "?"))
  assignment.decide(pair, verdict)
  assignment.set_note(pair, note)
  only: List<Text> = ["A & B 0% 0"]
  expect rows(assignment)
    == if verdict == :discuss or note == "?" { (only, []) } else { ([], only) }
}

test "a disguise moves none of the sample's rare tokens or groups" (
  who: u8,
  shift: u8,
  comment: Text,
) {
  var sample = sample_class()
  before = rows(sample)
  Submission { id, student, code } = copy sample.material.submissions[who % 8]
  sample.revise_submission(
    id,
    student,
    disguised(code, shift, comment.first_chars(20).replace("\r", " ")),
  )
  expect rows(sample) == before
}
