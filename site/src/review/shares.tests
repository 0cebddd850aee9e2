import ../sample/sample { sample_class }
import ./assignment { Assignment, Submission }
import ./helpers {
  assignment_of, disguised, four_students, idiom, odd, own, rarity_of, two_friends,
}

fn figures(assignment: Assignment) -> List<Text> {
  analysis = Analysis(assignment.material)
  shares = Shares(analysis, rarity_of(analysis, quorum: assignment.quorum))
  analysis.papers.map(it => "{it.student} {shares.of_student(it.id).brief()}")
}

test "the sample's figures at a quorum of 3" {
  var sample = sample_class()
  sample.set_quorum("3")
  expect figures(sample) == [
    "Aziz 128 (51%)",
    "Bekzod 128 (51%)",
    "Dilnoza 61 (30%)",
    "Jasur 0 (0%)",
    "Kamola 61 (27%)",
    "Malika 0 (0%)",
    "Nodira 57 (27%)",
    "Timur 57 (28%)",
  ]
}

test "what she shares with one friend is added to what she shares with another" {
  var assignment = assignment_of(two_friends())
  if each(false, true) {
    assignment.revise_submission(3, "C", disguised(idiom + odd, 0, "Mine"))
  }

  expect figures(assignment) == ["A 18 (48%)", "B 16 (45%)", "C 34 (100%)"]
}

test "a token that's rare in two of her pairs counts once" {
  expect figures(assignment_of([idiom + own(1), idiom, idiom + own(3)]))
    == ["A 18 (48%)", "B 18 (100%)", "C 18 (48%)"]

  // A's two passages overlap by the last ten tokens of the idiom.
  end = "total += m * 2\nprint(total)\n"
  expect figures(assignment_of([idiom + odd + own(1), idiom + own(2), own(3) + end + odd]))
    == ["A 34 (64%)", "B 18 (48%)", "C 26 (57%)"]
}

test "a copy that she repeats is matched only once" {
  expect figures(assignment_of([odd + own(1) + odd, odd])) == ["A 16 (31%)", "B 16 (100%)"]
}

test "taught code leaves both sides of the share, and a removed student takes her pairs along" {
  var assignment = assignment_of(two_friends())
  assignment.teach_code("", odd)
  expect figures(assignment) == ["A 18 (48%)", "B 0 (0%)", "C 18 (100%)"]
  assignment.forget_lesson(assignment.material.lessons[0].id)
  assignment.remove_submission(1)
  expect figures(assignment) == ["B 16 (45%)", "C 16 (47%)"]
}

test "common code isn't in the figure" {
  expect figures(assignment_of(two_friends() + [idiom + own(4), idiom + own(5)]))
    == ["A 0 (0%)", "B 16 (45%)", "C 16 (47%)", "D 0 (0%)", "E 0 (0%)"]
}

test "a student with no tokens that count, or with no pair, has 0%" {
  expect figures(assignment_of(two_friends() + ["# later"]))
    == ["A 18 (48%)", "B 16 (45%)", "C 34 (100%)", "D 0 (0%)"]
  expect figures(assignment_of([idiom])) == ["A 0 (0%)"] and figures(assignment_of([])) == []
}

test "a pair goes in though it has too few rare tokens to be read first" {
  var codes = four_students()
  codes[1] = codes[1].replace("7", "8")
  expect figures(assignment_of(codes)) == ["A 15 (28%)", "B 15 (28%)", "C 0 (0%)", "D 0 (0%)"]
}

test "a disguise moves none of the sample's figures" (who: u8, shift: u8, comment: Text) {
  var sample = sample_class()
  before = figures(sample)
  Submission { id, student, code } = copy sample.material.submissions[who % 8]
  remark = comment.first_chars(20).replace("\r", " ")
  sample.revise_submission(id, student, disguised(code, shift, remark))
  expect figures(sample) == before
}
