import ../reading/language { Language }
import ../reading/tokens { symbols }
import ../sample/sample { sample_class }
import ./assignment { Assignment, Lesson, Material }
import ./helpers { assignment_of, c_answer, c_starter, class_of, line, long_index }

fn after_teaching(take material: Material, versions: [Excerpt]) -> Analysis {
  material.lessons.push(Lesson { id: 99, title: "", versions })
  Analysis(material)
}

test "teaching some lines of a passage leaves the others to count" {
  material = class_of([line(1) + line(2) + line(3), line(4) + line(1) + line(2) + line(3), line(2)])
  pair = Analysis(material).pairs[0]
  part = part_on(pair, pair.found.runs[0], LineRange { first: 2, last: 2 })
  expect part == Run { left: 20, right: 40, size: 20 }

  after = after_teaching(material, versions_of(pair, part))
  expect after.pairs.map(it => it.score) == [80, 0, 0]
  expect students_with(after, versions_of(pair, part)) == ["A", "B", "C"]
}

test "a passage is taught on both sides, even if starter code runs through only one" {
  (top, bottom) = ("a = [1, 2, 3, 4]\n", "b = (5, 6, 7, 8)\n")
  material = class_of([top + "import os\n" + bottom, top + bottom], starter: "import os")
  pair = Analysis(material).pairs[0]
  expect pair.score == 100
  expect after_teaching(material, versions_of(pair, pair.found.runs[0])).papers
    .all(it => it.own.is_empty())
}

test "a taught passage stops counting for two others, who left the starter's `pass` in it" {
  starter = "def f(a):\n  pass\ndef g(a):\n  pass\n"
  tidy = "def f(a):\n  return a[0] * 2 + 1\ndef g(a):\n  return a[1] / 3 - 4\n"
  untidy = tidy.replace("def g", "  pass\ndef g")
  material = class_of([tidy, tidy, untidy, untidy], starter: starter)
  pair = Analysis(material).pairs[0]
  expect Analysis(material).pairs.all(it => it.score == 100) and pair.names() == "A & B"

  versions = versions_of(pair, pair.found.runs[0])
  expect after_teaching(material, versions).queue(Map(), Set()).map(it => it.score) == []
  expect students_with(Analysis(material), versions) == ["A", "B", "C", "D"]
}

// A function's body, and whether each of three students left the starter's `pass` below it.
type Body { terms: Terms, has_pass: (Bool, Bool, Bool) }
type Terms = Int where 1 <= it <= 9

test "what's taught counts for nobody, whichever starter lines they kept, or whenever they hand in" (
  bodies: List<Body>,
) {
  var starter = "", codes = List<Text>.filled(3, "")
  for number, Body { terms, has_pass } in bodies.first_items(8) {
    starter += "def f(a):\n  pass\n"
    for student, is_left in [has_pass.0, has_pass.1, has_pass.2] {
      codes[student] += "def f(a):\n  yield{" - {number}".repeat(terms)}\n"
      if is_left { codes[student] += "  pass\n" }
    }
  }

  pair = Analysis(class_of(codes[..2], starter: starter)).pairs[0]
  run = pair.found.runs.first() else return
  everyone = class_of(codes, starter: starter)
  expect after_teaching(everyone, versions_of(pair, run)).papers.map(it => it.own.size) == [0, 0, 0]
  expect students_with(Analysis(everyone), versions_of(pair, run)) == ["A", "B", "C"]
}

// A lesson's lines, by their lengths, and where it goes among those of the earlier lessons. She may
// have used only the middle of it.
type Insert { first: Terms, others: List<Terms>, at: u8, rank: u8, is_part: Bool }

// All lines begin and end alike, so that one lesson runs on into the next by chance.
fn sum_of(number: Int, terms: Terms) -> Text { "x = {number}{" + {number}".repeat(terms)};\n" }

fn Insert.lines(self, number: Int) -> List<Text> {
  all = [@first] + @others.first_items(3)
  List.filled_by(all.size, at => sum_of(10 * number + at, all[at]))
}

test "lessons count for nothing however they're nested, and in whichever order they were taught" (
  inserts: List<Insert>,
  starter_at: u8,
) {
  expect_all_taught(inserts, each("", "import os\n"), starter_at)
}

test "an inner lesson isn't stretched back over a starter line, into the outer one" {
  short = Insert { first: 1, others: [], at: 0, rank: 0, is_part: false }
  inserts = [
    Insert { ..short, first: 5, others: [1] },
    Insert { ..short, others: [1, 1, 1], at: 1, is_part: true },
    Insert { ..short, at: 2 },
    Insert { ..short, at: 0 },
  ]

  expect_all_taught(inserts, "import os\n", 2)
}

fn expect_all_taught(inserts: [Insert], starter: Str, starter_at: u8) {
  var lines = List<Text>(), lessons = List<(u8, Text)>()
  for number, insert in inserts.first_items(8) {
    at = insert.at % (lines.size + 1)
    lines = lines[..at] + insert.lines(number) + lines[at..]
    code = insert.lines(number).join("")
    is_part = insert.is_part and symbols(:python, code).size >= 16
    lessons.push((insert.rank, if is_part { line(998) + code + line(999) } else { code }))
  }

  lines.insert(starter_at % (lines.size + 1), starter)
  var assignment = assignment_of(["del a\n{lines.join("")}del b", "del c"])
  assignment.set_starter(starter)
  for (_, code) in lessons.sorted_by(it => it.0) { assignment.teach_code("", code) }
  analysis = Analysis(assignment.material)
  paper = analysis.papers[0]
  expect paper.own.map(at => "{paper.spelling(paper.tokens[at])}") == ["del", "a", "del", "b"]
  for lesson in assignment.material.lessons {
    expect students_with(analysis, lesson.versions) == ["A"]
  }
}

test "a lesson covers everyone who has its outer lines, whichever inner lessons it was taught with" (
  checks: List<(Terms, Terms, Bool, Bool)>,
  is_outer_first: Bool,
) {
  var taught = line(997), hers = line(997), inner = List<Text>()
  for number, (terms, terms_below, is_in_lesson, is_in_hers) in checks.first_items(5) {
    (check, below) = (sum_of(number, terms), sum_of(100 + number, terms_below))
    inner.push(check)
    taught += if is_in_lesson { check + below } else { below }
    hers += if is_in_hers { check + below } else { below }
  }

  var assignment = assignment_of([hers])
  for code in if is_outer_first { [taught] + inner } else { inner + [taught] } {
    assignment.teach_code("", code)
  }

  expect Analysis(assignment.material).papers[0].own.is_empty()
}

test "the answers to some blanks can be taught, and the starter's part stays the starter's" {
  code = c_answer(index: long_index)
  material = class_of([code, code], starter: c_starter, language: :c)
  pair = Analysis(material).pairs[0]
  line_four = part_on(pair, pair.found.runs[0], LineRange { first: 4, last: 4 })
  (run, counts) = each((pair.found.runs[0], [0, 24, 43]), (line_four, [5, 19, 43]))
  for paper in after_teaching(material, versions_of(pair, run)).papers {
    expect [paper.count(:own), paper.count(:taught), paper.count(:starter)] == counts
  }
}

test "a taught passage stays taught if the language is changed and changed back" {
  rows = List.filled_by(8, i => "  'stall {i}': {1000 * i},\n").join("")
  var assignment = Assignment("Prices")
  for name in ["Aziz", "Lola"] { assignment.add_submission(name, "prices = \{\n{rows}}\n") }
  pair = Analysis(assignment.material).pairs[0]
  part = part_on(pair, pair.found.runs[0], LineRange { first: 2, last: 9 })
  assignment.teach("", versions_of(pair, part))

  // Out of their braces, these rows would begin with docstrings.
  for language in [each(Language.javascript, Language.c), :java, :python] {
    assignment.set_language(language)
  }

  expect Analysis(assignment.material).papers.map(paper => paper.count(:taught)) == [32, 32]
}

test "rows of a dictionary that are pasted from class without their braces don't count" {
  rows = List.filled_by(8, i => "  'stall {i}': {1000 * i},\n").join("")
  var assignment = Assignment("Prices")
  for name in ["Aziz", "Lola"] { assignment.add_submission(name, "prices = \{\n{rows}}\n") }
  assignment.teach_code("", rows)
  expect Analysis(assignment.material).papers.map(paper => paper.count(:taught)) == [32, 32]
}

// A row of a Python dictionary, list or call.
table Entry | code: Str {
  priced    | "'non': 4000,"
  listed    | "'sut', 'choy',"
  numbered  | "7: 'tuz',"
  joined    | "'Jami: ' + str(x),  # it's long"
  nested    | "'rasta': [\n    'un',\n    'yog'],"
  keyword   | "end='',"
}

const documented = "def f(x):\n  '''From class,\n  week 5,'''\n  return x, 1\n"

test "any rows that are pasted from class count for nothing, whichever language was chosen first" (
  entries: List<Entry>,
  language: Language,
) {
  rows = (entries + [:priced, :numbered]).map(entry => "  {entry.code}\n").join("")
  (above, pasted, below) = each(
    ("x = \{\n", "{rows}", "}"),
    ("x = \{\n", "{rows}}\n{documented}", ""),
    ("", "{documented}x = \{\n{rows}", "}"),
  )

  var assignment = Assignment("")
  assignment.set_language(language)
  assignment.teach_code("", pasted)
  assignment.set_language(:python)
  assignment.add_submission("Aziz", above + pasted + below)
  expect Analysis(assignment.material).papers[0].own.size == symbols(:python, above + below).size
}

test "a student who has a lesson only as starter code isn't said to have used it" {
  code = line(1) + line(2)
  analysis = Analysis(class_of([code, line(1)], starter: line(1)))
  expect students_with(analysis, [Excerpt { code, symbols: symbols(:python, code) }]) == ["A"]
}

test "once any passage of the sample is taught, none of its tokens count" {
  material = sample_class().material
  for pair in Analysis(material).pairs {
    for run in pair.found.runs {
      papers = after_teaching(material, versions_of(pair, run)).papers
      for offset in 0..run.size {
        expect not papers[pair.left.id - 1].own.has(pair.left.own[run.left + offset])
        expect not papers[pair.right.id - 1].own.has(pair.right.own[run.right + offset])
      }
    }
  }
}

test "the hint picks the whole lines that the rest of the class has too" {
  copied = line(1) + line(2) + line(3)
  analysis = Analysis(class_of([copied, copied, line(5) + line(2) + line(6), line(2), line(7)]))
  pair = analysis.pairs[0]
  expect widespread(analysis, pair, pair.found.runs[0])
    == Widespread { lines: LineRange { first: 2, last: 2 }, students: ["C", "D"] }
  expect widespread(Analysis(class_of([copied, copied, line(7)])), pair, pair.found.runs[0]) is none
}
