import ../reading/language { Language }
import ../reading/tokens { tokenize }
import ./analysis { Analysis }
import ./assignment { Assignment, Material, Quorum, Submission, first_quorum }
import ./census { Census }
import ./rarity { Rarity }

// The students are A, B, C and so on, and their ids are 1, 2, 3.
pub fn class_of(codes: [Text], starter: Str = "", language: Language = :python) -> Material {
  submissions = List.filled_by(codes.size, at => Submission {
    id: at + 1,
    student: "ABCDEF"[at..at + 1],
    code: codes[at],
  })

  Material { language, starter, submissions }
}

// That class handed in, for a test that goes on to do what the teacher does.
pub fn assignment_of(codes: [Text]) -> Assignment {
  var assignment = Assignment("")
  for it in class_of(codes).submissions { assignment.add_submission(it.student, it.code) }
  assignment
}

pub fn rarity_of(analysis: Analysis, quorum: Quorum = first_quorum) -> Rarity {
  Rarity(Census(analysis.papers), analysis.pairs, quorum)
}

// How many tokens count for each of two students, and what the queue says of them.
pub fn outcome(language: Language, starter: Str, one: Str, other: Str) -> Text {
  analysis = Analysis(class_of([one, other], starter: starter, language: language))
  counts = analysis.papers.map(paper => "{paper.count(:own)}").join(" and ")
  pair = analysis.queue(Map(), Set()).first() else return "{counts}, no pair"
  "{counts}, {pair.found.shared()} match, {pair.score}%"
}

// A line of exactly 20 tokens, which has no run in common with one for another number.
pub fn line(number: Int) -> Text { "x = {number}" + " + {number}".repeat(8) + ";\n" }

pub const c_starter = """
  double mean(int a[], int n) \{
      int total = /* TODO */;
      for (int i = 0; /* TODO */; i++)
          total += a[/* TODO */];
      return (double) total / /* TODO */;
  }

  """

// Puts each answer in the next blank.
pub fn filled(starter: Str, blank: Str, answers: [Str]) -> Text {
  var code = ""
  for index, part in starter.split_text(blank).list() {
    code += "{part}{answers.get(index) else ""}"
  }

  code
}

// The starter in C, with the obvious answers unless others are given.
pub fn c_answer(condition: Str = "i < n", index: Str = "i") -> Text {
  filled(c_starter, "/* TODO */", ["0", condition, index, "n"])
}

pub const example = """
  # An example. Delete it if you like.
  with open("words.txt", encoding="utf-8") as f:
      text = f.read()
  found = []
  while text:
      word, _, text = text.partition(" ")
      found.append(word)
  for word in found:
      print(word.upper(), end=", ")

  """

pub const long_index = "(i * 7 + n / 2 - 1) % n + i % 3 * 2"

pub const mark_check = "    if m < 0 or m > 100:\n      raise ValueError('bad mark')\n"

pub const plain_mean = """
  def mean(marks):
    total = 0
    for m in marks:
      total += m
    return total / len(marks)
  """

pub const checked_mean = plain_mean.replace("in marks:\n", "in marks:\n{mark_check}")

// These have 18 and 16 tokens.
pub const idiom = "total = 0\nfor m in marks:\n    total += m * 2\nprint(total)\n"
pub const odd = "while n >= 1: n = n // 2 - k * 7\n"

// A line of 19 tokens, which has no run in common with one for another number.
pub fn own(number: Int) -> Text { "{number}" + ", {number}".repeat(9) + "\n" }

// Everyone has the idiom, and the first two have the odd line as well.
pub fn four_students() -> List<Text> {
  [idiom + odd + own(1), idiom + odd + own(2), idiom + own(3), idiom + own(4)]
}

// The third has the idiom from the first, and the odd line from the second.
pub fn two_friends() -> List<Text> { [idiom + own(1), own(2) + odd, idiom + odd] }

const new_names = ["sum", "match", "x", "итог", "oʻrta", "_", "f", "print"]

// Renames everything, and puts a comment on and above each line.
pub fn disguised(code: Str, shift: u8, comment: Str) -> Text {
  var renamed = "", reached = 0
  for at, token in tokenize(:python, code) {
    if token.symbol != :name { continue }
    renamed += "{code[reached..token.start]}{new_names[(at + shift) % new_names.size]}"
    reached = token.end
  }

  remark = comment.replace("\n", " ")
  "'''Mine!'''\n{renamed}{code[reached..]}".replace("\n", "#{remark}\n\n  # {remark}\n")
}
