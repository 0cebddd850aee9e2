import ../reading/language { Language }
import ../reading/tokens { shapes, symbols }
import ./exercises { Answer, Blank, in_language, own }

const reader = "with open(path) as file:\n  rows = [int(line) for line in file]\n"

test "with nothing given, everything is the student's own" {
  expect own("a = 1\nb = a") == "a = 1 b = a"
}

test "starter code is set aside, even if it's renamed or repeated" {
  code = reader.replace("file", "fayl") + "del a\n" + reader
  expect own(code, starter: reader) == "del a"
}

test "a skeleton's short lines are set aside, in any order" {
  starter = "def low(xs):\n  pass\ndef high(xs):\n  if xs:\n    pass\n  else:\n    pass"
  code = "def high(v):\n  if v:\n    return 1\n  else:\n    return 2\ndef low(v):\n  return 3"
  expect own(code, starter: starter) == "return 1 return 2 return 3"
}

test "a short line is set aside only once, where its neighbors agree" {
  expect own("mine = 0\ndel mine\nimport os\ntotal = 0", starter: "import os\ntotal = 0")
    == "mine = 0 del mine"
}

test "a student who leaves the starter out loses none of their own code" {
  expect own("a = int(b)", starter: reader) == "a = int ( b )"
}

test "a lesson is set aside wherever it is, and so is a long enough part of one" {
  expect own("del a\n{reader}del b", lessons: [reader]) == "del a del b"
  expect own("del a\n{reader}del b", lessons: ["n = 0\n{reader}return rows"]) == "del a del b"

  // Here the run begins a token sooner, since the names `a` and `os` are alike.
  expect own("del a\n{reader}del b", lessons: ["import os\n{reader}return rows"]) == "del del b"
}

test "a short lesson is set aside only where all of it is" {
  expect own("x, y = y, x\nx, y = 1, 2\np, q = q, p", lessons: ["a, b = b, a"]) == "x , y = 1 , 2"
}

type Statement = header | assignment | call | branch | answer

table written(statement: Statement) -> Str {
  :header     => "def f(x):\n"
  :assignment => "x = 0\n"
  :call       => "print(x, f(x))\n"
  :branch     => "else:\n"
  :answer     => "return x\n"
}

test "whatever is put between a starter's lines is all that's left" (
  lines: List<(Statement, Bool)>,
) {
  var starter = "", code = "", added = List<Text>()
  for (statement, is_followed) in lines {
    starter += written(statement)
    code += written(statement)
    if is_followed {
      code += "assert 7\n"
      added.push("assert 7")
    }
  }

  expect own(code, starter: starter) == added.join(" ")
}

// A line of an exercise, with @ wherever it has a blank.
table Exercise | python: Str             | java: Str {
  setting      | "x = @"                 | "int x = @;"
  storing      | "@ = x + 1"             | "@ = x + 1;"
  looping      | "for i in range(@, @):" | "for (int i = 0; @; @) \{"
  branching    | "if @ > x[@]:"          | "} else if (@ > x[@])"
  listing      | "f(@, @, @, @)"         | "f(@, @, @, @);"
  returning    | "return @"              | "return (int) x / @ * 2;"
  whole        | "x += f(x)"             | "x += f(x);"
}

fn Exercise.code(self, language: Language) -> Str { in_language(language, @python, @java) }

test "whatever is put in a starter's blanks is all that's left" (
  steps: List<(Exercise, Blank, Answer, Bool)>,
) {
  language = each(Language.python, Language.java)
  var starter = "", code = "", typed = List<Text>()
  for (line, blank, answer, adds_line) in steps {
    text = line.code(language)
    starter += "{blank.put_in(text, language)}\n"
    code += "{text.replace("@", answer.code).replace("x +=", "jami +=")}\n"
    for _ in 0..text.bytes.count(byte => byte == '@') { typed.push(answer.code) }
    if adds_line {
      code += "assert 7\n"
      typed.push("assert 7")
    }
  }

  expect own(code, starter: starter, language: language) == typed.join(" ")
}

const average = """
  def average(marks):
    total = ___
    for i in range(___):
      total = total + marks[___]
    return round(total / ___, 1)

  """

const averaged = """
  def average(marks):
    total = 0
    for i in range(9):
      total = total + marks[-i]
    return round(total / 9, 1)

  """

test "a number is a stand-in too, unless its line is data" {
  starter = "int f() \{\n return {each("0", "-1", "0.0")};\n}"
  expect own("int f() \{ return g(7); }", starter: starter, language: :c) == "g ( 7 )"
  expect own("x = [5, 6, 7, 8]", starter: "x = [1, 2, 3, 4]") == "x = [ 5 , 6 , 7 , 8 ]"
}

test "a line may have three numbers that are stand-ins" {
  expect own("x = [5, 6, 7]", starter: "x = [1, 2, 3]") == "5 6 7"
}

test "a keyword that's a stand-in can be replaced" {
  (language, stand_in) = each(
    (Language.python, "True"),
    (Language.python, "False"),
    (Language.python, "pass"),
    (Language.java, "true"),
    (Language.java, "false"),
    (Language.cpp, "nullptr"),
  )

  expect own("if (x) y = 7;", starter: "if (x) y = {stand_in};", language: language) == "7"
}

test "a stand-in that's left in place isn't the student's" {
  expect own("def f():\n  del a\n  pass\n  del b", starter: "def f():\n  pass") == "del a del b"
}

test "an answer that begins like the line below its stub is all hers" {
  (stub, calls) = (each("pass", "raise E", "assert False"), "if x == 'a':\n  f(x)")
  expect own("def f(x):\n  if not x: del x\n{calls}", starter: "def f(x):\n  {stub}\n{calls}")
    == "if not x : del x"
}

test "a blank's brackets are its own" {
  expect own("del f(g(7) + 8)\ndel a", starter: "del f()") == "g ( 7 ) + 8 del a"
  expect own("a = g(7)\nb = f(x=8)\nc = 9", starter: "a = None\nb = None\nc = None")
    == "g ( 7 ) f ( x = 8 ) 9"
}

test "she may put a block around a line that she fills in" {
  expect own("int a; if (b) \{ a = 7; } int c;", starter: "int a;\na = ;\nint c;", language: :c)
    == "if ( b ) \{ 7 }"
}

test "a function of her own that begins like the starter's is all hers" {
  mine = "def top(marks):\n  m = {each("marks[0]", "0")}\n  for i in range(1, len(marks)): del m\n"
  code = each(mine + averaged, averaged + mine)
  expect own(code, starter: average) == own(code.replace(averaged, "0 9 - 9\n"))
}

test "a line that she rewrote is hers, and the others are still the starter's" {
  code = averaged.replace("for i in range(9)", "while i < 9")
  expect own(code, starter: average) == "0 while i < 9 : - 9"
}

test "a line that she removed isn't looked for in a function of her own" {
  mine = "def top(a, b):\n  for i in range(a + b): del a\n"
  code = averaged.replace("for i in range(9):", "") + mine
  expect own(code, starter: average) == "0 - 9 {own(mine)}"
}

test "a line that she filled in is found, though she rewrote those on both sides of it" {
  code = averaged.replace("total = 0", "del a").replace("total = total + marks[-i]", "del b")
  expect own(code, starter: average) == "del a 9 del b 9"
}

test "a short line that she removed isn't pieced together from over 64 tokens of her own" {
  starter = "def f(x, y):\n  x = ___\n  if ___ > ___:\n  y += ___\ndef g(x, y):"
  mine = "if 7: del a\nwhile 8 > 9: del b\n" + "del c\n".repeat(26)
  expect symbols(:python, mine).size == 64
  expect own("def f(x, y):\n{mine}break\ndef g(x, y):", starter: starter) == own("{mine}break")
}

test "nor is a loop in a long function of her own taken for one of the lines that she removed" {
  mine = "assert 7\n".repeat(20) + "for i in range(7): del a\n" + "assert 7\n".repeat(20)
  expect own("def average(marks):\n{mine}", starter: "import os\n" + average) == own(mine)
}

test "long answers are found, though she removed a line" {
  answer = "7" + " * 7".repeat(40)
  code = averaged.replace("total = 0", "").replace("9", answer)
  expect own(code, starter: average) == "{answer} - {answer}"
}

test "a filled line is found by the line below it, if she moved the one above" {
  starter = "def f(x, y):\nwhile x < ___:\nclass C(x, y):"

  // The line that she moved is short, and away from its neighbors.
  expect own("while x < 7:\nclass C(x, y):\ndef f(x, y):", starter: starter)
    == "7 def f ( x , y ) :"
}

test "blanks are found in functions that she has moved" {
  twice = "def twice(x):\n  return ___ * x\n"
  expect own(twice.replace("___", "2") + averaged, starter: average + twice) == "2 0 9 - 9"
}

test "blanks are found all through a long starter" {
  set_time_limit(120s)
  (rows, mine) = (1_000, "while x: del x\n")
  starter = "x = ___\n".repeat(rows) + average
  code = "x = 7 + 8\n".repeat(rows) + averaged + mine
  expect own(mine + code, starter: starter)
    == "{own(mine)} {"7 + 8 ".repeat(rows)}0 9 - 9 {own(mine)}"
}

test "a long starter's blanks are found even if the answers have the same punctuation as the lines" {
  set_time_limit(120s)
  (call, answer) = (Exercise.listing.java + "\n", Answer.long.code)
  lines = call.repeat(each(0, 28)) + "int x = @;\n".repeat(4) + call.repeat(120)
  expect own(lines.replace("@", answer), starter: lines.replace("@", `""`), language: :java)
    == List.filled(lines.bytes.count(byte => byte == '@'), "{answer}").join(" ")
}

test "a long starter's lines don't slide past those that have longer answers" {
  set_time_limit(120s)
  (call, answer) = (Exercise.listing.python + "\n", Answer.long.code)
  code = call.replace("@", answer).repeat(60) + call.replace("@", "7").repeat(200) + "g(7, 8)"
  expect own(code, starter: call.replace("@", "None").repeat(260))
    == "{answer} ".repeat(60 * 4) + "7 ".repeat(200 * 4) + "g ( 7 , 8 )"
}

test "where a long starter is cut doesn't matter, even inside a line" {
  (call, answer) = (Exercise.listing.python + "\n", Answer.long.code)
  lines = "x = 7\n".repeat(each(0..8)) + call.repeat(16)
  expect own(lines.replace("@", answer), starter: lines.replace("@", each("___", "[]")))
    == List.filled(16 * 4, "{answer}").join(" ")
}

test "the starter's lines never take a token that they don't have, or take one twice" (
  given: List<(Exercise, Blank)>,
  written_afresh: List<(Exercise, Answer)>,
) {
  starter = shapes(:java, given.map(it => it.1.put_in(it.0.java, :java)).join("\n"))
  hers = symbols(:java, written_afresh.map(it => it.0.java.replace("@", it.1.code)).join("\n"))
  var unused = starter.map(token => token.symbol)
  for place in find_lines(Starter(starter), Work(hers)) {
    at = place else continue
    expect unused.has(hers[at])
    unused.swap_remove(unused.find(hers[at]) else panic("it has just been found"))
  }
}
