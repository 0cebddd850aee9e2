import ./exercises { own }

const reader = "with open(path) as file:\n  rows = [int(line) for line in file]\n"

test "with nothing given, everything is the student's own" {
  expect own("a = 1\nb = a") == "a = 1 b = a"
}

test "starter code is set aside, even if it's renamed or repeated" {
  code = reader.replace("file", "fayl") + "del a\n" + reader
  expect own(code, starter: reader) == "del a"
}

test "a skeleton's short lines are set aside, in any order" {
  starter = "def low(xs):\n  pass\ndef high(xs):\n  if xs:\n    pass\n  else:\n    pass"
  code = "def high(v):\n  if v:\n    return 1\n  else:\n    return 2\ndef low(v):\n  return 3"
  expect own(code, starter: starter) == "return 1 return 2 return 3"
}

test "a short line is set aside only once, where its neighbors agree" {
  expect own("mine = 0\ndel mine\nimport os\ntotal = 0", starter: "import os\ntotal = 0")
    == "mine = 0 del mine"
}

test "a student who leaves the starter out loses none of their own code" {
  expect own("a = int(b)", starter: reader) == "a = int ( b )"
}

test "a lesson is set aside wherever it is, and so is a long enough part of one" {
  expect own("del a\n{reader}del b", lessons: [reader]) == "del a del b"
  expect own("del a\n{reader}del b", lessons: ["n = 0\n{reader}return rows"]) == "del a del b"

  // Here the run begins a token sooner, since the names `a` and `os` are alike.
  expect own("del a\n{reader}del b", lessons: ["import os\n{reader}return rows"]) == "del del b"
}

test "a short lesson is set aside only where all of it is" {
  expect own("x, y = y, x\nx, y = 1, 2\np, q = q, p", lessons: ["a, b = b, a"]) == "x , y = 1 , 2"
}

type Statement = header | assignment | call | branch | answer

table written(statement: Statement) -> Str {
  :header     => "def f(x):\n"
  :assignment => "x = 0\n"
  :call       => "print(x, f(x))\n"
  :branch     => "else:\n"
  :answer     => "return x\n"
}

test "whatever is put between a starter's lines is all that's left" (
  lines: List<(Statement, Bool)>,
) {
  var starter = "", code = "", added = List<Text>()
  for (statement, is_followed) in lines {
    starter += written(statement)
    code += written(statement)
    if is_followed {
      code += "assert 7\n"
      added.push("assert 7")
    }
  }

  expect own(code, starter: starter) == added.join(" ")
}
