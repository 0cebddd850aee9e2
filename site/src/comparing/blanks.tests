// Exercises whose blanks and stand-ins a student fills in, keeping every line in its place.
import ../reading/language { Language }
import ../reading/tokens { shapes, symbols }
import ./exercises { Answer, Blank, average, averaged, in_language, own }
import ./starter { Starter }
import ./starter_lines { find_lines }
import ./work { Work }

// A line with @ wherever it has a blank. Unlike a Line, it has marks that the answers have too.
table Exercise | python: Str             | java: Str {
  setting      | "x = @"                 | "int x = @;"
  storing      | "@ = x + 1"             | "@ = x + 1;"
  looping      | "for i in range(@, @):" | "for (int i = 0; @; @) \{"
  branching    | "if @ > x[@]:"          | "} else if (@ > x[@])"
  listing      | "f(@, @, @, @)"         | "f(@, @, @, @);"
  returning    | "return @"              | "return (int) x / @ * 2;"
  whole        | "x += f(x)"             | "x += f(x);"
}

fn Exercise.code(self, language: Language) -> Str { in_language(language, @python, @java) }

test "whatever is put in a starter's blanks is all that's left" (
  steps: List<(Exercise, Blank, Answer, Bool)>,
) {
  language = each(Language.python, Language.java)
  var starter = "", code = "", typed = List<Text>()
  for (line, blank, answer, adds_line) in steps {
    text = line.code(language)
    starter += "{blank.put_in(text, language)}\n"
    code += "{text.replace("@", answer.code).replace("x +=", "jami +=")}\n"
    for _ in 0..text.bytes.count(byte => byte == '@') { typed.push(answer.code) }
    if adds_line {
      code += "assert 7\n"
      typed.push("assert 7")
    }
  }

  expect own(code, starter: starter, language: language) == typed.join(" ")
}

test "a number is a stand-in too, unless its line is data" {
  starter = "int f() \{\n return {each("0", "-1", "0.0")};\n}"
  expect own("int f() \{ return g(7); }", starter: starter, language: :c) == "g ( 7 )"
  expect own("x = [5, 6, 7, 8]", starter: "x = [1, 2, 3, 4]") == "x = [ 5 , 6 , 7 , 8 ]"
}

test "a line may have three numbers that are stand-ins" {
  expect own("x = [5, 6, 7]", starter: "x = [1, 2, 3]") == "5 6 7"
}

test "a keyword that's a stand-in can be replaced" {
  (language, stand_in) = each(
    (Language.python, "True"),
    (Language.python, "False"),
    (Language.python, "pass"),
    (Language.java, "true"),
    (Language.java, "false"),
    (Language.cpp, "nullptr"),
  )

  expect own("if (x) y = 7;", starter: "if (x) y = {stand_in};", language: language) == "7"
}

test "a stand-in that's left in place isn't the student's" {
  expect own("def f():\n  del a\n  pass\n  del b", starter: "def f():\n  pass") == "del a del b"
}

test "a blank's brackets are its own" {
  expect own("del f(g(7) + 8)\ndel a", starter: "del f()") == "g ( 7 ) + 8 del a"
  expect own("a = g(7)\nb = f(x=8)\nc = 9", starter: "a = None\nb = None\nc = None")
    == "g ( 7 ) f ( x = 8 ) 9"
}

test "she may put a block around a line that she fills in" {
  expect own("int a; if (b) \{ a = 7; } int c;", starter: "int a;\na = ;\nint c;", language: :c)
    == "if ( b ) \{ 7 }"
}

test "a function of her own that begins like the starter's is all hers" {
  mine = "def top(marks):\n  m = {each("marks[0]", "0")}\n  for i in range(1, len(marks)): del m\n"
  code = each(mine + averaged, averaged + mine)
  expect own(code, starter: average) == own(code.replace(averaged, "0 9 - 9\n"))
}

test "blanks are found all through a long starter" {
  set_time_limit(120s)
  (rows, mine) = (1_000, "while x: del x\n")
  starter = "x = ___\n".repeat(rows) + average
  code = "x = 7 + 8\n".repeat(rows) + averaged + mine
  expect own(mine + code, starter: starter)
    == "{own(mine)} {"7 + 8 ".repeat(rows)}0 9 - 9 {own(mine)}"
}

test "a long starter's blanks are found even if the answers have the same punctuation as the lines" {
  set_time_limit(120s)
  (call, answer) = (Exercise.listing.java + "\n", Answer.long.code)
  lines = call.repeat(each(0, 28)) + "int x = @;\n".repeat(4) + call.repeat(120)
  expect own(lines.replace("@", answer), starter: lines.replace("@", `""`), language: :java)
    == List.filled(lines.bytes.count(byte => byte == '@'), "{answer}").join(" ")
}

test "a long starter's lines don't slide past those that have longer answers" {
  set_time_limit(120s)
  (call, answer) = (Exercise.listing.python + "\n", Answer.long.code)
  code = call.replace("@", answer).repeat(60) + call.replace("@", "7").repeat(200) + "g(7, 8)"
  expect own(code, starter: call.replace("@", "None").repeat(260))
    == "{answer} ".repeat(60 * 4) + "7 ".repeat(200 * 4) + "g ( 7 , 8 )"
}

test "where a long starter is cut doesn't matter, even inside a line" {
  (call, answer) = (Exercise.listing.python + "\n", Answer.long.code)
  lines = "x = 7\n".repeat(each(0..8)) + call.repeat(16)
  expect own(lines.replace("@", answer), starter: lines.replace("@", each("___", "[]")))
    == List.filled(16 * 4, "{answer}").join(" ")
}

test "the starter's lines never take a token that they don't have, or take one twice" (
  given: List<(Exercise, Blank)>,
  written_afresh: List<(Exercise, Answer)>,
) {
  starter = shapes(:java, given.map(it => it.1.put_in(it.0.java, :java)).join("\n"))
  hers = symbols(:java, written_afresh.map(it => it.0.java.replace("@", it.1.code)).join("\n"))
  var unused = starter.map(token => token.symbol)
  for place in find_lines(Starter(starter), Work(hers)) {
    at = place else continue
    expect unused.has(hers[at])
    unused.swap_remove(unused.find(hers[at]) else panic("it has just been found"))
  }
}
